// Moving a container to other sailings, from wherever it has got to.
import ./journeys {
  Journey, Leg, Marks, Route, Timetable, are_from, boarded, carried_ids, has_no_repeats,
  is_workable, landing, no_marks, reached,
}
import ./search { Itinerary }
import ./voyages { PortCode, Position, VoyageId }

part lemmas/rebooking

// What a container can still do. It's at `from`, or on its way there by the legs in `sailed`.
// `upcoming` has the legs that it's due to board, and `open` all the voyages that it could.
pub data Options {
  from: Position,
  sailed: List<VoyageId>,
  upcoming: List<VoyageId>,
  open: Timetable,
}

pub fn Options.new(journey: Journey, timetable: Timetable, now: Moment) -> Options {
  claim every id, voyage in result.open {
    timetable.get(id) == voyage and not voyage.has_departed(now)
  }

  claim every id, voyage in result.open {
    voyage.is_canceled
      or now <= voyage.departs - voyage.cutoff_hours * 1h
      or any leg in journey.legs { leg.id == id }
  }

  claim if are_from(journey.legs, timetable) {
    result.sailed == gone(carried_ids(journey.legs), timetable, now)
      and result.from == reached(result.sailed, journey.start, timetable)
  }

  proof gone_of_legs(journey.legs.filter(leg => leg.state == :carried), timetable, now)
  sailed = journey.carried_legs().filter(leg => leg.voyage.has_departed(now))
  upcoming =
    journey.carried_legs().filter(leg => not leg.voyage.has_departed(now)).map(leg => leg.id)
  Options {
    from: if sailed.last() is some(leg) { leg.voyage.arrival() } else { journey.start },
    sailed: sailed.map(leg => leg.id),
    upcoming,

    // A container keeps its place on a voyage after the cutoff has passed.
    open: timetable.filter(
      (id, voyage) => not voyage.has_departed(now)
        and (not voyage.is_closed(now) or upcoming.has(id))
    ),
  }
}

// The earliest arrival comes first, and of two that arrive together, the one with fewer new legs.
pub fn Options.proposals(self, destination: PortCode) -> List<Itinerary> {
  search.itineraries(@open, @from, destination)
    .filter(itinerary => itinerary.legs != @upcoming)
    .sorted_by(itinerary => (itinerary.arrives, itinerary.legs.count(id => not @upcoming.has(id))))
}

pub fn Options.allows(self, onward: [VoyageId], destination: PortCode) -> Bool {
  claim result
    == (not onward.is_empty()
      and is_workable(onward, @from, @open, no_marks)
      and reached(onward, @from, @open).port == destination)

  if onward.is_empty() or not onward.all(id => @open.has(id)) { return false }
  is_connected = every i in 1..onward.size {
    @open[onward[i]].accepts(@open[onward[i - 1]].arrival())
  }

  is_connected
    and @open[onward[0]].accepts(@from)
    and @open[onward[onward.size - 1]].to == destination
}

pub fn departed_legs(route: Route, timetable: Timetable, now: Moment) -> List<VoyageId> {
  claim result == gone(route.legs, timetable, now)

  route.legs.filter(id => timetable.get(id) is some(voyage) and voyage.has_departed(now))
}

// The legs that have left with the container aboard. The page calls any other leg that has left
// "Left without it".
pub spec fn sailed_legs(
  route: Route,
  start: Position,
  timetable: Timetable,
  now: Moment,
) -> [VoyageId] {
  gone(boarded(route.booked(), start, timetable, route.marks), timetable, now)
}

// No cutoff has passed, unless it's of a leg that's on the route already.
pub spec fn are_in_time(
  onward: [VoyageId],
  route: Route,
  timetable: Timetable,
  now: Moment,
) -> Bool {
  every id in onward {
    route.legs.has(id)
      or (timetable.get(id) is some(it) and now <= it.departs - it.cutoff_hours * 1h)
  }
}

spec fn gone(legs: [VoyageId], timetable: Timetable, now: Moment) -> [VoyageId] {
  legs.filter(id => is_gone(id, timetable, now))
}

spec fn is_gone(id: VoyageId, timetable: Timetable, now: Moment) -> Bool {
  timetable.get(id) is some(voyage)
    and (voyage.is_confirmed or voyage.departs <= now)
    and not voyage.is_canceled
}

// No ship is confirmed to have left at a time that's still to come, as it could be by a slow clock.
pub spec fn agree_with_clock(legs: [VoyageId], timetable: Timetable, now: Moment) -> Bool {
  every id in legs {
    if timetable.get(id) is some(voyage) and voyage.is_confirmed { voyage.departs <= now }
  }
}

// Puts `onward` in place of the legs that haven't departed. Returns none if it isn't a workable way
// from where the container is to its destination.
pub fn rebooked(
  route: Route,
  start: Position,
  onward: [VoyageId],
  destination: PortCode,
  timetable: Timetable,
  now: Moment,
) -> Route? {
  require route.is_in(timetable)
  proved require has_no_repeats(route.legs) and route.marks.are_on_confirmed_ships(timetable)
  claim if result is some(new) { new.is_in(timetable) and identical(new.marks, route.marks) }
  claim if result is some(new) { new.legs == departed_legs(route, timetable, now) + onward }
  claim if result is some(new) {
    departed_legs(new, timetable, now) == departed_legs(route, timetable, now)
  }

  claim if result is some(new) {
    has_no_repeats(new.legs) and every id in new.missed { new.legs.has(id) }
  }

  claim if result is some(new) {
    new.booked() == sailed_legs(route, start, timetable, now) + onward
      and is_workable(new.booked(), start, timetable, new.marks)
      and reached(new.booked(), start, timetable).port == destination
  }

  claim if result is some(new) {
    sailed_legs(new, start, timetable, now) == sailed_legs(route, start, timetable, now)
  }

  claim if result is not none { are_in_time(onward, route, timetable, now) }

  options = Options(route.follow(start, timetable), timetable, now)
  if not options.allows(onward, destination) { return none }

  // Only a clock that's behind can say that a leg is still to leave when a later one is confirmed.
  if not route.booked().starts_with(options.sailed) { return none }

  // What has sailed is a workable way to `options.from`, and `onward` carries on from there. So the
  // container boards all of both, and only the first part has left.
  prove options.sailed.is_prefix_of(boarded(route.booked(), start, timetable, route.marks))
  prove every id in onward { options.open.has(id) }
  prove every id in onward {
    not route.marks.aboard.has(id) and not route.marks.left_behind.has(id)
  }

  proof workable_legs_join(options.sailed, onward, start, timetable, route.marks)
  proof legs_leave_in_turn(onward, options.from, timetable, no_marks)
  proof all_are_boarded(options.sailed + onward, start, timetable, route.marks)
  proof only_first_are_gone(options.sailed, onward, timetable, now)
  keep_departed(route, options.sailed, onward, timetable, now)
}

fn keep_departed(
  route: Route,
  sailed: [VoyageId],
  onward: [VoyageId],
  timetable: Timetable,
  now: Moment,
) -> Route {
  proved require every id in onward { timetable.has(id) and not timetable[id].has_departed(now) }
  proved require has_no_repeats(route.legs) and has_no_repeats(onward)
  proved require sailed.is_prefix_of(route.booked())
  proved require every id in sailed { is_gone(id, timetable, now) }
  claim result.is_in(timetable) and identical(result.marks, route.marks)
  claim has_no_repeats(result.legs) and every id in result.missed { result.legs.has(id) }
  claim result.booked() == sailed + onward
  claim result.legs == departed_legs(route, timetable, now) + onward
  claim departed_legs(result, timetable, now) == departed_legs(route, timetable, now)

  kept = departed_legs(route, timetable, now)
  legs = kept + onward
  missed = kept.filter(id => not sailed.has(id))
  proof only_first_are_gone(kept, onward, timetable, now)
  proof sailed_are_left(route.legs, route.missed, missed, sailed, timetable, now)
  proof filter_all(onward, id => not missed.has(id))
  proof filter_join(kept, onward, id => not missed.has(id))
  proof gone_legs_differ(route.legs, timetable, now)
  proof joined_legs_differ(kept, onward, legs)
  Route { ..route, legs, missed }
}

// The route of a container that's on none of its ships. Those that have gone are marked as missed,
// or else taking out its late cargo would put it aboard them.
pub fn unbooked(route: Route, timetable: Timetable, now: Moment) -> Route {
  proved require has_no_repeats(route.legs)
  claim result.is_in(timetable) and identical(result.marks, route.marks)
  claim has_no_repeats(result.legs) and every id in result.missed { result.legs.has(id) }
  claim result.booked().is_empty()
  claim result.legs == departed_legs(route, timetable, now)

  departed = departed_legs(route, timetable, now)
  Route { ..route, legs: departed, missed: departed }
}

// The bookings that a container has yet to be marked aboard, from the first that leaves `port`.
pub fn bookings_from(route: Route, port: PortCode, timetable: Timetable) -> List<VoyageId> {
  proved require route.is_in(timetable) and route.bears_out_marks()
  spec at = route.booked().size - result.size
  claim route.marks.aboard.size <= at and result == route.booked()[at..]
  claim if result.first() is some(first) { timetable.get(first)?.from == port }
  claim every i in route.marks.aboard.size..at { timetable.get(route.booked()[i])?.from != port }

  ahead = route.booked()[route.marks.aboard.size..]
  ahead[ahead.find_where(id => timetable[id].from == port) else ahead.size..]
}

// The route of a container that went on `ship` from wherever its marks had taken it, and is still
// booked on `onward`. Any other leg that has departed is marked as missed.
pub fn diverted(
  route: Route,
  ship: VoyageId,
  onward: [VoyageId],
  timetable: Timetable,
  now: Moment,
) -> Route {
  proved require has_no_repeats(route.legs) and route.is_in(timetable)
  proved require timetable.has(ship) and not route.legs.has(ship)
  proved require route.bears_out_marks()
  proved require every id in route.marks.aboard { is_gone(id, timetable, now) }
  proved require route.marks.aboard.size + onward.size <= route.booked().size
  proved require onward == route.booked()[route.booked().size - onward.size..]
  claim result.is_in(timetable)
  claim has_no_repeats(result.legs) and every id in result.missed { result.legs.has(id) }
  claim result.booked() == route.marks.aboard + [ship] + onward
  claim every id in departed_legs(route, timetable, now) { result.legs.has(id) }
  claim result.marks.aboard == route.marks.aboard + [ship]
  claim result.marks.left_behind == route.marks.left_behind

  departed = departed_legs(route, timetable, now)
  kept = departed.filter(id => not onward.has(id))
  legs = kept + [ship] + onward
  missed = kept.filter(id => not route.marks.aboard.has(id))
  proof filtered_legs_differ(route.legs, route.missed)
  proof ends_differ(route.booked(), route.marks.aboard, onward)
  prove every id in route.booked() { route.legs.has(id) }
  prove every id in onward { route.legs.has(id) }
  prove every id in kept { route.legs.has(id) }
  prove every id in legs { id == ship or route.legs.has(id) }
  proof diversion_is_booked(route, ship, onward, kept, missed, timetable, now)
  proof gone_legs_differ(route.legs, timetable, now)
  proof filtered_legs_differ(departed, onward)
  proof joined_legs_differ(kept, [ship], kept + [ship])
  proof joined_legs_differ(kept + [ship], onward, legs)
  Route { legs, missed, marks: route.marks.adding(ship, :aboard) }
}

// A ship that never left can't have been missed, so it goes from a route that has it only as that.
pub fn forgetting(route: Route, ship: VoyageId) -> Route {
  claim result.booked() == route.booked() and identical(result.marks, route.marks)
  claim result.legs == if route.missed.has(ship) { without(route.legs, ship) } else { route.legs }
  claim every id: VoyageId {
    result.missed.has(id) == (route.missed.has(id) and id != ship)
  }

  claim if has_no_repeats(route.legs) { has_no_repeats(result.legs) }

  if not route.missed.has(ship) { return route }
  proof missed_leg_is_not_booked(route.legs, route.missed, ship)
  Route { ..route, legs: without(route.legs, ship), missed: without(route.missed, ship) }
}

pub fn without(legs: [VoyageId], ship: VoyageId) -> List<VoyageId> {
  claim every id: VoyageId { result.has(id) == (legs.has(id) and id != ship) }
  claim if has_no_repeats(legs) { has_no_repeats(result) }

  legs.filter(id => id != ship)
}
