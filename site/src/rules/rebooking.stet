// Moving a container to other sailings, from wherever it has got to.
import ./journeys { Journey, Route, Timetable }
import ./search { Itinerary }
import ./voyages { PortCode, Position, VoyageId }

// What a container can still do. It's at `from`, or on its way there by the legs in `sailed`.
// `upcoming` has the legs that it's due to board, and `open` all the voyages that it could.
pub data Options {
  from: Position,
  sailed: List<VoyageId>,
  upcoming: List<VoyageId>,
  open: Timetable,
}

pub fn Options.new(journey: Journey, timetable: Timetable, now: Moment) -> Options {
  claim every id, voyage in result.open {
    timetable.get(id) == voyage and not voyage.has_departed(now)
  }

  sailed = journey.carried_legs().filter(leg => leg.voyage.has_departed(now))
  upcoming =
    journey.carried_legs().filter(leg => not leg.voyage.has_departed(now)).map(leg => leg.id)
  Options {
    from: if sailed.last() is some(leg) { leg.voyage.arrival() } else { journey.start },
    sailed: sailed.map(leg => leg.id),
    upcoming,

    // A container keeps its place on a voyage after the cutoff has passed.
    open: timetable.filter(
      (id, voyage) => not voyage.has_departed(now)
        and (not voyage.is_closed(now) or upcoming.has(id))
    ),
  }
}

// The earliest arrival comes first, and of two that arrive together, the one with fewer new legs.
pub fn Options.proposals(self, destination: PortCode) -> List<Itinerary> {
  search.itineraries(@open, @from, destination)
    .filter(itinerary => itinerary.legs != @upcoming)
    .sorted_by(itinerary => (itinerary.arrives, itinerary.legs.count(id => not @upcoming.has(id))))
}

pub fn Options.allows(self, onward: [VoyageId], destination: PortCode) -> Bool {
  if onward.is_empty() or not onward.all(id => @open.has(id)) { return false }
  is_connected = every i in 1..onward.size {
    @open[onward[i]].accepts(@open[onward[i - 1]].arrival())
  }

  is_connected
    and @open[onward[0]].accepts(@from)
    and @open[onward[onward.size - 1]].to == destination
}

pub fn departed_legs(route: Route, timetable: Timetable, now: Moment) -> List<VoyageId> {
  route.legs.filter(id => timetable.get(id) is some(voyage) and voyage.has_departed(now))
}

// Puts `onward` in place of the legs that haven't departed. Returns none if it isn't a workable way
// from where the container is to its destination.
pub fn rebooked(
  route: Route,
  start: Position,
  onward: [VoyageId],
  destination: PortCode,
  timetable: Timetable,
  now: Moment,
) -> Route? {
  require route.is_in(timetable)
  claim if result is some(new) { new.is_in(timetable) }
  claim if result is some(new) { new.legs == departed_legs(route, timetable, now) + onward }
  claim if result is some(new) {
    departed_legs(new, timetable, now) == departed_legs(route, timetable, now)
  }

  options = Options(route.follow(start, timetable), timetable, now)
  if not options.allows(onward, destination) { return none }
  keep_departed(route, options.sailed, onward, timetable, now)
}

fn keep_departed(
  route: Route,
  sailed: [VoyageId],
  onward: [VoyageId],
  timetable: Timetable,
  now: Moment,
) -> Route {
  proved require every id in onward { timetable.has(id) and not timetable[id].has_departed(now) }
  claim result.is_in(timetable)
  claim result.legs == departed_legs(route, timetable, now) + onward
  claim departed_legs(result, timetable, now) == departed_legs(route, timetable, now)

  kept = departed_legs(route, timetable, now)
  Route { legs: kept + onward, missed: kept.filter(id => not sailed.has(id)) }
}
