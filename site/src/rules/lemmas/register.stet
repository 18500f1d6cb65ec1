part of register

proof fn workable_is_chain(
  legs: [VoyageId],
  start: Position,
  to: PortCode,
  timetable: Timetable,
  marks: Marks,
) {
  require not legs.is_empty() and is_workable(legs, start, timetable, marks)
  require reached(legs, start, timetable).port == to
  claim is_chain(legs, start.port, to, timetable)
}

// Every edit to the timetable ends with this.
proof fn routes_are_kept(before: Register, after: Timetable) {
  require every _, it in before.containers { keeps_legs(it.route, before.voyages, after) }
  claim every _, it in before.containers {
    it.route.is_joined(it.details.origin, it.details.destination, after)
      and it.route.marks.are_in_turn(after)
  }

  prove every _, it in before.containers {
    it.route.is_joined(it.details.origin, it.details.destination, after)
      and it.route.marks.are_in_turn(after)
  } by {
    route_is_kept(it, before.voyages, after)
  }
}

// The route's voyages keep their ports. Those that are confirmed keep their departures, and none
// gets in after the next that it's marked aboard has left.
spec fn keeps_legs(route: Route, before: Timetable, after: Timetable) -> Bool {
  every id in route.legs {
    before.has(id)
      and after.has(id)
      and after[id].from == before[id].from
      and after[id].to == before[id].to
      and if before[id].is_confirmed {
        after[id].departs == before[id].departs
          and (after[id].arrives == before[id].arrives
            or is_in_time(route.marks, id, after[id].arrives, before))
      }
  }
}

// The route then stays joined up, and its marks stay true.
proof fn route_is_kept(container: Container, before: Timetable, after: Timetable) {
  spec route = container.route
  spec details = container.details

  require route.is_joined(details.origin, details.destination, before)
  require route.bears_out_marks()
  require route.marks.are_on_confirmed_ships(before) and route.marks.are_in_turn(before)
  require keeps_legs(route, before, after)

  claim route.is_joined(details.origin, details.destination, after)
  claim route.marks.are_in_turn(after)

  if route.booked().last() is some(last) {
    chain_is_kept(route.booked(), details.origin, before[last].to, before, after)
  }
}

proof fn chain_is_kept(
  legs: [VoyageId],
  from: PortCode,
  to: PortCode,
  before: Timetable,
  after: Timetable,
) {
  require every id in legs {
    before.has(id)
      and after.has(id)
      and after[id].from == before[id].from
      and after[id].to == before[id].to
  }

  claim if is_chain(legs, from, to, before) { is_chain(legs, from, to, after) }
}

// A route stays joined up if it goes on from the end of its marks by `ship`, and then by `onward`.
proof fn diversion_is_joined(
  before: Container,
  route: Route,
  ship: VoyageId,
  onward: [VoyageId],
  timetable: Timetable,
) {
  spec details = before.details
  spec booked = before.route.booked()
  spec aboard = before.route.marks.aboard

  require before.route.is_joined(details.origin, details.destination, timetable)
  require has_no_repeats(booked) and aboard.is_prefix_of(booked)
  require every id in booked { timetable.has(id) }
  require aboard.size + onward.size <= booked.size and onward == booked[booked.size - onward.size..]
  require timetable.has(ship)
  require timetable[ship].from
    == if aboard.last() is some(leg) { timetable[leg].to } else { details.origin }
  require if onward.first() is some(leg) { timetable[leg].from == timetable[ship].to }
  require route.booked() == aboard + [ship] + onward and route.marks.aboard == aboard + [ship]

  claim route.is_joined(details.origin, details.destination, timetable)

  spec to = timetable[ship].to
  prove every i in 0..aboard.size { aboard[i] == booked[i] }
  prove every i in 1..booked.size { timetable[booked[i]].from == timetable[booked[i - 1]].to }
  prove is_chain([ship], timetable[ship].from, to, timetable)
  if not aboard.is_empty() {
    prove is_chain(aboard, details.origin, timetable[ship].from, timetable)
    chains_join(aboard, [ship], details.origin, timetable[ship].from, to, timetable)
  }

  prove is_chain(aboard + [ship], details.origin, to, timetable)
  if not onward.is_empty() {
    prove every i in 0..onward.size { onward[i] == booked[booked.size - onward.size + i] }
    prove not aboard.has(booked[booked.size - 1])
    prove is_chain(booked, details.origin, details.destination, timetable)
    prove is_chain(onward, to, details.destination, timetable)
    chains_join(aboard + [ship], onward, details.origin, to, details.destination, timetable)
  }
}

proof fn chains_join(
  first: [VoyageId],
  second: [VoyageId],
  from: PortCode,
  via: PortCode,
  to: PortCode,
  timetable: Timetable,
) {
  require is_chain(first, from, via, timetable) and is_chain(second, via, to, timetable)
  require (first + second).size <= Size.max_items()
  claim is_chain(first + second, from, to, timetable)
}

proof fn marked_legs_work(container: Container, start: Position, timetable: Timetable) {
  spec route = container.route
  spec details = container.details
  spec aboard = container.route.marks.aboard

  require route.is_joined(details.origin, details.destination, timetable)
  require route.bears_out_marks() and route.marks.are_in_turn(timetable)
  require every id in aboard { timetable.has(id) and not timetable[id].is_canceled }
  require start.port == details.origin
  require if aboard.first() is some(leg) { start.time <= timetable[leg].departs }

  claim is_workable(aboard, start, timetable, route.marks)

  spec booked = route.booked()
  prove every i in 0..aboard.size { aboard[i] == booked[i] and aboard.has(aboard[i]) }
  prove every i in 1..booked.size { timetable[booked[i]].from == timetable[booked[i - 1]].to }
  prove if not aboard.is_empty() { timetable[aboard[0]].from == details.origin }
}

// Whatever its cutoffs, a container has sailed on every ship that it's marked aboard.
proof fn marked_legs_are_sailed(register: Register, id: ContainerId, start: Position, now: Moment) {
  require register.containers.has(id)

  spec route = register.containers[id].route

  require start.port == register.containers[id].details.origin
  require if route.marks.aboard.first() is some(leg) { start.time <= register.voyages[leg].departs }

  claim route.marks.aboard.is_prefix_of(sailed_legs(route, start, register.voyages, now))

  marked_legs_work(register.containers[id], start, register.voyages)
  rebooking.marked_legs_come_first(route, start, register.voyages, now)
}

spec fn has_departed_legs_of(
  after: Route,
  before: Route,
  timetable: Timetable,
  now: Moment,
) -> Bool {
  every leg in before.legs {
    if timetable.get(leg) is some(voyage) and voyage.has_departed(now) { after.legs.has(leg) }
  }
}

// Every edit to a route's legs ends with this. A ship that left the container behind has departed,
// so a route that keeps its departed legs still bears out those marks.
proof fn departed_legs_stay(before: Route, after: Route, timetable: Timetable, now: Moment) {
  require before.bears_out_marks() and before.marks.are_on_confirmed_ships(timetable)
  require every _, it in timetable { not (it.is_confirmed and it.is_canceled) }
  require every leg in departed_legs(before, timetable, now) { after.legs.has(leg) }
  require after.marks.left_behind == before.marks.left_behind
  require after.marks.aboard.is_prefix_of(after.booked())
  require every leg in after.marks.aboard {
    before.marks.aboard.has(leg) or not before.legs.has(leg)
  }

  claim has_departed_legs_of(after, before, timetable, now) and after.bears_out_marks()
}

// A container's marks stay true with one more, if it's marked aboard only a ship that it had
// reached.
proof fn mark_is_true(
  register: Register,
  id: ContainerId,
  ship: VoyageId,
  mark: Mark,
  marks: Marks,
) {
  require register.containers.has(id) and register.voyages.has(ship)
  require register.voyages[ship].is_confirmed

  spec before = register.containers[id].route.marks

  require marks.aboard == if mark == :aboard { before.aboard + [ship] } else { before.aboard[..] }
  require marks.left_behind
    == if mark == :aboard { before.left_behind[..] } else { before.left_behind + [ship] }
  require mark == :left_behind or register.was_there_for(id, register.voyages[ship])

  claim register.can_have(id, marks)

  prove before.are_in_turn(register.voyages)
  prove marks.are_in_turn(register.voyages)
}
