part of register

proof fn workable_is_chain(
  legs: [VoyageId],
  start: Position,
  to: PortCode,
  timetable: Timetable,
  marks: journeys.Marks,
) {
  require not legs.is_empty() and is_workable(legs, start, timetable, marks)
  require reached(legs, start, timetable).port == to
  claim is_chain(legs, start.port, to, timetable)
}

// A route stays joined up while its voyages keep their ports.
proof fn chain_is_kept(container: Container, before: Timetable, after: Timetable) {
  require every id in container.route.legs {
    before.has(id)
      and after.has(id)
      and after[id].from == before[id].from
      and after[id].to == before[id].to
  }

  spec (route, details) = (container.route, container.details)
  claim if route.is_joined(details.origin, details.destination, before) {
    route.is_joined(details.origin, details.destination, after)
  }

  prove every id in route.booked() { container.route.legs.has(id) }
}

proof fn departed_legs_stay(before: Register, after: Register, id: ContainerId, now: Moment) {
  require identical(after.voyages, before.voyages)
  require every other, it in before.containers { other == id or after.containers.get(other) == it }
  require before.containers.has(id) and after.containers.has(id)
  require every leg in before.containers[id].route.legs {
    if before.voyages[leg].has_departed(now) { after.containers[id].route.legs.has(leg) }
  }

  claim keeps_departed_legs(before, after, now)
}
