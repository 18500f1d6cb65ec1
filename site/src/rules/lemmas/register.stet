part of register

proof fn workable_is_chain(legs: [VoyageId], start: Position, to: PortCode, timetable: Timetable) {
  require not legs.is_empty() and is_workable(legs, start, timetable)
  require reached(legs, start, timetable).port == to
  claim is_chain(legs, start.port, to, timetable)
}

// A route stays joined up while its voyages keep their ports.
proof fn chain_is_kept(container: Container, before: Timetable, after: Timetable) {
  require every id in container.route.legs {
    before.has(id)
      and after.has(id)
      and after[id].from == before[id].from
      and after[id].to == before[id].to
  }

  spec (legs, details) = (container.route.booked(), container.details)
  claim if is_chain(legs, details.origin, details.destination, before) {
    is_chain(legs, details.origin, details.destination, after)
  }

  prove every id in legs { container.route.legs.has(id) }
}
