part of rebooking

proof fn legs_leave_in_turn(legs: [VoyageId], start: Position, timetable: Timetable, marks: Marks) {
  require is_workable(legs, start, timetable, marks)
  claim every later in 0..legs.size {
    every earlier in 0..later {
      timetable[legs[earlier]].departs < timetable[legs[later]].departs
    }
  }

  if legs.size > 0 {
    legs_leave_in_turn(legs[..legs.size - 1], start, timetable, marks)
  }
}

proof fn gone_legs_come_first(
  legs: [VoyageId],
  start: Position,
  timetable: Timetable,
  marks: Marks,
  now: Moment,
) {
  require is_workable(legs, start, timetable, marks)
  require agree_with_clock(legs, timetable, now)
  claim gone(legs, timetable, now).is_prefix_of(legs)

  legs_leave_in_turn(legs, start, timetable, marks)
  if legs.last() is some(last) {
    if is_gone(last, timetable, now) {
      filter_all(legs, id => is_gone(id, timetable, now))
    } else {
      gone_legs_come_first(legs[..legs.size - 1], start, timetable, marks, now)
    }
  }
}

pub proof fn first_leg_sails_first(route: Route, timetable: Timetable, now: Moment) {
  claim if agree_with_clock(route.legs, timetable, now) {
    every start: Position {
      sailed_legs(route, start, timetable, now).is_empty()
        or (route.booked().first() is some(first) and is_gone(first, timetable, now))
    }
  }

  if agree_with_clock(route.legs, timetable, now) {
    prove every id in route.booked() { route.legs.has(id) }
    prove every start: Position {
      sailed_legs(route, start, timetable, now).is_prefix_of(route.booked())
    } by {
      gone_legs_come_first(
        boarded(route.booked(), start, timetable, route.marks),
        start,
        timetable,
        route.marks,
        now,
      )
    }
  }
}

// A container that can have made the legs that it's marked aboard has sailed on them.
pub proof fn marked_legs_come_first(
  route: Route,
  start: Position,
  timetable: Timetable,
  now: Moment,
) {
  require route.bears_out_marks() and route.marks.are_on_confirmed_ships(timetable)
  require is_workable(route.marks.aboard, start, timetable, route.marks)
  claim route.marks.aboard.is_prefix_of(sailed_legs(route, start, timetable, now))

  first_are_boarded(route.marks.aboard, route.booked(), start, timetable, route.marks)
  filter_all(route.marks.aboard, id => is_gone(id, timetable, now))
}

proof fn first_are_boarded(
  first: [VoyageId],
  legs: [VoyageId],
  start: Position,
  timetable: Timetable,
  marks: Marks,
) {
  require first.is_prefix_of(legs) and is_workable(first, start, timetable, marks)
  claim first.is_prefix_of(boarded(legs, start, timetable, marks))

  if first.first() is some(id) {
    first_are_boarded(first[1..], legs[1..], landing(timetable[id]), timetable, marks)
  }
}

proof fn workable_legs_join(
  first: [VoyageId],
  second: [VoyageId],
  start: Position,
  timetable: Timetable,
  marks: Marks,
) {
  require is_workable(first, start, timetable, marks)
  require is_workable(second, reached(first, start, timetable), timetable, marks)
  claim is_workable(first + second, start, timetable, marks)
}

proof fn all_are_boarded(legs: [VoyageId], start: Position, timetable: Timetable, marks: Marks) {
  require is_workable(legs, start, timetable, marks)
  claim boarded(legs, start, timetable, marks) == legs

  if legs.first() is some(id) {
    all_are_boarded(legs[1..], landing(timetable[id]), timetable, marks)
  }
}

proof fn gone_of_legs(legs: [Leg], timetable: Timetable, now: Moment) {
  claim if are_from(legs, timetable) {
    legs.filter(leg => leg.voyage.has_departed(now)).map(leg => leg.id)
      == gone(legs.map(leg => leg.id), timetable, now)
  }

  if legs.size > 0 { gone_of_legs(legs[..legs.size - 1], timetable, now) }
}

proof fn only_first_are_gone(
  first: [VoyageId],
  second: [VoyageId],
  timetable: Timetable,
  now: Moment,
) {
  require every id in first { is_gone(id, timetable, now) }
  require every id in second { not is_gone(id, timetable, now) }
  claim gone(first + second, timetable, now) == first
}

// Leaving out the departed legs that aren't in `sailed` leaves just `sailed`.
proof fn sailed_are_left(
  legs: [VoyageId],
  missed_before: [VoyageId],
  missed: [VoyageId],
  sailed: [VoyageId],
  timetable: Timetable,
  now: Moment,
) {
  require has_no_repeats(legs)
  require sailed.is_prefix_of(legs.filter(id => not missed_before.has(id)))
  require every id in legs {
    sailed.has(id) == (is_gone(id, timetable, now) and not missed.has(id))
  }

  claim gone(legs, timetable, now).filter(id => not missed.has(id)) == sailed

  if legs.first() is some(first) {
    if missed_before.has(first) or sailed.is_empty() {
      prove not sailed.has(first)
      sailed_are_left(legs[1..], missed_before, missed, sailed, timetable, now)
    } else {
      sailed_are_left(legs[1..], missed_before, missed, sailed[1..], timetable, now)
    }
  }
}

proof fn gone_legs_differ(legs: [VoyageId], timetable: Timetable, now: Moment) {
  require has_no_repeats(legs)
  claim has_no_repeats(gone(legs, timetable, now))

  if legs.last() is some(last) { gone_legs_differ(legs[..legs.size - 1], timetable, now) }
}

proof fn joined_legs_differ(first: [VoyageId], second: [VoyageId], both: [VoyageId]) {
  require has_no_repeats(first) and has_no_repeats(second) and both == first + second
  require every id in second { not first.has(id) }
  claim has_no_repeats(both)
}

pub proof fn filtered_legs_differ(legs: [VoyageId], left_out: [VoyageId]) {
  require has_no_repeats(legs)
  claim has_no_repeats(legs.filter(id => not left_out.has(id)))

  if legs.last() is some(last) { filtered_legs_differ(legs[..legs.size - 1], left_out) }
}

proof fn left_out_in_turn(legs: [VoyageId], first: [VoyageId], second: [VoyageId]) {
  claim legs.filter(id => not first.has(id)).filter(id => not second.has(id))
    == legs.filter(id => not (first + second).has(id))

  if legs.size > 0 { left_out_in_turn(legs[..legs.size - 1], first, second) }
}

proof fn missed_leg_is_not_booked(legs: [VoyageId], missed: [VoyageId], ship: VoyageId) {
  require missed.has(ship)

  spec still_missed = missed.filter(id => id != ship)
  claim legs.filter(id => id != ship).filter(id => not still_missed.has(id))
    == legs.filter(id => not missed.has(id))

  if legs.size > 0 {
    missed_leg_is_not_booked(legs[..legs.size - 1], missed, ship)
  }
}

// The two ends of a list with no repeats have none, and nothing in common.
proof fn ends_differ(legs: [VoyageId], first: [VoyageId], last: [VoyageId]) {
  require has_no_repeats(legs) and first.size + last.size <= legs.size
  require first.is_prefix_of(legs) and last == legs[legs.size - last.size..]
  claim has_no_repeats(last)
  claim every id in last { legs.has(id) and not first.has(id) }
}

// A container that was marked aboard, went on a ship and is still booked onward goes by those.
proof fn diversion_is_booked(
  route: Route,
  ship: VoyageId,
  onward: [VoyageId],
  kept: [VoyageId],
  missed: [VoyageId],
  timetable: Timetable,
  now: Moment,
) {
  require has_no_repeats(route.legs) and not route.legs.has(ship)
  require route.marks.aboard.is_prefix_of(route.booked())
  require every id in route.marks.aboard { is_gone(id, timetable, now) and not onward.has(id) }
  require kept == gone(route.legs, timetable, now).filter(id => not onward.has(id))
  require missed == kept.filter(id => not route.marks.aboard.has(id))
  claim (kept + [ship] + onward).filter(id => not missed.has(id))
    == route.marks.aboard + [ship] + onward

  sailed_are_left(route.legs, route.missed, onward + missed, route.marks.aboard, timetable, now)
  left_out_in_turn(gone(route.legs, timetable, now), onward, missed)
  filter_all([ship], id => not missed.has(id))
  filter_all(onward, id => not missed.has(id))
}
