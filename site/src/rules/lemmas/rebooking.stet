part of rebooking

proof fn legs_leave_in_turn(legs: [VoyageId], start: Position, timetable: Timetable, marks: Marks) {
  require is_workable(legs, start, timetable, marks)
  claim every later in 0..legs.size {
    every earlier in 0..later {
      timetable[legs[earlier]].departs < timetable[legs[later]].departs
    }
  }

  if legs.size > 0 {
    legs_leave_in_turn(legs[..legs.size - 1], start, timetable, marks)
  }
}

proof fn gone_legs_come_first(
  legs: [VoyageId],
  start: Position,
  timetable: Timetable,
  marks: Marks,
  now: Moment,
) {
  require is_workable(legs, start, timetable, marks)
  claim gone(legs, timetable, now).is_prefix_of(legs)

  legs_leave_in_turn(legs, start, timetable, marks)
  if legs.last() is some(last) {
    if is_gone(last, timetable, now) {
      filter_all(legs, id => is_gone(id, timetable, now))
    } else {
      gone_legs_come_first(legs[..legs.size - 1], start, timetable, marks, now)
    }
  }
}

pub proof fn first_leg_sails_first(route: Route, timetable: Timetable, now: Moment) {
  claim every start: Position {
    sailed_legs(route, start, timetable, now).is_empty()
      or (route.booked().first() is some(first) and is_gone(first, timetable, now))
  }

  prove every start: Position {
    sailed_legs(route, start, timetable, now).is_prefix_of(route.booked())
  } by {
    gone_legs_come_first(
      boarded(route.booked(), start, timetable, route.marks),
      start,
      timetable,
      route.marks,
      now,
    )
  }
}

proof fn all_are_boarded(legs: [VoyageId], start: Position, timetable: Timetable, marks: Marks) {
  require is_workable(legs, start, timetable, marks)
  claim boarded(legs, start, timetable, marks) == legs

  if legs.first() is some(id) {
    all_are_boarded(legs[1..], landing(timetable[id]), timetable, marks)
  }
}

proof fn gone_of_legs(legs: [Leg], timetable: Timetable, now: Moment) {
  claim if are_from(legs, timetable) {
    legs.filter(leg => leg.voyage.has_departed(now)).map(leg => leg.id)
      == gone(legs.map(leg => leg.id), timetable, now)
  }

  if legs.size > 0 { gone_of_legs(legs[..legs.size - 1], timetable, now) }
}

proof fn only_first_are_gone(
  first: [VoyageId],
  second: [VoyageId],
  timetable: Timetable,
  now: Moment,
) {
  require every id in first { is_gone(id, timetable, now) }
  require every id in second { not is_gone(id, timetable, now) }
  claim gone(first + second, timetable, now) == first
}

// Leaving out the departed legs that aren't in `sailed` leaves just `sailed`.
proof fn sailed_are_left(
  legs: [VoyageId],
  missed_before: [VoyageId],
  missed: [VoyageId],
  sailed: [VoyageId],
  timetable: Timetable,
  now: Moment,
) {
  require has_no_repeats(legs)
  require sailed.is_prefix_of(legs.filter(id => not missed_before.has(id)))
  require every id in legs {
    sailed.has(id) == (is_gone(id, timetable, now) and not missed.has(id))
  }

  claim gone(legs, timetable, now).filter(id => not missed.has(id)) == sailed

  if legs.first() is some(first) {
    if missed_before.has(first) or sailed.is_empty() {
      prove not sailed.has(first)
      sailed_are_left(legs[1..], missed_before, missed, sailed, timetable, now)
    } else {
      sailed_are_left(legs[1..], missed_before, missed, sailed[1..], timetable, now)
    }
  }
}

proof fn gone_legs_differ(legs: [VoyageId], timetable: Timetable, now: Moment) {
  require has_no_repeats(legs)
  claim has_no_repeats(gone(legs, timetable, now))

  if legs.last() is some(last) { gone_legs_differ(legs[..legs.size - 1], timetable, now) }
}

proof fn joined_legs_differ(first: [VoyageId], second: [VoyageId], both: [VoyageId]) {
  require has_no_repeats(first) and has_no_repeats(second) and both == first + second
  require every id in second { not first.has(id) }
  claim has_no_repeats(both)
}
