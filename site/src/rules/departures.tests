import json
import ./cargo { ContainerId, PackageId, Shipment, ShipmentId }
import ./forecasts
import ./fixtures {
  booked_register, colombo, day, delayed, direct, feeder, first_box, legs, liner, loaded_register,
  refusal_of, rotterdam, sailing, second_box, shanghai, shanghai_closing, singapore, small_box,
  spare,
}
import ./refusals { Refusal }
import ./register { Change, Register, read_copy }
import ./voyages { Port, Voyage, VoyageId }

fn confirmed(register: Register, ids: [VoyageId], now: Moment) -> Register {
  register.after(ids.map(id => Change.confirm(id, register.voyages[id].departs)), now)
}

test "a real departure may be early or late, but has passed and is before the arrival" {
  cases: List<(Moment, Moment, Refusal?)> = [
    (day(5), day(5), none),
    (day(3), day(5), none),
    (day(7), day(7), none),
    (day(7) + 1s, day(7), :departure_to_come),
    (day(10) - 1s, day(11), none),
    (day(10), day(11), :departure_after_arrival),
    (day(3), day(5) - 1s, :not_presumed),
  ]
  for (departs, now, refusal) in cases {
    expect refusal_of(booked_register(), :confirm(feeder, departs), now) == refusal
  }
}

test "a canceled ship can't be confirmed, nor any ship twice" {
  canceled = Voyage { ..booked_register().voyages[feeder], is_canceled: true }
  register = booked_register().after([:save_voyage(feeder, canceled)], day(1))
  expect refusal_of(register, :confirm(feeder, day(5)), day(6)) == :not_presumed
  expect refusal_of(confirmed(register, [spare], day(12)), :confirm(spare, day(11)), day(12))
    == :voyage_is_confirmed
}

test "a confirmed ship keeps its hours, so its cutoff goes with its real departure" {
  changes: List<Change> = [shanghai_closing(72), :confirm(feeder, day(6))]
  expect booked_register().after(changes, day(6)).cutoff_of(first_box) == day(5)
}

test "only a confirmed ship's name and arrival can change, whether or not it's booked" {
  id = each(feeder, spare)
  register = confirmed(booked_register(), [id], day(13))
  was = register.voyages[id]
  for edited in [
    Voyage { ..was, departs: was.departs + 1s },
    Voyage { ..was, departs: was.departs - 1s },
    Voyage { ..was, from: rotterdam },
    Voyage { ..was, to: rotterdam },
    Voyage { ..was, is_canceled: true },
  ] {
    expect refusal_of(register, :save_voyage(id, edited), day(13)) == :voyage_is_confirmed
  }

  corrected = Voyage { ..was, vessel: "Skua", arrives: day(20) }
  expect register.after([:save_voyage(id, corrected)], day(13)).voyages[id] == corrected
}

test "saving a voyage neither confirms it nor takes that back" {
  plain = booked_register().voyages[feeder]
  claimed = Change.save_voyage(feeder, Voyage { ..plain, is_confirmed: true })
  expect booked_register().after([claimed], day(each(1, 6))).voyages[feeder] == plain
  expect confirmed(booked_register(), [feeder], day(6))
    .after([:save_voyage(feeder, plain)], day(6)).voyages[feeder].is_confirmed
}

test "a confirmed ship has left, even if the clock is behind" {
  register = confirmed(loaded_register(), [feeder], day(6))
  expect register.is_closed(first_box, day(1))
  expect refusal_of(register, :rebook(first_box, legs([2, 4])), day(1)) == :unworkable_route
  expect register.after([:rebook(first_box, legs([4]))], day(1)).containers[first_box].route.legs
    == legs([1, 4])

  // By this clock, the container has yet to start for a ship that has left with it.
  ahead = confirmed(loaded_register(), [liner], day(13))
  expect refusal_of(ahead, :rebook(first_box, legs([2, 4])), day(1)) == :unworkable_route
}

test "a copy has its confirmations, an older one has none, and none is of a canceled ship" {
  register = confirmed(booked_register(), [feeder], day(6))
  saved = json.encode(register)
  expect read_copy(saved) == register
  older = saved
    .replace(`,"is_confirmed":true`, "")
    .replace(`,"is_confirmed":false`, "")
    .replace(`,"marks":{"aboard":[],"left_behind":[]}`, "")
  expect not older.contains("confirmed")
    and not older.contains("marks")
    and read_copy(older) == booked_register()
  expect read_copy(saved.replace(`false,"is_confirmed":true`, `true,"is_confirmed":true`)) is none
}

test "only a presumed ship can be recalled, and only to the future or by canceling it" {
  register = booked_register()
  later = Change.recall(feeder, sailing(shanghai, 7, singapore, 11))
  expect refusal_of(register, later, day(5) - 1s) == :not_presumed
  expect refusal_of(register, later, day(7) - 1s) is none
  expect refusal_of(register, later, day(7)) == :departure_has_passed
  expect refusal_of(confirmed(register, [feeder], day(5)), later, day(5)) == :voyage_is_confirmed
  expect refusal_of(register, :save_voyage(spare, sailing(shanghai, 14, singapore, 17)), day(13))
    == :voyage_has_departed
}

test "a recall leaves the register as a slip that was entered in time would" {
  was = loaded_register().voyages[feeder]
  edited = each(sailing(shanghai, 8, singapore, 13), Voyage { ..was, is_canceled: true })
  recalled = loaded_register().after([:recall(feeder, edited)], day(6))
  expect recalled == loaded_register().after([:save_voyage(feeder, edited)], day(1))
  expect not recalled.is_closed(first_box, day(6))
}

test "a container that was booked away from a recalled ship loses it, and can be booked on it again" {
  rebooked = delayed(loaded_register(), 1, 2).after([:rebook(first_box, legs([4]))], day(13))
  recalled = rebooked.after([:recall(liner, sailing(singapore, 15, rotterdam, 35))], day(13))
  route = recalled.containers[first_box].route
  expect route.legs == legs([1, 4]) and route.missed.is_empty()
  expect recalled.after([:rebook(first_box, [liner])], day(13)).arrival_of(first_box) == day(35)
}

fn aboard(ship: VoyageId) -> Change { :mark(first_box, ship, :aboard) }

fn left_by(ship: VoyageId) -> Change { :mark(first_box, ship, :left_behind) }

fn ready_at(ready: Moment) -> Change {
  :save_shipment(ShipmentId(1), Shipment { ..loaded_register().shipments[ShipmentId(1)], ready })
}

fn feeder_arriving(arrives: Moment) -> Change {
  :save_voyage(feeder, Voyage { ..loaded_register().voyages[feeder], arrives })
}

// Both of the first box's ships are confirmed, after these changes were made in good time.
fn both_confirmed(changes: [Change] = []) -> Register {
  confirmed(loaded_register().after(changes, day(1)), [feeder, liner], day(13))
}

test "a container is marked once, on a confirmed ship that it's booked on" {
  change = each(aboard(feeder), left_by(feeder))
  expect refusal_of(loaded_register(), change, day(13)) == :not_confirmed
  marked = both_confirmed().after([each(aboard(feeder), left_by(feeder))], day(13))
  expect refusal_of(marked, change, day(13)) == :already_marked("BOX 1")
  expect refusal_of(marked, :mark(second_box, feeder, :aboard), day(13)) == :not_booked("BOX 2")
}

test "a ship is to be confirmed while it has left, and has a booked container that's unmarked" {
  expect booked_register().to_confirm(day(5) - 1s).is_empty()
  expect both_confirmed().to_confirm(day(13)) == [feeder, direct, liner]
  expect both_confirmed().after([aboard(feeder), left_by(liner)], day(13)).to_confirm(day(13))
    == [direct]
  rebooked = delayed(loaded_register(), 1, 2).after([:rebook(first_box, legs([4]))], day(13))
  expect rebooked.to_confirm(day(13)) == [feeder, direct]
}

test "aboard outranks the cutoff, up to the very moment of departure" {
  just_in_time = both_confirmed(changes: [ready_at(day(5)), feeder_arriving(day(12))])
  expect just_in_time.arrival_of(first_box) is none
  expect just_in_time.after([aboard(feeder), aboard(liner)], day(13)).arrival_of(first_box)
    == day(32)
  expect refusal_of(both_confirmed(changes: [ready_at(day(5) + 1s)]), aboard(feeder), day(13))
    == :not_reached("BOX 1")
  late = both_confirmed(changes: [feeder_arriving(day(12) + 1s)]).after([aboard(feeder)], day(13))
  expect refusal_of(late, aboard(liner), day(13)) == :not_reached("BOX 1")
}

test "a container has to be marked aboard its earlier legs first" {
  for register in [both_confirmed(), both_confirmed().after([left_by(feeder)], day(13))] {
    expect refusal_of(register, aboard(liner), day(13)) == :earlier_leg_unmarked("BOX 1")
  }
}

test "an edit that would make a mark untrue is refused, naming the container" {
  register = both_confirmed().after([aboard(feeder), aboard(liner)], day(13))
  expect refusal_of(register, feeder_arriving(day(12)), day(13)) is none
  for change in [feeder_arriving(day(12) + 1s), ready_at(day(5) + 1s)] {
    expect refusal_of(register, change, day(13)) == :belies_mark("BOX 1")
  }
}

test "a container that's left at its origin is sealed until it's rebooked or unbooked, and keeps its mark" {
  register = confirmed(loaded_register(), [feeder], day(6)).after([left_by(feeder)], day(6))
  expect register.journey(first_box).broken_leg()?.id == feeder
  expect refusal_of(register, :unload([PackageId(10)]), day(6)) == :sealed
  freed =
    register.after([each(Change.rebook(first_box, legs([2, 4])), Change.unbook(first_box))], day(6))
  expect not freed.is_closed(first_box, day(6))
  expect freed.journey(first_box).legs[0].mark == :left_behind
}

test "a container that's left on the way is rebooked from there" {
  register = both_confirmed().after([left_by(liner), :rebook(first_box, legs([4]))], day(13))
  expect register.journey(first_box).legs.map(leg => leg.state) == [:carried, :missed, :carried]
  expect register.is_closed(first_box, day(13))
}

test "a copy has its marks, and is refused if they break the rules" {
  register = both_confirmed().after([aboard(feeder), aboard(liner)], day(13))
  saved = json.encode(register)
  expect read_copy(saved) == register
  marks = `"aboard":[1,3],"left_behind":[]`
  for (good, altered, opens) in [
    (marks, `"aboard":[1],"left_behind":[3]`, true),
    (marks, `"aboard":[],"left_behind":[3]`, true),
    (marks, `"aboard":[3],"left_behind":[]`, false),
    (marks, `"aboard":[3,1],"left_behind":[]`, false),
    (marks, `"aboard":[1,3],"left_behind":[3]`, false),
    (marks, `"aboard":[1,3],"left_behind":[99]`, false),
    (`"aboard":[],"left_behind":[]`, `"aboard":[],"left_behind":[1]`, false),
    (`"aboard":[],"left_behind":[]`, `"aboard":[],"left_behind":[5]`, false),
    (`"aboard":[],"left_behind":[]`, `"aboard":[5],"left_behind":[]`, false),
    (`"missed":[],"marks":{"aboard":[1,3]`, `"missed":[1,3],"marks":{"aboard":[1,3]`, false),
    (`"arrives":"2027-03-10T00:00:00`, `"arrives":"2027-03-12T00:00:00`, true),
    (`"arrives":"2027-03-10T00:00:00`, `"arrives":"2027-03-12T00:00:01`, false),
    (`"ready":"2027-03-02T00:00:00`, `"ready":"2027-03-05T00:00:00`, true),
    (`"ready":"2027-03-02T00:00:00`, `"ready":"2027-03-05T00:00:01`, false),
  ] {
    expect saved.contains(good) and (read_copy(saved.replace(good, altered)) is not none) == opens
  }
}

fn all_confirmed(register: Register, now: Moment) -> Register {
  confirmed(register, register.voyages.filter((_, it) => it.departs <= now).keys(), now)
}

test "a container can only board another ship while it's waiting, and never one on its route" {
  register = all_confirmed(loaded_register(), day(13))
  expect register.ships_to_board(first_box, day(13)).is_empty()
  expect refusal_of(register, :board(first_box, spare), day(13)) == :not_waiting("BOX 1")
  left = register.after([left_by(feeder)], day(13))
  expect left.ships_to_board(first_box, day(13)) == [spare, direct]
  for waiting in [left, left.after([:unbook(first_box)], day(13))] {
    expect refusal_of(waiting, :board(first_box, feeder), day(13)) == :on_route("BOX 1")
  }

  expect refusal_of(left, :board(first_box, VoyageId(4)), day(13)) == :not_confirmed
}

test "a container can board from where its marks took it, if it was there in time" {
  (arrives, ships) = each((day(19), legs([4])), (day(19) + 1s, legs([])))
  register = all_confirmed(loaded_register().after([feeder_arriving(arrives)], day(1)), day(20))
  expect register.ships_to_board(first_box, day(20)).is_empty()
  expect register.after([aboard(feeder)], day(20)).ships_to_board(first_box, day(20)) == ships
}

test "a container that has got to its destination boards nothing more" {
  onward = Change.save_voyage(VoyageId(6), sailing(rotterdam, 35, shanghai, 50))
  register = all_confirmed(loaded_register().after([onward], day(1)), day(40))
    .after([aboard(feeder), aboard(liner)], day(40))
  expect refusal_of(register, :board(first_box, VoyageId(6)), day(40)) == :not_reached("BOX 1")
  altered = json.encode(register)
    .replace(`"legs":[1,3]`, `"legs":[1,3,6]`)
    .replace(`"aboard":[1,3]`, `"aboard":[1,3,6]`)
  expect read_copy(altered) is none
}

// The extra ship goes from Shanghai to Colombo. The liner has left by day 13, but not by day 9.
test "bookings from the ship's next port stay, and of the others, only ships that have left do" {
  extra = VoyageId(6)
  changes: List<Change> = [
    :save_port(colombo, Port { name: "Colombo", cutoff_hours: 0 }),
    :save_voyage(extra, sailing(shanghai, 6, colombo, 14)),
  ]
  cases: List<(VoyageId, Int, List<Int>, List<Int>, forecasts.Progress)> = [
    (spare, 13, [1, 2, 3], [1], :broken),
    (direct, 9, [1, 5], [1], :at_sea),
    (direct, 13, [1, 3, 5], [1, 3], :at_sea),
    (extra, 9, [1, 6], [1], :broken),
  ]
  for (ship, today, expected, missed, progress) in cases {
    register = all_confirmed(loaded_register().after(changes, day(1)), day(today))
      .after([left_by(feeder), :board(first_box, ship)], day(today))
    route = register.containers[first_box].route
    expect (route.legs, route.missed, route.marks.aboard) == (legs(expected), legs(missed), [ship])
    expect forecasts.progress(register, first_box, day(today)) == progress
    expect read_copy(json.encode(register)) == register
  }
}

test "an open container is sealed by boarding, and with no booking onward is rebooked from there" {
  box = ContainerId(3)
  changes: List<Change> = [:save_container(box, small_box(3)), :load([PackageId(21)], box)]
  register = all_confirmed(loaded_register().after(changes, day(1)), day(6))
    .after([:board(box, feeder)], day(6))
  expect register.is_closed(box, day(6)) and forecasts.should_rebook(register, box, day(6))
  expect refusal_of(register, :unbook(box), day(6)) == :not_stuck_at_origin
  expect forecasts.proposals(register, box, day(6)).map(it => it.legs) == [legs([3]), legs([4])]
  expect register.after([:rebook(box, [liner])], day(6)).arrival_of(box) == day(32)
}
