import ./fixtures {
  Sketch, SomeDay, at, day, feeder, legs, rotterdam, sailed_on, sailing, shanghai, singapore,
  timetable_of, usual_voyages,
}

fn booked() -> Route { Route { legs: legs([1, 3]) } }

// Voyage 1 now reaches Singapore too late for voyage 3.
fn slipped() -> Timetable {
  var timetable = timetable_of(usual_voyages())
  timetable[feeder] = sailing(shanghai, 7, singapore, 14)
  timetable
}

fn proposed(timetable: Timetable, now: Moment) -> List<List<VoyageId>> {
  journey = booked().follow(at(shanghai, 1), timetable)
  Options(journey, timetable, now).proposals(rotterdam).map(itinerary => itinerary.legs)
}

fn rebook(onward: [Int], today: Int) -> Route? {
  rebooked(booked(), at(shanghai, 1), legs(onward), rotterdam, slipped(), day(today))
}

test "before it sails, a container can start over, but keeping its feeder comes first" {
  expect proposed(slipped(), day(2)) == [legs([1, 4]), legs([2, 4]), legs([5])]
  expect rebook([5], 2) == Route { legs: legs([5]) }
}

test "of two ways that arrive together, the one that keeps a leg comes first, though it leaves later" {
  var timetable = slipped()
  timetable[VoyageId(2)] = sailing(shanghai, 6, singapore, 17)
  expect proposed(timetable, day(2)) == [legs([1, 4]), legs([2, 4]), legs([5])]
}

test "a container keeps its place on a ship whose cutoff has passed" {
  expect proposed(slipped(), day(6) + 1h)[0] == legs([1, 4])
}

test "the booking that a container has isn't proposed again" {
  expect proposed(timetable_of(usual_voyages()), day(2)) == [legs([2, 4]), legs([5])]
}

test "at sea, only the legs ahead can change" {
  expect proposed(slipped(), day(7)) == [legs([4])]
  expect rebook([4], 7) == Route { legs: legs([1, 4]) }
  expect rebook([2, 4], 7) is none
  expect rebook([1, 4], 7) is none
}

test "a leg that left without the container stays on its route, as missed" {
  expect rebook([4], 13) == Route { legs: legs([1, 3, 4]), missed: legs([3]) }
}

test "a container that's waiting in port can't join a voyage whose cutoff has passed" {
  expect proposed(slipped(), day(18)) == [legs([4])]
  expect proposed(slipped(), day(18) + 1m).is_empty()
}

test "sailings that don't get there are refused" {
  expect rebook([], 2) is none
  expect rebook([2], 2) is none
  expect rebook([2, 3], 2) is none
  expect rebook([99], 2) is none
}

test "through any slips, each proposal is accepted, arrives as it says, and keeps what has sailed" (
  sketches: [Sketch; 16],
  slips: List<(SomeDay, SomeDay)>,
) {
  var timetable = timetable_of(sketches.map(sketch => sketch.voyage())), route = Route {}
  start = at(shanghai, 0)
  for step, (which, days) in slips {
    now = day(step * 2)
    before = route.follow(start, timetable)
    var next = route
    for proposal in Options(before, timetable, now).proposals(rotterdam).reversed() {
      next = rebooked(route, start, proposal.legs, rotterdam, timetable, now) else panic("refused")
      after = next.follow(start, timetable)
      expect after.broken_leg() is none and after.arrival_at(rotterdam) == proposal.arrives
      expect sailed_on(after, now) == sailed_on(before, now)
    }

    route = next
    if route.legs.get(which % 2) is some(id) { timetable[id].arrives += days * 6h }
  }
}
