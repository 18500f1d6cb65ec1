import ./fixtures {
  at, day, feeder, legs, rotterdam, sailing, shanghai, singapore, timetable_of, usual_voyages,
}

fn states(journey: Journey) -> List<LegState> { journey.legs.map(leg => leg.state) }

fn with_late_feeder() -> Timetable {
  var timetable = timetable_of(usual_voyages())
  timetable[feeder] = sailing(shanghai, 7, singapore, 12)
  timetable
}

test "a container that makes every cutoff arrives with its last leg" {
  journey = Route { legs: legs([1, 3]) }.follow(at(shanghai, 1), timetable_of(usual_voyages()))
  expect states(journey) == [:carried, :carried]
  expect journey.arrival_at(rotterdam) == day(32)
}

test "a late feeder breaks the connection after it" {
  journey = Route { legs: legs([1, 3]) }.follow(at(shanghai, 1), with_late_feeder())
  expect states(journey) == [:carried, :broken]
  expect journey.broken_leg()?.cargo == at(singapore, 12)
  expect journey.arrival_at(rotterdam) is none
}

test "cargo that isn't ready breaks the first leg, and cuts off the rest" {
  journey = Route { legs: legs([1, 3]) }.follow(at(shanghai, 5), timetable_of(usual_voyages()))
  expect states(journey) == [:broken, :cut_off]
}

test "a missed leg is passed over" {
  route = Route { legs: legs([1, 3, 4]), missed: legs([3]) }
  journey = route.follow(at(shanghai, 1), with_late_feeder())
  expect states(journey) == [:carried, :missed, :carried]
  expect journey.arrival_at(rotterdam) == day(39)
}

test "a container with no sailings stays where it is" {
  journey = Route {}.follow(at(shanghai, 1), Timetable())
  expect journey.broken_leg() is none and journey.arrival_at(rotterdam) is none
}
