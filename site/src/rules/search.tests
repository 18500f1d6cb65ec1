import ./fixtures {
  Sketch, SomeDay, at, day, legs, rotterdam, sailing, shanghai, singapore, timetable_of,
  usual_voyages,
}

test "each first sailing gets its fastest way on, and the earliest arrival comes first" {
  expect itineraries(timetable_of(usual_voyages()), at(shanghai, 1), rotterdam) == [
    Itinerary { legs: legs([1, 3]), arrives: day(32) },
    Itinerary { legs: legs([2, 4]), arrives: day(39) },
    Itinerary { legs: legs([5]), arrives: day(41) },
  ]
}

test "a direct sailing wins a tie" {
  timetable = timetable_of(usual_voyages() + [sailing(shanghai, 9, rotterdam, 32)])
  expect itineraries(timetable, at(shanghai, 1), rotterdam)[0].legs == legs([6])
}

test "cargo is never sent on a round trip" {
  timetable = timetable_of([
    sailing(shanghai, 2, singapore, 4),
    sailing(singapore, 6, shanghai, 8),
    sailing(shanghai, 10, rotterdam, 40),
  ])
  expect itineraries(timetable, at(shanghai, 1), rotterdam).map(it => it.legs) == [legs([3])]
}

test "nothing is found once the last cutoff has passed" {
  expect itineraries(timetable_of(usual_voyages()), at(shanghai, 12), rotterdam).is_empty()
}

// The slow model tries every chain.
fn earliest_by_trying_all(voyages: [Voyage], cargo: Position) -> Moment? {
  if cargo.port == rotterdam { return cargo.time }
  voyages
    .filter(it => it.from == cargo.port and not it.is_canceled)
    .filter(it => cargo.time + it.cutoff_hours * 1h <= it.departs)
    .filter_map(it => earliest_by_trying_all(voyages, Position { port: it.to, time: it.arrives }))
    .min()
}

test "no chain arrives before the first one found" (sketches: [Sketch; 14], ready: SomeDay) {
  voyages = sketches.map(sketch => sketch.voyage())
  found = itineraries(timetable_of(voyages), at(shanghai, ready - 2), rotterdam)
  expect found.first()?.arrives == earliest_by_trying_all(voyages, at(shanghai, ready - 2))
}

type Days = Int where 0 <= it <= 4

// A ship that leaves later may then close earlier.
test "nor does one when each sailing has its own cutoff" (
  sketches: [(Sketch, Days); 14],
  ready: SomeDay,
) {
  voyages = sketches.map(((sketch, days)) => Voyage { ..sketch.voyage(), cutoff_hours: days * 24 })
  found = itineraries(timetable_of(voyages), at(shanghai, ready - 4), rotterdam)
  expect found.first()?.arrives == earliest_by_trying_all(voyages, at(shanghai, ready - 4))
}
