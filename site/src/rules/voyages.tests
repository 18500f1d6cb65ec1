import ./fixtures { at, day, sailing, shanghai, singapore }

test "cargo is accepted up to the very moment of the cutoff, and only at the right port" {
  voyage = sailing(shanghai, 5, singapore, 10)
  expect voyage.cutoff() == day(4)
  expect voyage.accepts(at(shanghai, 4))
  expect not voyage.accepts(Position { port: shanghai, time: day(4) + 1s })
  expect not voyage.accepts(at(singapore, 1))
}

test "a voyage closes after its cutoff, and has departed from its departure time on" {
  voyage = sailing(shanghai, 5, singapore, 10)
  expect not voyage.is_closed(day(4)) and voyage.is_closed(day(4) + 1s)
  expect not voyage.has_departed(day(5) - 1s) and voyage.has_departed(day(5))
}

test "a canceled voyage takes nothing, and never departs" {
  voyage = Voyage { ..sailing(shanghai, 5, singapore, 10), is_canceled: true }
  expect not voyage.accepts(at(shanghai, 1))
  expect not voyage.has_departed(day(99))
}
