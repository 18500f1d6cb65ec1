import ./fixtures { day }

test "times are placed in proportion" {
  scale = Scale(day(1), [day(18), day(3)])
  expect [scale.at(day(0)), scale.at(day(1)), scale.at(day(20))] == [0.0, 5.0, 100.0]
  expect scale.ticks() == [day(1), day(8), day(15)]
}

test "a date far in the future doesn't crowd the axis, or leave it bare" {
  ticks = Scale(day(1), [day(1_000_000)]).ticks()
  expect ticks.size == 10 and ticks[9] > day(850_000)
}
