import ./fixtures {
  booked_register, colombo, day, first_box, legs, rotterdam, sailing, second_box, shanghai,
  singapore, small_box,
}

const feeder = VoyageId(1)

fn Register.refuses(self, change: Change, today: Int = 1) -> Refusal? {
  _ = @after([change], day(today)) catch refusal { return refusal }
  none
}

test "a port's new cutoff applies to the voyages that haven't left" {
  register = booked_register()
    .after([:save_port(shanghai, Port { name: "Shanghai", cutoff_hours: 72 })], day(6))
  expect register.voyages.map((_, it) => Int(it.cutoff_hours)) == [24, 72, 24, 24, 72]
  late = register.after([:save_voyage(feeder, sailing(shanghai, 5, singapore, 11))], day(6))
  expect late.voyages[feeder].cutoff_hours == 24
}

test "a port or a voyage can be removed only while nothing uses it" {
  register = booked_register()
    .after([:save_port(colombo, Port { name: "Colombo", cutoff_hours: 0 })], day(1))
  expect register.refuses(:remove_port(singapore)) == :port_in_use
  expect register.refuses(:remove_voyage(feeder)) == :voyage_in_use
  expect register.refuses(:save_voyage(feeder, sailing(shanghai, 5, colombo, 10))) == :voyage_in_use
  smaller = register.after([:remove_port(colombo), :remove_voyage(VoyageId(2))], day(1))
  expect (smaller.ports.size, smaller.voyages.size) == (3, 4)
}

test "a ship that has left can be late, but can't be brought back" {
  register = booked_register()
  canceled = Voyage { ..register.voyages[feeder], is_canceled: true }
  expect register.refuses(:save_voyage(feeder, sailing(shanghai, 6, singapore, 15)), today: 6)
    is none
  for edited in [
    sailing(shanghai, 7, singapore, 15),
    sailing(shanghai, 4, singapore, 10),
    canceled,
  ] {
    expect register.refuses(:save_voyage(feeder, edited), today: 6) == :voyage_has_departed
  }
}

test "a booked voyage can't be made to have left" {
  change = Change.save_voyage(feeder, sailing(shanghai, 2, singapore, 10))
  expect booked_register().refuses(change, today: 3) == :voyage_has_not_departed
}

test "two containers can't have one number, however it's written" {
  twin = ContainerDetails { ..small_box(3), number: "box-1" }
  expect booked_register().refuses(:save_container(ContainerId(3), twin)) == :number_taken
}

test "a booked container keeps its route and its ports when it's edited" {
  renamed = booked_register().after([:save_container(first_box, small_box(7))], day(1))
  expect renamed.containers[first_box].route.legs == legs([1, 3])
  diverted = ContainerDetails { ..small_box(1), destination: singapore }
  expect renamed.refuses(:save_container(first_box, diverted)) == :container_in_use
}

test "a container can't be taken off a ship that has left" {
  expect booked_register().refuses(:rebook(first_box, legs([2, 4])), today: 4) is none
  expect booked_register().refuses(:rebook(first_box, legs([2, 4])), today: 5) == :unworkable_route
}
