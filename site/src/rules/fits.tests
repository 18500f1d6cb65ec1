import ./cargo { ContainerDetails, Shipment, ShipmentId }
import ./fixtures { day, first_box, loaded_register, second_box, shipment_for, small_box }

const heavy = PackageId(21)
const bulky = PackageId(22)

test "suitable containers come by arrival, and one with no sailings comes last" {
  register = loaded_register().after([:save_container(ContainerId(0), small_box(0))], day(1))
  found = fits(register, [heavy], day(1))
  expect found.all(it => it.is_suitable())
  expect found.map(it => it.container) == [first_box, second_box, ContainerId(0)]
}

test "a slow container that takes everything comes before a fast one that takes some" {
  found = fits(loaded_register(), [heavy, bulky], day(1))
  expect found.map(it => it.container) == [second_box, first_box]
  expect found[0].fitting == [heavy, bulky]
  expect found[1].fitting == [heavy]
}

test "a package isn't offered the container that it's in" {
  expect fits(loaded_register(), [PackageId(10)], day(1)).map(it => it.container) == [second_box]
}

test "a closed container isn't a candidate" {
  expect fits(loaded_register(), [heavy], day(5)).map(it => it.is_candidate()) == [true, false]
}

test "a container suits cargo that's ready at its cutoff, and not a second after" {
  for (ready, suitable) in [(day(4), 2), (day(4) + 1s, 1), (day(7) + 1s, 0)] {
    shipment = Shipment { ..shipment_for("Bo", 1, 40), ready }
    register = loaded_register().after([:save_shipment(ShipmentId(2), shipment)], day(1))
    found = fits(register, [heavy], day(1))
    expect found.count(it => it.is_suitable()) == suitable
    expect found.count(it => not it.fitting.is_empty()) == suitable
  }
}

test "a slow container that takes some comes before a fast one that takes none" {
  register = loaded_register().after(
    [
      :save_container(first_box, ContainerDetails { ..small_box(1), max_weight: 600 }),
      :save_container(second_box, ContainerDetails { ..small_box(2), max_weight: 399 }),
    ],
    day(1),
  )
  found = fits(register, [heavy, bulky], day(1))
  expect found.map(it => it.container) == [second_box, first_box]
  expect found[0].fitting == [bulky]
}
