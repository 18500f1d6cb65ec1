import ./cargo { Cargo, Clash, ContainerDetails, CubicMeters, Shipment, ShipmentId }
import ./fixtures {
  booked_register, bulky, day, first_box, goods, heavy, legs, loaded_register, second_box,
  shipment_for, singapore, small_box,
}
import ./register { Change }

test "suitable containers come by arrival, and one with no sailings comes last" {
  register = loaded_register().after([:save_container(ContainerId(0), small_box(0))], day(1))
  found = fits(register, [heavy], day(1))
  expect found.all(it => it.is_suitable())
  expect found.map(it => it.container) == [first_box, second_box, ContainerId(0)]
}

test "a slow container that takes everything comes before a fast one that takes some" {
  found = fits(loaded_register(), [heavy, bulky], day(1))
  expect found.map(it => it.container) == [second_box, first_box]
  expect found[0].fitting == [heavy, bulky]
  expect found[1].fitting == [heavy]
}

test "a package isn't offered the container that it's in" {
  expect fits(loaded_register(), [PackageId(10)], day(1)).map(it => it.container) == [second_box]
}

test "a closed container isn't a candidate" {
  expect fits(loaded_register(), [heavy], day(5)).map(it => it.is_candidate()) == [true, false]
}

test "a container suits cargo that's ready at its cutoff, and not a second after" {
  for (ready, suitable) in [(day(4), 2), (day(4) + 1s, 1), (day(7) + 1s, 0)] {
    shipment = Shipment { ..shipment_for("Bo", 1, 40), ready }
    register = loaded_register().after([:save_shipment(ShipmentId(2), shipment)], day(1))
    found = fits(register, [heavy], day(1))
    expect found.count(it => it.is_suitable()) == suitable
    expect found.count(it => not it.fitting.is_empty()) == suitable
  }
}

test "a slow container that takes some comes before a fast one that takes none" {
  register = loaded_register().after(
    [
      :save_container(first_box, ContainerDetails { ..small_box(1), max_weight: 600 }),
      :save_container(second_box, ContainerDetails { ..small_box(2), max_weight: 399 }),
    ],
    day(1),
  )
  found = fits(register, [heavy, bulky], day(1))
  expect found.map(it => it.container) == [second_box, first_box]
  expect found[0].fitting == [bulky]
}

// A plain model of what's offered, which tries loading each package along with those before it.
fn loadable(
  register: Register,
  incoming: [PackageId],
  container: ContainerId,
  now: Moment,
) -> List<PackageId> {
  var taken = List<PackageId>()
  for id in incoming {
    _ = register.after([:load(taken + [id], container)], now) catch _ { continue }
    taken.push(id)
  }

  taken
}

type Pick = Int where 0 <= it <= 3
type Tenths = Int where 1 <= it <= 6

// `place` is a container, unless it's 0 or the package doesn't fit there.
data Carton { owner: Pick, kind: Pick, weight: Tenths, volume: Tenths, place: Pick }

test "each container is offered just the packages that it would accept, first come first served" (
  cartons: [(Carton, Bool); 12],
  today: Pick,
) {
  var register = booked_register().after(
    [
      :save_container(ContainerId(3), small_box(3)),
      :save_shipment(ShipmentId(1), shipment_for("Ada", 1, 40)),
      :save_shipment(ShipmentId(2), shipment_for("Bo", 4, 40)),
      :save_shipment(ShipmentId(3), shipment_for("Cy", 6, 40)),
      :save_shipment(ShipmentId(4), Shipment {
        ..shipment_for("Di", 1, 40),
        destination: singapore,
      }),
      :forbid(Clash { one: :food, other: :odorous }),
      :forbid(Clash { one: :batteries, other: :food }),
    ],
    day(1),
  )
  var chosen = List<PackageId>()
  for index, (carton, is_chosen) in cartons {
    id = PackageId(index + 1)
    contents =
      goods(Cargo.all[carton.kind], carton.weight * 100, CubicMeters.units(carton.volume * 100))
    register.apply(:save_package(id, ShipmentId(carton.owner + 1), contents), day(1))
    register.apply(:load([id], ContainerId(carton.place)), day(1)) catch _ {}
    if is_chosen { chosen.push(id) }
  }

  now = day([1, 4, 5, 8][today])
  for offer in fits(register, chosen, now) {
    expect offer.incoming == chosen.filter(id => register.packages[id].container != offer.container)
    expect offer.fitting == loadable(register, offer.incoming, offer.container, now)
    expect offer.obstacles == register.obstacles(offer.incoming, offer.container, now)
  }
}

// This has to end within a test's time limit, which trying each carton as a whole load doesn't.
test "thousands of cartons are placed quickly, whatever stops them from all going in" {
  (weight, volume, every_other, ready, today, expected) = each(
    (2, 1, Cargo.general, 1, 1, 500),  // The weight limit does.
    (1, 4, Cargo.general, 1, 1, 250),  // The volume limit does.
    (1, 1, Cargo.toxic, 1, 1, 1000),   // Half of them can't go with the rest.
    (1, 1, Cargo.general, 9, 1, 0),    // They aren't ready.
    (1, 1, Cargo.general, 1, 9, 0),    // The containers have closed.
  )
  var changes: List<Change> = [
    :save_shipment(ShipmentId(1), shipment_for("Ada", ready, 40)),
    :forbid(Clash { one: :food, other: :toxic }),
  ]
  for box in 3..=40 {
    changes += [
      :save_container(ContainerId(box), small_box(box)),
      :rebook(ContainerId(box), legs([5])),
    ]
  }

  chosen = List.filled_by(2000, index => PackageId(index + 1))
  for index, id in chosen {
    kind = if index % 2 == 0 { Cargo.food } else { every_other }
    changes.push(:save_package(id, ShipmentId(1), goods(kind, weight, CubicMeters.units(volume))))
  }

  found = fits(booked_register().after(changes, day(1)), chosen, day(today))
  expect found.map(it => it.fitting.size) == List.filled(40, expected)
}
