import ./cargo { Goods, ShipmentId }
import ./fixtures { goods, small_box }

const ours = ContainerId(1)
const clash = Clash { one: :food, other: :toxic }

// Something heavy and toxic is also in another container, and in none.
fn stowed(contents: [Goods]) -> Packages {
  var packages = Packages()
  elsewhere = Package { shipment: ShipmentId(1), goods: goods(:toxic, 900, 9) }
  packages[PackageId(100)] = elsewhere
  packages[PackageId(101)] = Package { ..elsewhere, container: ContainerId(2) }
  for index, item in contents {
    packages[PackageId(index)] = Package { shipment: ShipmentId(1), goods: item, container: ours }
  }

  packages
}

fn hazards_of(contents: [Goods]) -> List<Hazard> {
  hazards(stowed(contents), ours, small_box(1), [clash])
}

test "a container may be filled exactly to its limits" {
  expect hazards_of([]).is_empty()
  expect hazards_of([goods(:food, 600, 2.5), goods(:general, 400, 7.5)]).is_empty()
}

test "each excess is reported with its size" {
  expect hazards_of([goods(:food, 601, 2.51), goods(:general, 400, 7.5)])
    == [:overweight(1), :overfull(0.01)]
}

test "a clash is found whichever was loaded first" {
  expect hazards_of([goods(:food, 1, 1), goods(:toxic, 1, 1)]) == [:mixed(clash)]
  expect hazards_of([goods(:toxic, 1, 1), goods(:food, 1, 1)]) == [:mixed(clash)]
}

test "a package that's moved leaves the container that it was in" {
  after = moved(stowed([]), [PackageId(101), PackageId(101)], ours)
  expect (weight_in(after, ours), weight_in(after, ContainerId(2))) == (900, 0)
}
