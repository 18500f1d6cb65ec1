part of register

// Customers know a shipment by its number, so one that's been removed doesn't pass it on.
pub fn Register.new_shipment_id(self) -> ShipmentId {
  claim not @shipments.has(result)
  claim every _, package in @packages { package.shipment != result }

  ShipmentId(@last_shipment + 1)
}

pub fn Register.new_package_id(self) -> PackageId {
  claim not @packages.has(result)

  PackageId((@packages.map((id, _) => Int(id)).max() else 0) + 1)
}

pub fn Register.packages_of(self, shipment: ShipmentId) -> List<PackageId> {
  @packages_where(package => package.shipment == shipment)
}

pub fn Register.packages_in(self, container: ContainerId) -> List<PackageId> {
  @packages_where(package => package.container == container)
}

pub fn Register.unassigned(self, shipment: ShipmentId) -> List<PackageId> {
  @packages_where(package => package.shipment == shipment and package.container is none)
}

fn Register.packages_where(self, is_wanted: fn(Package) -> Bool) -> List<PackageId> {
  claim every id, package in @packages {
    if is_wanted(package) { result.has(id) }
  }

  claim every id in result { @packages.has(id) and is_wanted(@packages[id]) }

  // Every forecast comes here, and in a browser this loop is several times as fast as `filter_map`.
  var found = List<PackageId>()
  for id, package in @packages {
    if is_wanted(package) { found.push(id) }
  }

  found.sorted_by(id => Int(id))
}

fn Register.save_shipment(edit self, id: ShipmentId, shipment: Shipment, now: Moment) {
  claim if fails { identical(self, old self) }
  claim keeps_sealed_cargo_ready(old self, self, now)
  claim @last_shipment >= old @last_shipment
  claim keeps_promises_named(old self, self)

  if not @ports.has(shipment.origin) or not @ports.has(shipment.destination) { fail Refusal.gone }
  if @shipments.get(id) is some(before) {
    is_loaded = @packages.any((_, it) => it.shipment == id and it.container is not none)
    if is_loaded and shipment.lane() != before.lane() { fail Refusal.shipment_in_use }
    @check_ready(id, shipment.ready)
    is_sealed = @packages.any((_, it) => it.shipment == id and @is_sealed(it, now))
    if is_sealed and shipment.ready != before.ready { fail Refusal.sealed }

    // An older notice didn't record its promise, and mustn't come to stand for the new one.
    @notices = @notices.map(notice => older_notices.pin_promise(notice, id, before))
  }

  @shipments[id] = shipment
  @last_shipment = max(@last_shipment, Int(id))
}

fn Register.remove_shipment(edit self, id: ShipmentId, now: Moment) {
  claim if fails { identical(self, old self) }
  claim keeps_sealed_cargo_ready(old self, self, now)
  claim every other, package in old @packages {
    @packages.get(other) == if succeeds and package.shipment == id { none } else { some(package) }
  }

  if @packages.any(
    (_, it) => it.shipment == id
      and it.container is some(box)
      and @is_closed_and_yet_to_arrive(box, now)
  ) {
    fail Refusal.sealed
  }

  @packages = stowage.without_shipment(@packages, id)
  prove every box, _ in @containers { stowage.is_no_fuller(@packages, old @packages, box) }
  @shipments.swap_remove(id)
}

// A package that's edited stays in its container, and so has to go on fitting there.
fn Register.save_package(
  edit self,
  id: PackageId,
  shipment: ShipmentId,
  goods: Goods,
  now: Moment,
) {
  claim if fails { identical(self, old self) }
  claim keeps_sealed_cargo(old self, self, now)
  claim every other, package in old @packages {
    @packages.has(other) and @packages[other].container == package.container
  }

  if not @shipments.has(shipment) { fail Refusal.gone }
  before = @packages.get(id) else Package { shipment, goods }
  if before.shipment != shipment { fail Refusal.gone }
  if @is_sealed(before, now) { fail Refusal.sealed }
  var packages = @packages
  packages[id] = Package { ..before, goods }
  if before.container is some(box) and @hazards(packages, box).first() is some(hazard) {
    fail Refusal.unsafe_load(hazard)
  }

  // No other package has changed, so only its own container could have become mixed.
  prove every other, it in packages {
    it.container == before.container or @packages.get(other) == it
  }

  prove every box, _ in @containers {
    box != before.container or is_segregated(packages, box, @clashes)
  }

  prove every box, _ in @containers {
    box == before.container or is_segregated(packages, box, @clashes)
  }

  @packages = packages
}

fn Register.remove_package(edit self, id: PackageId, now: Moment) {
  claim if fails { identical(self, old self) }
  claim every other, package in old @packages {
    @packages.get(other) == if succeeds and other == id { none } else { some(package) }
  }

  package = @packages.get(id) else fail Refusal.gone
  if @is_sealed(package, now) { fail Refusal.sealed }
  @packages.swap_remove(id)
}
