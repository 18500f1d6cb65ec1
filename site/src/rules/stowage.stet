// What's in a container, and whether that's safe.
import ./cargo {
  Cargo, Clash, ContainerDetails, ContainerId, CubicMeters, Package, PackageId, ShipmentId,
}

pub type Packages = Map<PackageId, Package>

pub type Hazard = overweight(by: Int) | overfull(by: CubicMeters) | mixed(Clash)

fn weight_in(packages: Packages, container: ContainerId) -> Int {
  packages.values().sum(it => if it.container == container { Int(it.goods.weight) } else { 0 })
}

fn volume_in(packages: Packages, container: ContainerId) -> CubicMeters {
  CubicMeters.units(hundredths_in(packages, container))
}

fn hundredths_in(packages: Packages, container: ContainerId) -> Int {
  packages.values().sum(it => if it.container == container { it.goods.volume.units } else { 0 })
}

pub fn holds(packages: Packages, container: ContainerId, cargo: Cargo) -> Bool {
  packages.any((_, it) => it.container == container and it.goods.cargo == cargo)
}

// These two state the rules for the register's claims. They do their own sums, so that a slip in
// the functions above can't change the rules too.
pub fn is_within_limits(packages: Packages, id: ContainerId, limits: ContainerDetails) -> Bool {
  all = packages.values()
  weight = all.sum(it => if it.container == id { Int(it.goods.weight) } else { 0 })
  volume = all.sum(it => if it.container == id { it.goods.volume.units } else { 0 })
  weight <= limits.max_weight and volume <= limits.max_volume.units
}

pub fn is_segregated(packages: Packages, id: ContainerId, clashes: [Clash]) -> Bool {
  every _, a in packages {
    a.container != id or every _, b in packages {
      b.container != id
        or clashes.all(clash => clash.one != a.goods.cargo or clash.other != b.goods.cargo)
    }
  }
}

// Everything that would be wrong with a container, if the packages were stowed like this.
pub fn hazards(
  packages: Packages,
  id: ContainerId,
  limits: ContainerDetails,
  clashes: [Clash],
) -> List<Hazard> {
  claim result.is_empty()
    == (is_within_limits(packages, id, limits) and is_segregated(packages, id, clashes))

  var found = List<Hazard>()
  (weight, volume) = (weight_in(packages, id), volume_in(packages, id))
  if weight > limits.max_weight { found.push(:overweight(weight - limits.max_weight)) }
  if volume > limits.max_volume { found.push(:overfull(volume - limits.max_volume)) }
  mixed = clashes.first_where(it => holds(packages, id, it.one) and holds(packages, id, it.other))
  if mixed is some(clash) { found.push(:mixed(clash)) }
  found
}

// As many of the candidates as can safely join a container's cargo, first come first served. This
// keeps running totals, since there may be thousands of them.
pub fn those_with_room(
  packages: Packages,
  candidates: [PackageId],
  id: ContainerId,
  limits: ContainerDetails,
  clashes: [Clash],
) -> List<PackageId> {
  spec was_safe = is_within_limits(packages, id, limits) and is_segregated(packages, id, clashes)
  claim every it in result { candidates.has(it) }
  claim if was_safe {
    hazards(moved(packages, result, id), id, limits, clashes).is_empty()
  }

  var taken = List<PackageId>()
  var weight = weight_in(packages, id), hundredths = hundredths_in(packages, id)
  var kinds = Cargo.all.filter(kind => holds(packages, id, kind))
  for candidate in candidates {
    invariant every it in taken { candidates.has(it) }
    invariant weight == weight_in(packages, id) + weight_of(packages, taken)
    invariant hundredths == hundredths_in(packages, id) + hundredths_of(packages, taken)
    invariant every other, it in packages {
      if it.container == id or taken.has(other) { kinds.has(it.goods.cargo) }
    }

    invariant if was_safe {
      weight <= limits.max_weight
        and hundredths <= limits.max_volume.units
        and every it in clashes { not (kinds.has(it.one) and kinds.has(it.other)) }
    }

    goods = packages[candidate].goods
    if weight + goods.weight > limits.max_weight
        or hundredths + goods.volume.units > limits.max_volume.units
        or kinds.any(kind => clashes.any(it => it.is_between(kind, goods.cargo))) {
      continue
    }

    taken.push(candidate)
    weight += goods.weight
    hundredths += goods.volume.units
    if not kinds.has(goods.cargo) { kinds.push(goods.cargo) }
  }

  taken
}

// How the packages would be stowed if the chosen ones went to `target`, or out if that's none.
pub fn moved(packages: Packages, chosen: [PackageId], target: ContainerId?) -> Packages {
  claim is_move(packages, result, chosen, target)
  claim every other: ContainerId { other == target or is_no_fuller(result, packages, other) }
  claim if target is some(id) { gains_at_most(result, packages, id, chosen) }

  var after = copy packages
  for done, id in chosen {
    invariant is_move(packages, after, chosen[..done], target)
    invariant if target is some(box) { gains_at_most(after, packages, box, chosen[..done]) }

    if packages.get(id) is some(package) { after[id] = Package { ..package, container: target } }
  }

  after
}

// No package is lost, made up or altered, and only the chosen ones change places.
pub spec fn is_move(
  before: Packages,
  after: Packages,
  chosen: [PackageId],
  target: ContainerId?,
) -> Bool {
  (every id, _ in after { before.has(id) }) and every id, package in before {
    after.get(id) == if chosen.has(id) { Package { ..package, container: target } } else { package }
  }
}

pub fn without_shipment(packages: Packages, shipment: ShipmentId) -> Packages {
  claim every id, package in result { packages.get(id) == package and package.shipment != shipment }
  claim every id, package in packages { package.shipment == shipment or result.get(id) == package }
  claim every container: ContainerId { is_no_fuller(result, packages, container) }

  var rest = copy packages
  for id, package in packages {
    invariant every kept, it in rest {
      packages.get(kept) == it and (it.shipment != shipment or _rest.has(kept))
    }

    if package.shipment == shipment { rest.swap_remove(id) }
  }

  rest
}

pub spec fn is_no_fuller(after: Packages, before: Packages, id: ContainerId) -> Bool {
  weight_in(after, id) <= weight_in(before, id)
    and hundredths_in(after, id) <= hundredths_in(before, id)
}

spec fn gains_at_most(
  after: Packages,
  before: Packages,
  id: ContainerId,
  added: [PackageId],
) -> Bool {
  weight_in(after, id) <= weight_in(before, id) + weight_of(before, added)
    and hundredths_in(after, id) <= hundredths_in(before, id) + hundredths_of(before, added)
}

spec fn weight_of(packages: Packages, ids: [PackageId]) -> Int {
  ids.sum(id => if packages.get(id) is some(it) { Int(it.goods.weight) } else { 0 })
}

spec fn hundredths_of(packages: Packages, ids: [PackageId]) -> Int {
  ids.sum(id => if packages.get(id) is some(it) { it.goods.volume.units } else { 0 })
}
