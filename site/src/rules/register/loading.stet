part of register

// Nothing goes in or out of a container once its first sailing's cutoff has passed.
pub fn Register.is_closed(self, id: ContainerId, now: Moment) -> Bool {
  // It's open until its own cutoff, and closed after that. A confirmation outranks a slow clock.
  claim if result {
    @cutoff_of(id) is some(cutoff) and (cutoff <= now or @starts_on_confirmed_ship(id))
  }

  claim if @cutoff_of(id) is some(cutoff) and cutoff < now { result }

  // However closing is worked out, a container that has left on any ship is closed.
  claim if @containers.get(id) is some(container) and not result {
    container.route.marks.aboard.is_empty()
  }

  claim if @containers.get(id) is some(container)
      and not result
      and rebooking.agree_with_clock(container.route.legs, @voyages, now) {
    every start: Position {
      sailed_legs(container.route, start, @voyages, now).is_empty()
    }
  }

  route = @containers[id].route
  proof rebooking.first_leg_sails_first(route, @voyages, now)
  route.booked().first() is some(leg) and @voyages[leg].is_closed(now)
}

pub fn Register.is_sealed(self, package: Package, now: Moment) -> Bool {
  claim if package.container is some(id) and @containers.has(id) and @is_closed(id, now) { result }
  claim if result {
    package.container is some(id)
      and @cutoff_of(id) is some(at)
      and (at <= now or @starts_on_confirmed_ship(id))
  }

  package.container is some(id) and @is_closed(id, now)
}

spec fn Register.starts_on_confirmed_ship(self, id: ContainerId) -> Bool {
  @containers.get(id) is some(container)
    and container.route.booked().first() is some(leg)
    and @voyages.get(leg) is some(voyage)
    and voyage.is_confirmed
}

// The cutoff of the sailing that a container is to start on.
pub fn Register.cutoff_of(self, id: ContainerId) -> Moment? {
  claim @containers.has(id)
    and result
      == if @containers[id].route.booked().first() is some(leg) and not @voyages[leg].is_canceled {
        some(@voyages[leg].departs - @voyages[leg].cutoff_hours * 1h)
      } else {
        none
      }

  first = @voyages[try @containers[id].route.booked().first()]
  if first.is_canceled { none } else { first.cutoff() }
}

pub fn Register.clash_between(self, one: Cargo, other: Cargo) -> Bool {
  @clashes.any(clash => clash.is_between(one, other))
}

fn Register.hazards(self, packages: Packages, id: ContainerId) -> List<Hazard> {
  stowage.hazards(packages, id, @containers[id].details, @clashes)
}

// The package is going the container's way, and is ready by the cutoff of the sailing that the
// container starts on. One with no sailing, or a canceled one, has no cutoff to miss.
pub spec fn Register.suits(self, package: PackageId, target: ContainerId) -> Bool {
  @packages.get(package) is some(it)
    and @shipments.get(it.shipment) is some(shipment)
    and @containers.get(target) is some(container)
    and shipment.origin == container.details.origin
    and shipment.destination == container.details.destination
    and if container.route.booked().first() is some(leg) and @voyages.get(leg) is some(first) {
      first.is_canceled or shipment.ready <= first.departs - first.cutoff_hours * 1h
    }
}

// Every reason why these packages can't go into this container together.
pub fn Register.obstacles(
  self,
  chosen: [PackageId],
  target: ContainerId,
  now: Moment,
) -> List<Refusal> {
  claim if result.is_empty() {
    every id in chosen { @suits(id, target) }
  }

  claim if result.is_empty() { @containers.has(target) and not @is_closed(target, now) }
  claim if every id in chosen { @suits(id, target) } {
    every it in result { it is not (:wrong_lane | :not_ready) }
  }

  if not @containers.has(target) or not chosen.all(id => @packages.has(id)) { return [:gone] }
  lane = @containers[target].details.lane()
  if chosen.any(id => @shipment_of(id).lane() != lane) { return [:wrong_lane] }
  if chosen.any(id => @is_sealed(@packages[id], now)) { return [:sealed] }
  if @is_closed(target, now) { return [:closed] }

  var found = @hazards(stowage.moved(@packages, chosen, target), target)
    .map(hazard => Refusal.unsafe_load(hazard))
  if @cutoff_of(target) is some(cutoff) and chosen.any(id => @shipment_of(id).ready > cutoff) {
    found.push(:not_ready)
  }

  found
}

pub fn Register.shipment_of(self, id: PackageId) -> read Shipment {
  @shipments[@packages[id].shipment]
}

fn Register.load(edit self, chosen: [PackageId], target: ContainerId, now: Moment) {
  claim if fails { identical(self, old self) }
  claim keeps_sealed_cargo(old self, self, now)
  claim succeeds == (old @obstacles(chosen, target, now)).is_empty()
  claim if succeeds { is_move(old @packages, @packages, chosen, target) }

  if @obstacles(chosen, target, now).first() is some(obstacle) { fail obstacle }

  // Sealed cargo is an obstacle, so none of it moves.
  prove every id, it in @packages { not (chosen.has(id) and @is_sealed(it, now)) }
  @packages = stowage.moved(@packages, chosen, target)
  prove every box, _ in @containers {
    box == target or stowage.is_no_fuller(@packages, old @packages, box)
  }

  prove is_within_limits(@packages, target, @containers[target].details)

  // No other container has gained a package, so only the target could have become mixed.
  prove every id, it in @packages { it.container == target or (old @packages).get(id) == it }
  prove is_segregated(@packages, target, @clashes)
}

fn Register.unload(edit self, chosen: [PackageId], now: Moment) {
  claim if fails { identical(self, old self) }
  claim if succeeds { is_move(old @packages, @packages, chosen, none) }
  claim keeps_sealed_cargo(old self, self, now)

  if not chosen.all(id => @packages.has(id)) { fail Refusal.gone }
  if chosen.any(id => @is_sealed(@packages[id], now)) { fail Refusal.sealed }
  @packages = stowage.moved(@packages, chosen, none)

  // No container has gained a package.
  prove every id, it in @packages { it.container is none or (old @packages).get(id) == it }
  prove every box, _ in @containers { stowage.is_no_fuller(@packages, old @packages, box) }
}

fn Register.forbid(edit self, clash: Clash) {
  claim if fails { identical(self, old self) }
  claim every it in old @clashes { @clashes.has(it) }
  claim if succeeds {
    @clashes.has(clash) or @clashes.has(Clash { one: clash.other, other: clash.one })
  }

  if @clash_between(clash.one, clash.other) { return }
  for id, container in @containers {
    if not stowage.hazards(@packages, id, container.details, [clash]).is_empty() {
      fail Refusal.already_mixed(container.details.number)
    }
  }

  @clashes.push(clash)
}

fn Register.allow(edit self, clash: Clash) {
  @clashes.retain(it => not it.is_between(clash.one, clash.other))
}
