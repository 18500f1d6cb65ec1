// The whole register, as one value. Other modules can only change it through `apply`, whose edits
// are in the folder register/, by subject.
import json { Json }
import ./cargo {
  Cargo, Clash, Container, ContainerDetails, ContainerId, Goods, Package, PackageId, Shipment,
  ShipmentId,
}
import ./journeys {
  Journey, Mark, Marks, Route, Timetable, has_no_repeats, is_chain, is_workable, reached,
}
import ./news { SentNotice }
import ./older_notices
import ./rebooking { departed_legs, sailed_legs }
import ./refusals { Refusal }
import ./stowage { Hazard, Packages, is_move, is_segregated, is_within_limits }
import ./voyages { CutoffHours, Port, PortCode, Position, Voyage, VoyageId }

part register/schedule, register/departures, register/containers, register/shipments
part register/loading, register/copies, register/guarantees, lemmas/register

pub type Register {
  pub readonly ports: Map<PortCode, Port> = Map(),
  pub readonly voyages: Timetable = Map(),
  pub readonly containers: Map<ContainerId, Container> = Map(),
  pub readonly shipments: Map<ShipmentId, Shipment> = Map(),
  pub readonly packages: Packages = Map(),
  pub readonly clashes: List<Clash> = [],
  pub readonly notices: List<SentNotice> = [],
  last_shipment: Int = 0,
}
  // Every package is either unassigned, or in one container that exists.
  claim every _, package in @packages {
    if package.container is some(id) { @containers.has(id) }
  }
  // No container is over its limits, or mixes cargo that's marked as incompatible.
  claim every id, container in @containers { is_within_limits(@packages, id, container.details) }
  claim every id, _ in @containers { is_segregated(@packages, id, @clashes) }
  // No package or route refers to a record that has gone.
  claim every _, package in @packages { @shipments.has(package.shipment) }
  claim every _, container in @containers { container.route.is_in(@voyages) }
  // Nor does a sailing, a container or a shipment go from or to a port that has.
  claim every _, it in @voyages { @ports.has(it.from) and @ports.has(it.to) }
  claim every _, it in @containers {
    @ports.has(it.details.origin) and @ports.has(it.details.destination)
  }
  claim every _, it in @shipments { @ports.has(it.origin) and @ports.has(it.destination) }
  // A loaded package goes between the same two ports as its container.
  claim every _, package in @packages {
    if package.container is some(id) {
      @containers[id].details.origin == @shipments[package.shipment].origin
        and @containers[id].details.destination == @shipments[package.shipment].destination
    }
  }
  // A route has no leg twice, and can only have missed its own legs.
  claim every _, it in @containers { has_no_repeats(it.route.legs) }
  claim every _, it in @containers {
    every leg in it.route.missed { it.route.legs.has(leg) }
  }
  // Any legs that it hasn't missed lead from its container's origin to its destination, or as far
  // as it's marked aboard.
  claim every _, it in @containers {
    it.route.is_joined(it.details.origin, it.details.destination, @voyages)
  }
  // A container is only marked on confirmed ships of its own route.
  claim every _, it in @containers { it.route.marks.are_on_confirmed_ships(@voyages) }
  claim every _, it in @containers { it.route.bears_out_marks() }
  // It had reached each ship that it's marked aboard, and hadn't yet got to its destination.
  claim every _, it in @containers { it.route.marks.are_in_turn(@voyages) }
  claim every _, package in @packages {
    if package.container is some(id) and @containers[id].route.marks.aboard.first() is some(leg) {
      @shipments[package.shipment].ready <= @voyages[leg].departs
    }
  }
  claim every _, it in @containers { it.route.marks.stop_at(it.details.destination, @voyages) }
  // No ship has both left and been canceled.
  claim every _, it in @voyages { not (it.is_confirmed and it.is_canceled) }
  // The next shipment's number is free.
  claim every id, _ in @shipments { Int(id) <= @last_shipment }

// Reading a register tests the claims above, so a file that breaks one is refused.
pub Register is Json

pub fn Register.new() -> Register { Register {} }

// Saving under an id that isn't in use adds a record.
pub type Change =
  | save_port(PortCode, Port)
  | remove_port(PortCode)
  | save_voyage(VoyageId, Voyage)
  | set_cutoff(VoyageId, CutoffHours?)  // These are its own hours, or none for its port's.
  | remove_voyage(VoyageId)
  | recall(VoyageId, Voyage)  // It never left after all, and has these dates or is canceled.
  | confirm(VoyageId, Moment)
  | mark(ContainerId, VoyageId, Mark)
  | board(ContainerId, VoyageId)  // It's aboard a ship that it wasn't booked on.
  | save_container(ContainerId, ContainerDetails)
  | remove_container(ContainerId)
  | rebook(ContainerId, List<VoyageId>)
  | unbook(ContainerId)
  | save_shipment(ShipmentId, Shipment)
  | remove_shipment(ShipmentId)
  | save_package(PackageId, ShipmentId, Goods)
  | remove_package(PackageId)
  | load(List<PackageId>, ContainerId)
  | unload(List<PackageId>)
  | forbid(Clash)
  | allow(Clash)
  | record_notice(SentNotice)

pub fn Register.apply(edit self, change: Change, now: Moment) fails Refusal {
  claim if fails { identical(self, old self) }
  claim if change is not (:recall(_, _) | :confirm(_, _)) {
    keeps_departed_legs(old self, self, now)
  }

  claim if change is not :recall(_, _) { brings_back_no_ship(old self, self, now) }
  claim keeps_confirmed_departures(old self, self)
  claim keeps_marks(old self, self)
  claim if change is not (:rebook(_, _)
      | :unbook(_)
      | :recall(_, _)
      | :mark(_, _, _)
      | :board(_, _)) {
    keeps_routes(old self, self)
  }

  claim keeps_sealed_cargo(old self, self, now)
  claim keeps_sealed_cargo_ready(old self, self, now)
  claim @last_shipment >= old @last_shipment
  claim if change is :set_cutoff(id, _) {
    identical(@ports, old @ports) and keeps_other_voyages(old self, self, id)
  } else {
    keeps_cutoff_hours(old self, self, now) and keeps_own_cutoffs(old self, self)
  }

  claim if change is :save_port(_, _) { opens_and_closes_nothing(old self, self, now) }

  // A package only leaves the register, or its place, by an edit that asks for that.
  claim every id, package in old @packages {
    @packages.has(id)
      or change == :remove_package(id)
      or change == :remove_shipment(package.shipment)
  }

  claim every id, package in old @packages {
    if @packages.has(id) and not change.moves(id, package) {
      @packages[id].container == package.container
    }
  }

  // Nothing is made to fit by raising a container's limits, or by altering a package's goods.
  claim every id, container in old @containers {
    if @containers.has(id) and not (change is :save_container(saved, _) and saved == id) {
      @containers[id].details == container.details
    }
  }

  claim every id, package in old @packages {
    if @packages.has(id) and not (change is :save_package(saved, _, _) and saved == id) {
      @packages[id].goods == package.goods
    }
  }

  // Nor is a promise kept by moving it.
  claim every id, shipment in old @shipments {
    if @shipments.has(id) and not (change is :save_shipment(saved, _) and saved == id) {
      @shipments[id] == shipment
    }
  }

  // Nor does a notice that has been sent come to stand for a later promise.
  claim keeps_promises_named(old self, self)

  // Two kinds of cargo stay incompatible until that very pair is allowed.
  claim every clash in old @clashes {
    @clashes.has(clash)
      or (change is :allow(it) and (it == clash or (it.one, it.other) == (clash.other, clash.one)))
  }

  match change {
    :save_port(code, port) => @save_port(code, port, now)
    :remove_port(code) => @remove_port(code)
    :save_voyage(id, voyage) => @save_voyage(id, voyage, now)
    :set_cutoff(id, own_hours) => @set_cutoff(id, own_hours, now)
    :remove_voyage(id) => @remove_voyage(id)
    :recall(id, voyage) => @recall(id, voyage, now)
    :confirm(id, departs) => @confirm(id, departs, now)
    :mark(id, ship, mark) => @mark(id, ship, mark)
    :board(id, ship) => @board(id, ship, now)
    :save_container(id, details) => @save_container(id, details)
    :remove_container(id) => @remove_container(id, now)
    :rebook(id, onward) => @rebook(id, onward, now)
    :unbook(id) => @unbook(id, now)
    :save_shipment(id, shipment) => @save_shipment(id, shipment, now)
    :remove_shipment(id) => @remove_shipment(id, now)
    :save_package(id, shipment, goods) => @save_package(id, shipment, goods, now)
    :remove_package(id) => @remove_package(id, now)
    :load(chosen, target) => @load(chosen, target, now)
    :unload(chosen) => @unload(chosen, now)
    :forbid(clash) => @forbid(clash)
    :allow(clash) => @allow(clash)
    :record_notice(notice) => @notices.push(notice)
  }
}

// The register as it would be after all of these changes.
pub fn Register.after(self, changes: [Change], now: Moment) -> Register fails Refusal {
  var changed = self
  for change in changes { changed.apply(change, now) }

  changed
}
