part of register

// The ships that have left with a container still booked on them and unmarked, oldest first.
pub fn Register.to_confirm(self, now: Moment) -> List<VoyageId> {
  unmarked = @containers.values().flat_map(it => it.route.unmarked())
  @voyages.keys()
    .filter(id => @voyages[id].has_departed(now) and unmarked.has(id))
    .sorted_by(id => @voyages[id].departs)
}

pub fn Register.unmarked_on(self, ship: VoyageId) -> List<ContainerId> {
  @containers_on(ship).filter(id => @containers[id].route.marks.on(ship) is none)
}

fn Register.recall(edit self, id: VoyageId, voyage: Voyage, now: Moment) {
  claim if fails { identical(self, old self) }
  claim identical(self, Register { ..old self, voyages: @voyages, containers: @containers })
  claim keeps_other_voyages(old self, self, id)
  claim succeeds
    == ((old @voyages).get(id) is some(was)
      and not was.is_confirmed
      and not was.is_canceled
      and was.departs <= now
      and (voyage.is_canceled or now < voyage.departs))

  claim if succeeds {
    was = old @voyages[id]
    @voyages[id] == Voyage {
      ..was,
      departs: voyage.departs,
      arrives: voyage.arrives,
      is_canceled: voyage.is_canceled,
    }
  }

  // Every booking stands, and a route only loses this ship, if it had been booked away from it.
  claim every box, before in old @containers {
    @containers.get(box)
      == if succeeds {
        Container { ..before, route: rebooking.forgetting(before.route, id) }
      } else {
        before
      }
  }

  before = @voyages.get(id) else fail Refusal.gone
  if before.is_confirmed { fail Refusal.voyage_is_confirmed }
  if not before.has_departed(now) { fail Refusal.not_presumed }
  recalled = Voyage {
    ..before,
    departs: voyage.departs,
    arrives: voyage.arrives,
    is_canceled: voyage.is_canceled,
  }

  if recalled.has_departed(now) { fail Refusal.departure_has_passed }
  @set_dates(id, recalled)
  @containers = forgetting(@containers, id)
}

fn forgetting(
  containers: Map<ContainerId, Container>,
  ship: VoyageId,
) -> Map<ContainerId, Container> {
  claim every id, _ in result { containers.has(id) }
  claim every id, it in containers {
    result.get(id) == Container { ..it, route: rebooking.forgetting(it.route, ship) }
  }

  var changed = copy containers
  for id, container in containers {
    changed[id] = Container { ..container, route: rebooking.forgetting(container.route, ship) }
  }

  changed
}

fn Register.confirm(edit self, id: VoyageId, departs: Moment, now: Moment) {
  claim if fails { identical(self, old self) }
  claim identical(self, Register { ..old self, voyages: @voyages })
  claim keeps_other_voyages(old self, self, id)
  claim succeeds
    == ((old @voyages).get(id) is some(was)
      and not was.is_confirmed
      and not was.is_canceled
      and was.departs <= now
      and departs <= now
      and departs < was.arrives)

  claim if succeeds {
    was = old @voyages[id]
    @voyages[id] == Voyage { ..was, departs, is_confirmed: true }
  }

  before = @voyages.get(id) else fail Refusal.gone
  if before.is_confirmed { fail Refusal.voyage_is_confirmed }
  if not before.has_departed(now) { fail Refusal.not_presumed }
  if departs > now { fail Refusal.departure_to_come }
  if departs >= before.arrives { fail Refusal.departure_after_arrival }
  @set_dates(id, Voyage { ..before, departs, is_confirmed: true })
}

// No container is marked on an unconfirmed ship, so its dates can't make a mark untrue.
fn Register.set_dates(edit self, id: VoyageId, voyage: Voyage) {
  proved require @voyages.has(id) and not @voyages[id].is_confirmed
  proved require voyage.from == @voyages[id].from and voyage.to == @voyages[id].to
  proved require not (voyage.is_confirmed and voyage.is_canceled)
  claim identical(self, Register { ..old self, voyages: @voyages })
  claim keeps_other_voyages(old self, self, id) and @voyages.get(id) == voyage

  @voyages[id] = voyage
  proof routes_are_kept(old self, @voyages)
}

fn Register.mark(edit self, id: ContainerId, ship: VoyageId, mark: Mark) {
  claim if fails { identical(self, old self) }
  claim identical(self, Register { ..old self, containers: @containers })
  claim every other, before in old @containers { other == id or @containers.get(other) == before }
  claim keeps_marks(old self, self)

  // It gets that mark and no other, and its booking stays as it was.
  claim if succeeds {
    (before, after) = (old @containers[id], @containers[id])
    identical(after, Container {
      ..before,
      route: Route { ..before.route, marks: after.route.marks },
    })
      and every leg: VoyageId {
        after.route.marks.on(leg)
          == if leg == ship { some(mark) } else { before.route.marks.on(leg) }
      }
  }

  container = @containers.get(id) else fail Refusal.gone
  voyage = @voyages.get(ship) else fail Refusal.gone
  number = container.details.number
  if not voyage.is_confirmed { fail Refusal.not_confirmed }
  if not container.route.booked().has(ship) { fail Refusal.not_booked(number) }
  if container.route.marks.on(ship) is not none { fail Refusal.already_marked(number) }
  if mark == :aboard and @why_not_aboard(id, ship) is some(refusal) { fail refusal }
  route = Route { ..container.route, marks: container.route.marks.adding(ship, mark) }
  proof mark_is_true(self, id, ship, mark, route.marks)
  prove route.booked() == container.route.booked()
  prove route.bears_out_marks()
  @set_route(id, route)
}

// What stops a container from being marked aboard a confirmed ship that it's booked on.
pub fn Register.why_not_aboard(self, id: ContainerId, ship: VoyageId) -> Refusal? {
  require @containers.has(id) and @voyages.has(ship)
  spec route = @containers[id].route
  claim (result is none)
    == (route.booked().get(route.marks.aboard.size) == ship and @was_there_for(id, @voyages[ship]))

  container = @containers[id]
  if container.route.booked().get(container.route.marks.aboard.size) != ship {
    return :earlier_leg_unmarked(container.details.number)
  }

  if @had_reached(id, @voyages[ship]) { none } else { :not_reached(container.details.number) }
}

// This is what was presumed, unless that can't be marked once the register is as in `confirmed`.
pub fn Register.suggested_mark(
  self,
  id: ContainerId,
  ship: VoyageId,
  confirmed: Register,
) -> Mark? {
  if not @journey(id).carried_legs().any(leg => leg.id == ship) { return :left_behind }
  if confirmed.why_not_aboard(id, ship) is none { :aboard } else { none }
}

// The ships that a container could be recorded aboard without a booking, with the latest first.
pub fn Register.ships_to_board(self, id: ContainerId, now: Moment) -> List<VoyageId> {
  if not @is_waiting(id, now) { return [] }
  @voyages.keys()
    .filter(ship => @voyages[ship].is_confirmed and not @containers[id].route.legs.has(ship))
    .filter(ship => @had_reached(id, @voyages[ship]))
    .sorted_by(ship => @voyages[ship].departs)
    .reversed()
}

// It isn't presumed to have sailed any further than its marks take it.
fn Register.is_waiting(self, id: ContainerId, now: Moment) -> Bool {
  require @containers.has(id)
  spec route = @containers[id].route
  claim result == (sailed_legs(route, @start_of(id), @voyages, now) == route.marks.aboard)

  rebooking.Options(@journey(id), @voyages, now).sailed == @containers[id].route.marks.aboard
}

fn Register.board(edit self, id: ContainerId, ship: VoyageId, now: Moment) {
  claim if fails { identical(self, old self) }
  claim identical(self, Register { ..old self, containers: @containers })
  claim every other, before in old @containers { other == id or @containers.get(other) == before }
  claim keeps_departed_legs(old self, self, now)
  claim keeps_marks(old self, self)

  // It gets that one mark. The ship wasn't on its route, so it can't have left without it.
  claim if succeeds {
    (before, after) = (old @containers[id], @containers[id])
    identical(after.details, before.details)
      and not before.route.legs.has(ship)
      and after.route.marks.aboard == before.route.marks.aboard + [ship]
      and after.route.marks.left_behind == before.route.marks.left_behind
      and after.route.booked()
        == after.route.marks.aboard
          + rebooking.bookings_from(before.route, @voyages[ship].to, @voyages)
  }

  // It's never taken off a ship that it's presumed to have sailed on.
  claim if succeeds {
    route = old @containers[id].route
    every leg in sailed_legs(route, old @start_of(id), @voyages, now) {
      route.marks.aboard.has(leg)
    }
  }

  container = @containers.get(id) else fail Refusal.gone
  voyage = @voyages.get(ship) else fail Refusal.gone
  number = container.details.number
  if not voyage.is_confirmed { fail Refusal.not_confirmed }
  if container.route.legs.has(ship) { fail Refusal.on_route(number) }
  if not @is_waiting(id, now) { fail Refusal.not_waiting(number) }
  if not @had_reached(id, voyage) { fail Refusal.not_reached(number) }
  onward = rebooking.bookings_from(container.route, voyage.to, @voyages)
  route = rebooking.diverted(container.route, ship, onward, @voyages, now)
  proof rebooking.filtered_legs_differ(container.route.legs, container.route.missed)
  proof diversion_is_joined(container, route, ship, onward, @voyages)
  proof mark_is_true(self, id, ship, :aboard, route.marks)
  proof departed_legs_stay(container.route, route, @voyages, now)
  @set_route(id, route)
}

// Whether the container was at the ship's port when it left, going by its marks alone.
fn Register.had_reached(self, id: ContainerId, voyage: Voyage) -> Bool {
  require @containers.has(id)
  claim result == @was_there_for(id, voyage)

  container = @containers[id]
  cargo = if container.route.marks.aboard.last() is some(leg) {
    @voyages[leg].arrival()
  } else {
    @start_of(id)
  }

  voyage.is_reached_by(cargo) and cargo.port != container.details.destination
}

// It hadn't got to its destination, and its last marked ship was in, or else its cargo was ready.
spec fn Register.was_there_for(self, id: ContainerId, voyage: Voyage) -> Bool {
  container = @containers.get(id) else return false
  if voyage.is_canceled or voyage.from == container.details.destination { return false }
  if container.route.marks.aboard.last() is some(leg) {
    @voyages.get(leg) is some(last) and last.to == voyage.from and last.arrives <= voyage.departs
  } else {
    voyage.from == container.details.origin and every _, package in @packages {
      if package.container == id { @shipments[package.shipment].ready <= voyage.departs }
    }
  }
}

// These marks would be true of the container.
spec fn Register.can_have(self, id: ContainerId, marks: Marks) -> Bool {
  @containers.get(id) is some(container)
    and marks.are_on_confirmed_ships(@voyages)
    and marks.are_in_turn(@voyages)
    and marks.stop_at(container.details.destination, @voyages)
    and every _, package in @packages {
      if package.container == id and marks.aboard.first() is some(leg) {
        @shipments[package.shipment].ready <= @voyages[leg].departs
      }
    }
}

// A ship can't have got in after the next one that its containers are marked aboard had left.
fn Register.check_arrival(self, ship: VoyageId, arrives: Moment) {
  claim succeeds
    == every _, it in @containers { is_in_time(it.route.marks, ship, arrives, @voyages) }

  for _, container in @containers {
    if not is_in_time(container.route.marks, ship, arrives, @voyages) {
      fail Refusal.belies_mark(container.details.number)
    }
  }
}

fn is_in_time(marks: Marks, ship: VoyageId, arrives: Moment, timetable: Timetable) -> Bool {
  every i in 1..marks.aboard.size {
    marks.aboard[i - 1] != ship
      or (timetable.get(marks.aboard[i]) is some(next) and arrives <= next.departs)
  }
}

// Nor can cargo have been ready after its first ship had.
fn Register.check_ready(self, shipment: ShipmentId, ready: Moment) {
  for _, package in @packages {
    if package.shipment != shipment { continue }
    container = @containers[package.container else continue]
    if container.route.marks.aboard.first() is some(leg) and @voyages[leg].departs < ready {
      fail Refusal.belies_mark(container.details.number)
    }
  }
}
