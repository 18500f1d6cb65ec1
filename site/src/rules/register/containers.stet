part of register

pub fn Register.new_container_id(self) -> ContainerId {
  claim not @containers.has(result)

  ContainerId((@containers.map((id, _) => Int(id)).max() else 0) + 1)
}

pub fn Register.journey(self, id: ContainerId) -> Journey {
  require @containers.has(id)

  @containers[id].route.follow(@start_of(id), @voyages)
}

// This is the least that a Moment can be, about 18,000 years ago, so it makes every cutoff.
const start_of_time = Moment.from_seconds(-576_460_752_304)

// A container is ready when the last of its cargo is, and an empty one always has been.
fn Register.start_of(self, id: ContainerId) -> Position {
  claim @containers.has(id) and result.port == @containers[id].details.origin
  claim every _, package in @packages {
    if package.container == id { @shipments[package.shipment].ready <= result.time }
  }

  claim result.time == start_of_time or any _, package in @packages {
    package.container == id and @shipments[package.shipment].ready == result.time
  }

  ready = @packages_in(id).map(package => @shipment_of(package).ready).max()
  Position { port: @containers[id].details.origin, time: ready else start_of_time }
}

// When a container gets to its destination, if the sailings that it's booked on take it there.
pub fn Register.arrival_of(self, id: ContainerId) -> Moment? {
  require @containers.has(id)
  spec container = @containers[id]
  spec start = @start_of(id)
  spec end = reached(
    journeys.boarded(container.route.booked(), start, @voyages, container.route.marks),
    start,
    @voyages,
  )
  claim result == if end.port == container.details.destination { some(end.time) } else { none }

  @journey(id).arrival_at(@containers[id].details.destination)
}

fn Register.is_closed_and_yet_to_arrive(self, id: ContainerId, now: Moment) -> Bool {
  has_arrived = @arrival_of(id) is some(arrival) and arrival <= now
  @is_closed(id, now) and not has_arrived
}

fn Register.save_container(edit self, id: ContainerId, details: ContainerDetails) {
  claim if fails { identical(self, old self) }
  claim keeps_routes(old self, self)

  if not @ports.has(details.origin) or not @ports.has(details.destination) { fail Refusal.gone }
  if @containers.any((other, it) => other != id and it.details.has_number(details.number)) {
    fail Refusal.number_taken
  }

  var route = Route {}
  if @containers.get(id) is some(before) {
    route = copy before.route
    is_in_use = not route.legs.is_empty() or not @packages_in(id).is_empty()
    if is_in_use and before.details.lane() != details.lane() { fail Refusal.container_in_use }
  }

  if stowage.hazards(@packages, id, details, @clashes).first() is some(hazard) {
    fail Refusal.unsafe_load(hazard)
  }

  @containers[id] = Container { details, route }
}

fn Register.remove_container(edit self, id: ContainerId, now: Moment) {
  claim if fails { identical(self, old self) }
  claim keeps_routes(old self, self)
  claim keeps_sealed_cargo(old self, self, now)
  claim every other, package in old @packages {
    package.container == id or @packages.get(other) == package
  }

  @unload(@packages_in(id), now)
  @containers.swap_remove(id)
}

// Every edit to one container's route ends here.
fn Register.set_route(edit self, id: ContainerId, take route: Route) {
  proved require @containers.has(id)
  proved require route.is_in(@voyages) and has_no_repeats(route.legs)
  proved require every leg in route.missed { route.legs.has(leg) }
  proved require route.is_joined(
    @containers[id].details.origin,
    @containers[id].details.destination,
    @voyages,
  )
  proved require route.bears_out_marks()
  proved require @can_have(id, route.marks)
  claim identical(self, Register { ..old self, containers: @containers })
  claim @containers.has(id) and identical(@containers[id], Container {
    details: old @containers[id].details,
    route: old route,
  })

  claim every other, before in old @containers { other == id or @containers.get(other) == before }
  claim every now: Moment {
    if has_departed_legs_of(old route, old @containers[id].route, @voyages, now) {
      keeps_departed_legs(old self, self, now)
    }
  }

  @containers[id].route = route
}

// Booking a container for the first time is the same as rebooking it.
fn Register.rebook(edit self, id: ContainerId, onward: [VoyageId], now: Moment) {
  claim if fails { identical(self, old self) }
  claim keeps_departed_legs(old self, self, now)
  claim keeps_marks(old self, self)

  // Nothing changes but this container's route, so every voyage is as it was.
  claim identical(self, Register { ..old self, containers: @containers })
  claim every other, before in old @containers { other == id or @containers.get(other) == before }
  claim if succeeds {
    departed_legs(@containers[id].route, @voyages, now)
      == old departed_legs(@containers[id].route, @voyages, now)
  }

  claim if succeeds {
    (before, after, start) = (old @containers[id], @containers[id], old @start_of(id))

    // It's aboard the same ones as before, so none becomes "Left without it", or stops being that.
    identical(after.details, before.details)
      and identical(after.route.marks, before.route.marks)
      and sailed_legs(after.route, start, @voyages, now)
        == sailed_legs(before.route, start, @voyages, now)
  }

  claim if succeeds {
    rebooking.are_in_time(onward, old @containers[id].route, @voyages, now)
  }

  // And it now makes every connection to its destination.
  claim if succeeds {
    (booked, start) = (@containers[id].route.booked(), old @start_of(id))
    is_workable(booked, start, @voyages, @containers[id].route.marks)
      and reached(booked, start, @voyages).port == @containers[id].details.destination
  }

  container = @containers.get(id) else fail Refusal.gone
  route = rebooking.rebooked(
    container.route,
    @start_of(id),
    onward,
    container.details.destination,
    @voyages,
    now,
  ) else fail Refusal.unworkable_route
  proof marked_legs_are_sailed(self, id, @start_of(id), now)
  proof workable_is_chain(
    route.booked(),
    @start_of(id),
    container.details.destination,
    @voyages,
    route.marks,
  )
  proof departed_legs_stay(container.route, route, @voyages, now)
  @set_route(id, route)
}

// Its first sailing has closed without it, whether or not it has been marked as left behind.
pub fn Register.is_stuck_at_origin(self, id: ContainerId, now: Moment) -> Bool {
  @is_closed(id, now) and @journey(id).carried_legs().is_empty()
}

// This opens a container that's stuck at its origin, even if there's nothing to rebook it on.
fn Register.unbook(edit self, id: ContainerId, now: Moment) {
  claim if fails { identical(self, old self) }
  claim keeps_departed_legs(old self, self, now)
  claim keeps_marks(old self, self)
  claim identical(self, Register { ..old self, containers: @containers })
  claim every other, before in old @containers { other == id or @containers.get(other) == before }

  // It's never taken off a ship that it has sailed on.
  claim if succeeds {
    (before, after) = (old @containers[id], @containers[id])
    sailed_legs(before.route, old @start_of(id), @voyages, now).is_empty()
      and identical(after.details, before.details)
      and identical(after.route.marks, before.route.marks)
      and after.route.legs == departed_legs(before.route, @voyages, now)
      and after.route.booked().is_empty()
  }

  container = @containers.get(id) else fail Refusal.gone
  if not @is_stuck_at_origin(id, now) { fail Refusal.not_stuck_at_origin }
  proof marked_legs_are_sailed(self, id, @start_of(id), now)
  route = rebooking.unbooked(container.route, @voyages, now)
  proof departed_legs_stay(container.route, route, @voyages, now)
  @set_route(id, route)
}
