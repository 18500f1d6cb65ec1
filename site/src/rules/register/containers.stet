part of register

pub fn Register.new_container_id(self) -> ContainerId {
  ContainerId((@containers.map((id, _) => Int(id)).max() else 0) + 1)
}

pub fn Register.journey(self, id: ContainerId) -> Journey {
  require @containers.has(id)

  @containers[id].route.follow(@start_of(id), @voyages)
}

fn Register.start_of(self, id: ContainerId) -> Position {
  Position { port: @containers[id].details.origin, time: Moment.epoch() }
}

fn Register.save_container(edit self, id: ContainerId, details: ContainerDetails) {
  if not @ports.has(details.origin) or not @ports.has(details.destination) { fail Refusal.gone }
  if @containers.any((other, it) => other != id and it.details.has_number(details.number)) {
    fail Refusal.number_taken
  }

  var route = Route {}
  if @containers.get(id) is some(before) {
    route = before.route
    is_in_use = not route.legs.is_empty()
    if is_in_use and before.details.lane() != details.lane() { fail Refusal.container_in_use }
  }

  @containers[id] = Container { details, route }
}

fn Register.remove_container(edit self, id: ContainerId) { @containers.swap_remove(id) }

// Booking a container for the first time is the same as rebooking it.
fn Register.rebook(edit self, id: ContainerId, onward: [VoyageId], now: Moment) {
  // Nothing changes but this container's route, so every voyage is as it was.
  claim identical(self, Register { ..old self, containers: @containers })
  claim every other, before in old @containers { other == id or @containers.get(other) == before }
  claim if succeeds {
    departed_legs(@containers[id].route, @voyages, now)
      == old departed_legs(@containers[id].route, @voyages, now)
  }

  container = @containers.get(id) else fail Refusal.gone
  route = rebooking.rebooked(
    container.route,
    @start_of(id),
    onward,
    container.details.destination,
    @voyages,
    now,
  ) else fail Refusal.unworkable_route
  @containers[id] = Container { ..container, route }
}
