part of register

pub fn Register.port_name(self, code: PortCode) -> Text {
  if @ports.get(code) is some(port) { port.name } else { code }
}

pub fn Register.new_voyage_id(self) -> VoyageId {
  claim not @voyages.has(result)

  VoyageId((@voyages.map((id, _) => Int(id)).max() else 0) + 1)
}

// This counts the routes that have missed the voyage too, since it stays on them.
pub fn Register.is_on_a_route(self, voyage: VoyageId) -> Bool {
  @containers.any((_, container) => container.route.legs.has(voyage))
}

// This leaves out those that missed the voyage, and have been rebooked since.
pub fn Register.containers_on(self, voyage: VoyageId) -> List<ContainerId> {
  @containers
    .filter((_, it) => it.route.legs.has(voyage) and not it.route.missed.has(voyage))
    .keys()
}

// Whether a voyage on any route has closed or departed between these two times.
pub fn Register.has_moved_on(self, since: Moment, now: Moment) -> Bool {
  @voyages.any(
    (id, it) => @is_on_a_route(id)
      and (it.is_closed(since) != it.is_closed(now)
        or it.has_departed(since) != it.has_departed(now))
  )
}

// The voyages that have yet to leave a port, and have their own cutoff or the port's earlier hours.
pub fn Register.voyages_keeping_hours(self, code: PortCode, now: Moment) -> List<Voyage> {
  port = @ports.get(code) else return []
  @voyages.values()
    .filter(it => it.from == code and (it.has_own_cutoff or it.cutoff_hours != port.cutoff_hours))
    .filter(it => it.stage(now) is :open | :closed)
    .sorted_by(it => it.departs)
}

fn Register.save_port(edit self, code: PortCode, port: Port, now: Moment) {
  claim identical(self, Register { ..old self, ports: @ports, voyages: @voyages })
  claim keeps_departed_legs(old self, self, now)
  claim keeps_cutoff_hours(old self, self, now)
  claim opens_and_closes_nothing(old self, self, now)
  claim keeps_own_cutoffs(old self, self)

  // A voyage with its own cutoff is left just as it was.
  claim every id, was in old @voyages {
    if was.has_own_cutoff { @voyages.get(id) == was }
  }

  // New hours do reach each voyage that follows the port, if its cutoff is still to come under
  // both.
  claim every id, was in old @voyages {
    if was.from == code
        and not was.is_confirmed
        and not was.has_own_cutoff
        and (old @ports)[code].cutoff_hours != port.cutoff_hours
        and now < was.departs - was.cutoff_hours * 1h
        and now < was.departs - port.cutoff_hours * 1h {
      @voyages[id].cutoff_hours == port.cutoff_hours
    }
  }

  has_new_hours = @ports.get(code)?.cutoff_hours != port.cutoff_hours
  @ports[code] = port
  if has_new_hours {
    @voyages = with_cutoff(@voyages, code, port.cutoff_hours, now)
  }

  proof routes_are_kept(old self, @voyages)
}

fn with_cutoff(
  timetable: Timetable,
  code: PortCode,
  cutoff_hours: CutoffHours,
  now: Moment,
) -> Timetable {
  claim every id, _ in result { timetable.has(id) }
  claim every id, voyage in timetable {
    result.get(id) == if voyage.from == code { voyage.following(cutoff_hours, now) } else { voyage }
  }

  var changed = copy timetable
  for id, voyage in timetable {
    invariant every other, it in timetable {
      changed.get(other)
        == if it.from == code and not _rest.has(other) {
          it.following(cutoff_hours, now)
        } else {
          it
        }
    }

    if voyage.from == code { changed[id] = voyage.following(cutoff_hours, now) }
  }

  changed
}

fn Register.remove_port(edit self, code: PortCode) {
  is_used = @voyages.any((_, it) => it.from == code or it.to == code)
    or @containers.any((_, it) => it.details.origin == code or it.details.destination == code)
    or @shipments.any((_, it) => it.origin == code or it.destination == code)
  if is_used { fail Refusal.port_in_use }
  @ports.swap_remove(code)
}

fn Register.save_voyage(edit self, id: VoyageId, voyage: Voyage, now: Moment) {
  claim if fails { identical(self, old self) }
  claim identical(self, Register { ..old self, voyages: @voyages })
  claim keeps_departed_legs(old self, self, now)

  // A voyage that's new to a port takes that port's hours, and has none of its own.
  claim if succeeds and (old @voyages).get(id)?.from != voyage.from {
    @voyages[id].cutoff_hours == @ports[voyage.from].cutoff_hours
      and not @voyages[id].has_own_cutoff
  }

  port = @ports.get(voyage.from) else fail Refusal.gone
  if not @ports.has(voyage.to) { fail Refusal.gone }
  var saved = Voyage {
    ..voyage,
    cutoff_hours: port.cutoff_hours,
    is_confirmed: false,
    has_own_cutoff: false,
  }

  if @voyages.get(id) is some(before) {
    saved.is_confirmed = before.is_confirmed
    if before.from == voyage.from {
      saved.cutoff_hours = before.cutoff_hours
      saved.has_own_cutoff = before.has_own_cutoff
    }

    check_departure(before, saved, now)
    if @is_on_a_route(id) { check_voyage_on_route(before, saved, now) }
    @check_arrival(id, saved.arrives)
  }

  @voyages[id] = saved
  proof routes_are_kept(old self, @voyages)
}

// Only a recall brings a ship back to port, since that's a way to rebook a leg that had departed.
fn check_departure(before: Voyage, after: Voyage, now: Moment) {
  is_same = (after.from, after.to, after.departs) == (before.from, before.to, before.departs)
  if before.is_confirmed and (after.is_canceled or not is_same) { fail Refusal.voyage_is_confirmed }
  if before.has_departed(now) and not after.has_departed(now) { fail Refusal.voyage_has_departed }
}

fn check_voyage_on_route(before: Voyage, after: Voyage, now: Moment) {
  if after.from != before.from or after.to != before.to { fail Refusal.voyage_in_use }
  if before.has_departed(now) {
    if after.departs < before.departs { fail Refusal.voyage_has_departed }
  } else if after.has_departed(now) {
    fail Refusal.voyage_has_not_departed
  }
}

fn Register.set_cutoff(edit self, id: VoyageId, own_hours: CutoffHours?, now: Moment) {
  claim if fails { identical(self, old self) }
  claim identical(self, Register { ..old self, voyages: @voyages })
  claim keeps_other_voyages(old self, self, id)
  claim keeps_departed_legs(old self, self, now)

  // It gets the hours that were asked for, and keeps everything else.
  claim if succeeds {
    was = old @voyages[id]
    @voyages.get(id) == match own_hours {
      some(hours) => Voyage { ..was, cutoff_hours: hours, has_own_cutoff: true }
      none => Voyage { ..was, cutoff_hours: @ports[was.from].cutoff_hours, has_own_cutoff: false }
    }
  }

  // It's never refused for a ship that has yet to leave, even one that has closed.
  claim if (old @voyages).get(id) is some(was) and not was.is_confirmed and now < was.departs {
    succeeds
  }

  before = @voyages.get(id) else fail Refusal.gone
  cutoff_hours = own_hours else @ports[before.from].cutoff_hours

  // Other hours would change which containers a departed ship is taken to have sailed with.
  is_fixed = before.is_confirmed or (before.has_departed(now) and @is_on_a_route(id))
  if is_fixed and cutoff_hours != before.cutoff_hours { fail Refusal.cutoff_is_fixed }
  @voyages[id] = Voyage { ..before, cutoff_hours, has_own_cutoff: own_hours is not none }
  proof routes_are_kept(old self, @voyages)
}

fn Register.remove_voyage(edit self, id: VoyageId) {
  claim if fails { identical(self, old self) }
  claim identical(self, Register { ..old self, voyages: @voyages })
  claim every now: Moment { keeps_departed_legs(old self, self, now) }

  if @is_on_a_route(id) { fail Refusal.voyage_in_use }
  @voyages.swap_remove(id)
  proof routes_are_kept(old self, @voyages)
}
