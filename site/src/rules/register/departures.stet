part of register

fn Register.recall(edit self, id: VoyageId, voyage: Voyage, now: Moment) {
  claim if fails { identical(self, old self) }
  claim identical(self, Register { ..old self, voyages: @voyages, containers: @containers })
  claim keeps_other_voyages(old self, self, id)
  claim succeeds
    == ((old @voyages).get(id) is some(was)
      and not was.is_confirmed
      and not was.is_canceled
      and was.departs <= now
      and (voyage.is_canceled or now < voyage.departs))

  claim if succeeds {
    was = old @voyages[id]
    @voyages[id] == Voyage {
      ..was,
      departs: voyage.departs,
      arrives: voyage.arrives,
      is_canceled: voyage.is_canceled,
    }
  }

  // Every booking stands, and a route only loses this ship, if it had been booked away from it.
  claim every box, before in old @containers {
    @containers.get(box)
      == if succeeds { Container { ..before, route: before.route.forgetting(id) } } else { before }
  }

  before = @voyages.get(id) else fail Refusal.gone
  if before.is_confirmed { fail Refusal.voyage_is_confirmed }
  if not before.has_departed(now) { fail Refusal.not_presumed }
  recalled = Voyage {
    ..before,
    departs: voyage.departs,
    arrives: voyage.arrives,
    is_canceled: voyage.is_canceled,
  }

  if recalled.has_departed(now) { fail Refusal.departure_has_passed }
  @voyages[id] = recalled
  for _, edit container in @containers { container.route = container.route.forgetting(id) }
}

fn Register.confirm(edit self, id: VoyageId, departs: Moment, now: Moment) {
  claim if fails { identical(self, old self) }
  claim identical(self, Register { ..old self, voyages: @voyages })
  claim keeps_other_voyages(old self, self, id)
  claim succeeds
    == ((old @voyages).get(id) is some(was)
      and not was.is_confirmed
      and not was.is_canceled
      and was.departs <= now
      and departs <= now
      and departs < was.arrives)

  claim if succeeds {
    was = old @voyages[id]
    @voyages[id] == Voyage { ..was, departs, is_confirmed: true }
  }

  before = @voyages.get(id) else fail Refusal.gone
  if before.is_confirmed { fail Refusal.voyage_is_confirmed }
  if not before.has_departed(now) { fail Refusal.not_presumed }
  if departs > now { fail Refusal.departure_to_come }
  if departs >= before.arrives { fail Refusal.departure_after_arrival }
  @voyages[id] = Voyage { ..before, departs, is_confirmed: true }
}

spec fn keeps_other_voyages(before: Register, after: Register, id: VoyageId) -> Bool {
  every other: VoyageId {
    other == id or after.voyages.get(other) == before.voyages.get(other)
  }
}
