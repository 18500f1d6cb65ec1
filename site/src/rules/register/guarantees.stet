// What an edit leaves as it was. The claims of `Register.apply` and its edits are put in these
// terms.
part of register

// Ships.

spec fn keeps_other_voyages(before: Register, after: Register, id: VoyageId) -> Bool {
  every other: VoyageId {
    other == id or after.voyages.get(other) == before.voyages.get(other)
  }
}

// A ship that has left stays gone, even if nothing is booked on it.
spec fn brings_back_no_ship(before: Register, after: Register, now: Moment) -> Bool {
  every id, was in before.voyages {
    if was.has_departed(now) and after.voyages.get(id) is some(voyage) { voyage.has_departed(now) }
  }
}

// A confirmed ship's departure, ports and hours are fixed, for as long as it's in the register.
spec fn keeps_confirmed_departures(before: Register, after: Register) -> Bool {
  every id, was in before.voyages {
    if was.is_confirmed and after.voyages.get(id) is some(voyage) {
      voyage.is_confirmed
        and not voyage.is_canceled
        and voyage.departs == was.departs
        and voyage.cutoff_hours == was.cutoff_hours
        and voyage.from == was.from
        and voyage.to == was.to
    }
  }
}

// Cutoffs.

// While a voyage leaves from the same port, its hours only change along with that port's, and only
// if it's open both before and after.
spec fn keeps_cutoff_hours(before: Register, after: Register, now: Moment) -> Bool {
  every id, was in before.voyages {
    if after.voyages.get(id) is some(voyage)
        and voyage.from == was.from
        and voyage.cutoff_hours != was.cutoff_hours {
      after.ports[was.from].cutoff_hours != before.ports[was.from].cutoff_hours
        and not was.is_closed(now)
        and not voyage.is_closed(now)
    }
  }
}

// Nor does the cutoff of a closed voyage move.
spec fn opens_and_closes_nothing(before: Register, after: Register, now: Moment) -> Bool {
  every id, was in before.voyages {
    after.voyages.get(id) is some(voyage)
      and voyage.is_closed(now) == was.is_closed(now)
      and if was.is_closed(now) { voyage.cutoff() == was.cutoff() }
  }
}

// While a voyage leaves from the same port, it neither gains a cutoff of its own nor loses one, and
// that keeps its hours.
spec fn keeps_own_cutoffs(before: Register, after: Register) -> Bool {
  every id, was in before.voyages {
    if after.voyages.get(id) is some(voyage) and voyage.from == was.from {
      voyage.has_own_cutoff == was.has_own_cutoff
        and if was.has_own_cutoff { voyage.cutoff_hours == was.cutoff_hours }
    }
  }
}

// Routes.

spec fn keeps_routes(before: Register, after: Register) -> Bool {
  every id, container in before.containers {
    if after.containers.has(id) { identical(after.containers[id].route, container.route) }
  }
}

// No departed leg is taken off a route, or has its ship brought back to port. Nor is its departure
// or its cutoff made earlier, which could leave behind cargo that's aboard.
spec fn keeps_departed_legs(before: Register, after: Register, now: Moment) -> Bool {
  every id, container in before.containers {
    every leg in container.route.legs {
      was = before.voyages[leg]
      if (was.is_confirmed or was.departs <= now)
          and not was.is_canceled
          and after.containers.has(id) {
        after.containers[id].route.legs.has(leg)
          and after.voyages.get(leg) is some(voyage)
          and was.departs <= voyage.departs <= max(now, was.departs)
          and voyage.cutoff_hours == was.cutoff_hours
          and not voyage.is_canceled
          and voyage.from == was.from
          and voyage.to == was.to
      }
    }
  }
}

// A container's marks can be added to, and that's all.
spec fn keeps_marks(before: Register, after: Register) -> Bool {
  every id, container in before.containers {
    if after.containers.get(id) is some(it) {
      container.route.marks.aboard.is_prefix_of(it.route.marks.aboard)
        and container.route.marks.left_behind.is_prefix_of(it.route.marks.left_behind)
    }
  }
}

// Cargo.

spec fn Change.moves(self, id: PackageId, package: Package) -> Bool {
  match self {
    :load(chosen, _) | :unload(chosen) => chosen.has(id)
    :remove_container(container) => package.container == container
    else => false
  }
}

// A package in a closed container stays as it is, for as long as it's in the register.
spec fn keeps_sealed_cargo(before: Register, after: Register, now: Moment) -> Bool {
  every id, package in before.packages {
    if before.is_sealed(package, now) and after.packages.has(id) { after.packages[id] == package }
  }
}

// Nor does the time at which it was ready change, since that decides which ship it caught.
spec fn keeps_sealed_cargo_ready(before: Register, after: Register, now: Moment) -> Bool {
  every _, package in before.packages {
    if before.is_sealed(package, now) and after.shipments.has(package.shipment) {
      after.shipments[package.shipment].ready == before.shipments[package.shipment].ready
    }
  }
}

// Notices.

spec fn keeps_promises_named(before: Register, after: Register) -> Bool {
  every i, notice in before.notices {
    every j, was in notice.news {
      after.notices.get(i) is some(kept)
        and kept.news.get(j) is some(news)
        and news.shipment == was.shipment
        and if before.shipments.has(was.shipment) and after.shipments.has(was.shipment) {
          older_notices.promise_named(news, after.shipments[was.shipment])
            == older_notices.promise_named(was, before.shipments[was.shipment])
        }
    }
  }
}
