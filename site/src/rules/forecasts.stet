// How each container is getting on, and what that means for the promises made to customers.
import time
import ./cargo { ContainerId, Shipment, ShipmentId }
import ./rebooking { Options }
import ./register { Register }
import ./search { Itinerary }
import ./voyages { Position }

// The screens list containers in the order of these rows, so those that need attention come first.
pub table Progress | label: Str {
  broken           | "Needs rebooking"
  unbooked         | "Not booked"
  loading          | "Loading"
  closed           | "Closed"
  at_sea           | "At sea"
  in_port          | "Changing ships"
  arrived          | "Arrived"
}

// The screens list shipments in the order of these rows, so the worst comes first.
pub table Outlook | label: Str {
  late            | "Promise lost"
  at_risk         | "At risk"
  waiting         | "To place"
  on_time         | "On time"
  arrived         | "Arrived"
}

// `arrival` is when the last package gets there. Unless it `is_firm`, that's only the earliest that
// any sailings could manage, since some package still has to be loaded, booked or rebooked.
pub data Forecast { outlook: Outlook, arrival: Moment?, is_firm: Bool }

pub fn Forecast.date(self) -> time.Date? { time.date(try @arrival) }

pub fn progress(register: Register, id: ContainerId, now: Moment) -> Progress {
  journey = register.journey(id)
  if journey.broken_leg() is not none { return :broken }

  // It may have sailed on a ship from whose next port it has no booking.
  arrival = register.arrival_of(id) else {
    return if journey.carried_legs().is_empty() { :unbooked } else { :broken }
  }

  if arrival <= now { return :arrived }
  if journey.carried_legs().last_where(leg => leg.voyage.has_departed(now)) is some(leg) {
    return if now < leg.voyage.arrives { :at_sea } else { :in_port }
  }

  if register.is_closed(id, now) { :closed } else { :loading }
}

pub fn proposals(register: Register, id: ContainerId, now: Moment) -> List<Itinerary> {
  Options(register.journey(id), register.voyages, now)
    .proposals(register.containers[id].details.destination)
}

// Either a connection is broken, or the container is late for someone and could arrive on an
// earlier day.
pub fn should_rebook(register: Register, id: ContainerId, now: Moment) -> Bool {
  arrival = register.arrival_of(id) else return progress(register, id, now) == :broken
  shipments_in(register, id).any(it => register.shipments[it].is_late_at(arrival))
    and proposals(register, id, now).any(it => time.date(it.arrives) < time.date(arrival))
}

pub fn next_to_close(register: Register, now: Moment) -> (ContainerId, Moment)? {
  register.containers.keys()
    .filter(id => not register.is_closed(id, now))
    .filter_map(id => register.cutoff_of(id).map(cutoff => (id, cutoff)))
    .min_by(it => it.1)
}

pub fn shipments_in(register: Register, id: ContainerId) -> List<ShipmentId> {
  Set.of(register.packages_in(id).map(package => register.packages[package].shipment)).into_list()
}

// The containers that a shipment is in, with none for its packages that aren't in any.
pub fn places_of(register: Register, id: ShipmentId) -> List<ContainerId?> {
  claim every _, package in register.packages {
    if package.shipment == id { result.has(package.container) }
  }

  claim every place in result {
    any _, package in register.packages { package.shipment == id and package.container == place }
  }

  Set.of(register.packages_of(id).map(package => register.packages[package].container)).into_list()
}

// The prospects of the packages that a shipment has in one place. With no `arrival`, they're
// stranded, unless they may only be waiting for their sailings to be entered.
data Part {
  arrival: Moment?,
  is_firm: Bool = false,
  is_broken: Bool = false,
  awaits_sailings: Bool = false,
}

// A shipment's sailings are taken to have been entered once one leaves its origin, and one reaches
// its destination after the promised day. Those that are canceled or gone count too, or else losing
// the last of them would give a lost promise back.
fn are_sailings_entered(register: Register, shipment: Shipment) -> Bool {
  register.voyages.any((_, it) => it.from == shipment.origin)
    and register.voyages.any(
      (_, it) => it.to == shipment.destination and shipment.is_late_at(it.arrives)
    )
}

fn part_in(register: Register, shipment: Shipment, place: ContainerId?, now: Moment) -> Part {
  // Some sailings really would get unassigned cargo there by its date, once it's ready.
  claim if place is none and result.arrival is some(at) {
    start = Position {
      port: shipment.origin,
      time: if shipment.ready > now { shipment.ready } else { now },
    }

    any way: Itinerary {
      way.works(start, shipment.destination, register.voyages) and way.arrives == at
    }
  }

  claim if place is some(id)
      and register.containers.has(id)
      and register.arrival_of(id) is some(at) {
    result.arrival == at and result.is_firm
  } else {
    not result.is_firm
  }

  id = place else {
    start = Position { port: shipment.origin, time: max(shipment.ready, now) }
    return Part {
      arrival: search.itineraries(register.voyages, start, shipment.destination).first()?.arrives,
      awaits_sailings: not are_sailings_entered(register, shipment),
    }
  }

  if register.arrival_of(id) is some(arrival) { return Part { arrival, is_firm: true } }
  is_broken = progress(register, id, now) == :broken
  Part {
    arrival: proposals(register, id, now).first()?.arrives,
    is_broken,
    awaits_sailings: not is_broken and not are_sailings_entered(register, shipment),
  }
}

pub fn forecast(register: Register, id: ShipmentId, now: Moment) -> Forecast {
  require register.shipments.has(id)
  spec promised = register.shipments[id].promised

  // A promise is lost if any package is booked to arrive after its day, and kept if all are booked
  // to arrive by then.
  claim every _, package in register.packages {
    if package.shipment == id
        and booked_date(register, package.container) is some(date)
        and date > promised {
      result.outlook == :late
    }
  }

  claim if result.outlook == :late {
    any _, package in register.packages {
      package.shipment == id
        and not (booked_date(register, package.container) is some(date) and date <= promised)
    }
  }

  // Nobody is given a date that one of their packages is booked to arrive after, or a firm one
  // while any isn't booked.
  claim every _, package in register.packages {
    if package.shipment == id {
      if booked_arrival(register, package.container) is some(booked) {
        if result.arrival is some(given) { booked <= given }
      } else {
        not result.is_firm
      }
    }
  }

  claim if result.is_firm {
    result.arrival is not none and is_wholly_booked(register, id)
  }

  shipment = register.shipments[id]
  combine(
    places_of(register, id).map(place => part_in(register, shipment, place, now)),
    shipment,
    now,
  )
}

// It has packages, and each is in a container whose booked sailings take it all the way.
pub spec fn is_wholly_booked(register: Register, id: ShipmentId) -> Bool {
  (any _, package in register.packages { package.shipment == id })
    and every _, package in register.packages {
      if package.shipment == id { booked_arrival(register, package.container) is not none }
    }
}

spec fn booked_arrival(register: Register, place: ContainerId?) -> Moment? {
  id = try place
  if register.containers.has(id) { register.arrival_of(id) } else { none }
}

spec fn booked_date(register: Register, place: ContainerId?) -> time.Date? {
  time.date(try booked_arrival(register, place))
}

fn combine(parts: [Part], shipment: Shipment, now: Moment) -> Forecast {
  // Nobody is called on time while any part of their shipment is late or uncertain.
  claim if result.outlook is :on_time | :arrived {
    every part in parts {
      part.is_firm and if part.arrival is some(at) { time.date(at) <= shipment.promised }
    }
  }

  claim (result.outlook == :late) == any part in parts { part.breaks_promise(shipment, now) }

  is_firm = not parts.is_empty() and parts.all(part => part.is_firm)
  arrival = if parts.any(part => part.arrival is none) {
    none
  } else {
    parts.filter_map(part => part.arrival).max()
  }

  outlook: Outlook = if parts.any(part => part.breaks_promise(shipment, now)) {
    :late
  } else if parts.any(part => part.is_broken) {
    :at_risk
  } else if not is_firm {
    :waiting
  } else if arrival is some(at) and at <= now {
    :arrived
  } else {
    :on_time
  }

  Forecast { outlook, arrival, is_firm }
}

// Cargo that's stranded has lost its date. Cargo that awaits its sailings has until the day itself.
fn Part.breaks_promise(self, shipment: Shipment, now: Moment) -> Bool {
  if @arrival is some(at) {
    shipment.is_late_at(at)
  } else {
    not @awaits_sailings or shipment.is_late_at(now)
  }
}
