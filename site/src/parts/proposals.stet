// Why a connection is broken, and the sailings that a container could take instead.
import time
import ../desk
import ../edits
import ../rules/cargo { ContainerId }
import ../rules/forecasts
import ../rules/register { Register }
import ../rules/search { Itinerary }
import ../rules/words
import ./labels

const shown_at_first = 3

// `register` may be a preview of a change that hasn't been saved.
pub fn explain_break(register: Register, id: ContainerId) -> Text? {
  journey = register.journey(id)
  leg = journey.broken_leg() else {
    if forecasts.progress(register, id, desk.now) != :broken { return none }
    return "It has no booking onward from {register.port_name(journey.end.port)}."
  }

  if leg.voyage.is_canceled { return "{leg.voyage.vessel} is canceled." }
  port = register.port_name(leg.cargo.port)
  if leg.mark == :left_behind { return "{leg.voyage.vessel} left {port} without it." }
  what = if leg.cargo == journey.start {
    "Its cargo is ready in {port}"
  } else {
    "It reaches {port}"
  }

  gap = words.span(leg.cargo.time - leg.voyage.cutoff())
  "{what} on {words.moment(leg.cargo.time)}, which is {gap} after the cutoff for {leg.voyage.vessel}."
}

pub view CancelBooking(id: ContainerId) {
  if not desk.register.is_stuck_at_origin(id, desk.now) { return }

  number = desk.register.containers[id].details.number

  <p class="muted">
    "To change its cargo first, "
    <button
      class="link"
      aria-label="Cancel the booking of {number}"
      on.click={edits.attempt([:unbook(id)], "{number} is no longer booked.")}
    >
      "cancel the booking"
    </button>
    "."
  </p>
}

pub view Proposals(id: ContainerId) {
  var shows_all = false
  live found = forecasts.proposals(desk.register, id, desk.now)

  if @found.is_empty() {
    <p class="muted">
      "No sailings in the register get it there. "
      <a href="/sailings">"Add a sailing"</a>
      ", and it will be proposed here."
    </p>
    return
  }

  <ul class="list proposals">
    for index, itinerary in @found if @shows_all or index < shown_at_first key itinerary.legs[0] {
      <Proposal id={id} itinerary={itinerary} is_best={index == 0}/>
    }
  </ul>
  if @found.size > shown_at_first and not @shows_all {
    <button class="link" on.click={@shows_all = true}>"Show all {@found.size}"</button>
  }
}

view Proposal(id: ContainerId, itinerary: Itinerary, is_best: Bool) {
  container = desk.register.containers[id]
  first = desk.register.voyages[itinerary.legs[0]]
  leaves = words.day(time.date(first.departs))
  arrives = words.day(time.date(itinerary.arrives))
  vessels = labels.vessels(itinerary.legs)
  shipments = forecasts.shipments_in(desk.register, id)
  lost = shipments.count(it => desk.register.shipments[it].is_late_at(itinerary.arrives))
  verb = if container.route.legs.is_empty() { "Book" } else { "Rebook" }

  <li>
    <div>
      <strong>{vessels}</strong>
      <small>"Leaves {desk.register.port_name(first.from)} {leaves} · arrives {arrives}"</small>
    </div>
    if lost > 0 {
      <span class="badge danger">
        "Misses {lost} of {shipments.size.with_noun("promise", "promises")}"
      </span>
    } else if not shipments.is_empty() {
      <span class="badge success">"In time for everyone"</span>
    }
    <button
      class.primary={is_best and desk.register.arrival_of(id) is none}
      aria-label="{verb} {container.details.number} on {vessels}"
      on.click={edits.attempt(
        [:rebook(id, itinerary.legs)],
        "{container.details.number} is booked on {vessels}.",
      )}
    >
      {verb}
    </button>
  </li>
}
