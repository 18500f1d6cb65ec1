// The small things that name a record or its state, in the same way on every screen.
import time
import ../desk
import ../rules/cargo { Cargo, ContainerId, ShipmentId }
import ../rules/forecasts { Forecast, Outlook, Progress }
import ../rules/voyages { PortCode, Stage, Voyage, VoyageId }
import ../rules/words

pub fn lane(ports: (PortCode, PortCode)) -> Text {
  "{desk.register.port_name(ports.0)} → {desk.register.port_name(ports.1)}"
}

pub fn crossing(voyage: Voyage) -> Text {
  times = "{words.moment(voyage.departs)} to {words.moment(voyage.arrives)}"
  "{lane((voyage.from, voyage.to))} · {times}"
}

pub fn vessels(legs: [VoyageId]) -> Text {
  legs.map(leg => desk.register.voyages[leg].vessel).join(", then ")
}

pub fn expected(forecast: Forecast) -> Text {
  date = forecast.date() else return "No date"
  if forecast.is_firm { words.day(date) } else { "{words.day(date)} at best" }
}

table outlook_tone(outlook: Outlook) -> Literal {
  :late    => "danger"
  :at_risk => "warning"
  :waiting => "primary"
  :on_time => "success"
  :arrived => ""
}

pub view OutlookBadge(outlook: Outlook) {
  <span class="badge {outlook_tone(outlook)}">{outlook.label}</span>
}

table progress_tone(progress: Progress) -> Literal {
  :broken             => "danger"
  :unbooked           => "warning"
  :loading            => "success"
  :at_sea or :in_port => "primary"
  :closed or :arrived => ""
}

pub view ProgressBadge(progress: Progress) {
  <span class="badge {progress_tone(progress)}">{progress.label}</span>
}

pub view CargoBadge(cargo: Cargo) {
  <span class="badge cargo-{cargo.name}">{cargo.label}</span>
}

pub view ContainerLink(id: ContainerId) {
  <a href="/containers/{Int(id)}">{desk.register.containers[id].details.number}</a>
}

// A container's cutoff, while that's still ahead, and its arrival.
pub fn timing(id: ContainerId) -> Text {
  arrival = desk.register.arrival_of(id) else return "No arrival date"
  date = words.day(time.date(arrival))
  if desk.register.cutoff_of(id) is some(cutoff) and not desk.register.is_closed(id, desk.now) {
    return "Closes in {words.span(cutoff - desk.now)} · arrives {date}"
  }

  if arrival <= desk.now { "Arrived {date}" } else { "Arrives {date}" }
}

pub view ShipmentLink(id: ShipmentId) {
  <a href="/shipments/{Int(id)}">"{desk.register.shipments[id].customer} {id.reference()}"</a>
}

table stage_tone(stage: Stage) -> Literal {
  :open               => "success"
  :at_sea             => "primary"
  :canceled           => "danger"
  :closed or :arrived => ""
}

pub view StageBadge(stage: Stage) {
  <span class="badge {stage_tone(stage)}">{stage.label}</span>
}

// This goes after the stage of a ship that's only presumed to have left.
pub view Unconfirmed() {
  " " <span class="badge warning">"Unconfirmed"</span>
}

// This goes after a cutoff that was set for one sailing.
pub view OwnCutoff() {
  " " <span class="badge primary">"Own cutoff"</span>
}
