// Containers' journeys along a calendar, with their cutoffs and their customers' promised dates.
import icons { Icon }
import zone
import ../desk
import ../rules/cargo { ContainerId, Shipment, ShipmentId }
import ../rules/forecasts
import ../rules/journeys { Leg, Mark }
import ../rules/register { Register }
import ../rules/scale { Scale }
import ../rules/voyages { Voyage, VoyageId }
import ../rules/words
import ./labels { ContainerLink, ProgressBadge }

// `register` may be a preview of a change that hasn't been saved.
pub view Timeline(register: Register, containers: [ContainerId]) {
  live scale = Scale(desk.now, containers.flat_map(id => times_of(register, id)))

  <figure class="timeline card">
    <div class="journey" aria-hidden="true">
      <div class="axis">
        for tick in @scale.ticks() {
          <span style.left="{@scale.at(tick)}%">{zone.format("%-d %b", tick)}</span>
        }
      </div>
    </div>
    for id in containers {
      <JourneyRow register={register} id={id} scale={@scale}/>
    }
    <figcaption>
      <span><i class="leg carried"></i>"Booked"</span>
      <span><i class="leg carried presumed"></i>"Presumed aboard"</span>
      <span><i class="leg carried aboard"></i>"Aboard"</span>
      <span><i class="leg broken"></i>"Can't board"</span>
      <span><i class="leg proposed"></i>"Proposed"</span>
      <span><i class="cutoff"></i>"Past cutoff"</span>
      <span><Icon name={icons.flag}/>"Promised date"</span>
      <span><i class="now"></i>"Now"</span>
    </figcaption>
  </figure>
}

fn proposed_legs(register: Register, id: ContainerId) -> List<VoyageId> {
  if register.arrival_of(id) is not none { return [] }
  forecasts.proposals(register, id, desk.now).first()?.legs else []
}

fn deadline(shipment: Shipment) -> Moment { shipment.promised.start_of_day() + 24h }

fn times_of(register: Register, id: ContainerId) -> List<Moment> {
  voyages = (register.containers[id].route.legs + proposed_legs(register, id)).map(
    leg => register.voyages[leg]
  )
  deadlines = forecasts.shipments_in(register, id).map(it => deadline(register.shipments[it]))
  voyages.map(it => it.cutoff()) + voyages.map(it => it.arrives) + deadlines
}

view JourneyRow(register: Register, id: ContainerId, scale: Scale) {
  legs = register.journey(id).legs
  proposed = proposed_legs(register, id)

  <div class="journey" role="group" aria-label={register.containers[id].details.number}>
    <div class="who">
      <strong><ContainerLink id={id}/></strong>
      <small class="muted">{labels.lane(register.containers[id].details.lane())}</small>
      if register.arrival_of(id) is none {
        <ProgressBadge progress={forecasts.progress(register, id, desk.now)}/>
      }
    </div>
    <div class="track" class.two-lanes={legs.any(leg => leg.state != :carried)}>
      for tick in scale.ticks() { <i class="week" style.left="{scale.at(tick)}%"></i> }
      <i class="now" style.left="{scale.at(desk.now)}%"></i>
      for index, leg in legs key index {
        if look_of(leg, proposed) == :carried
            and leg.cargo.time <= leg.voyage.cutoff()
            and leg.cargo.port != register.containers[id].details.origin {
          <i
            class="wait"
            style.left="{scale.at(leg.cargo.time)}%"
            style.width="{scale.between(leg.cargo.time, leg.voyage.cutoff())}%"
          ></i>
        }
        <Sailing
          id={leg.id}
          voyage={register.voyages[leg.id]}
          look={look_of(leg, proposed)}
          mark={leg.mark}
          scale={scale}
        />
      }
      for leg in proposed if not legs.any(it => it.id == leg and it.state == :carried) {
        <Sailing id={leg} voyage={register.voyages[leg]} look={:proposed} scale={scale}/>
      }
      for shipment in forecasts.shipments_in(register, id) {
        <Promise register={register} id={shipment} scale={scale}/>
      }
    </div>
  </div>
}

table Look | label: Str {
  carried  | "Booked on"
  broken   | "Can't board"
  replaced | "To be replaced:"
  missed   | "Missed"
  proposed | "Proposed:"
}

fn look_of(leg: Leg, proposed: [VoyageId]) -> Look {
  is_kept = proposed.is_empty() or proposed.has(leg.id) or leg.voyage.has_departed(desk.now)
  match leg.state {
    :carried => if is_kept { :carried } else { :replaced }
    :broken | :cut_off => :broken
    :missed => :missed
  }
}

view Sailing(id: VoyageId, voyage: Voyage, look: Look, mark: Mark? = none, scale: Scale) {
  label: Text = match mark {
    some(:aboard) => "Aboard {voyage.vessel}"
    some(:left_behind) => "Left without it: {voyage.vessel}"
    none if voyage.is_presumed(desk.now) => "{look.label} {voyage.vessel} (unconfirmed)"
    none => "{look.label} {voyage.vessel}"
  }

  <i
    class="cutoff {look.name}"
    style.left="{scale.at(voyage.cutoff())}%"
    style.width="{scale.between(voyage.cutoff(), voyage.departs)}%"
  ></i>
  <a
    class="leg {look.name}"
    class.aboard={mark == :aboard}
    class.presumed={mark is none and voyage.has_departed(desk.now)}
    href="/sailings/{Int(id)}"
    style.left="{scale.at(voyage.departs)}%"
    style.width="{scale.between(voyage.departs, voyage.arrives)}%"
    aria-label={label}
    data-tip="{label}, {labels.crossing(voyage)}"
  >
    <span>{voyage.vessel}</span>
  </a>
}

view Promise(register: Register, id: ShipmentId, scale: Scale) {
  shipment = register.shipments[id]
  outlook = forecasts.forecast(register, id, desk.now).outlook
  label = "{shipment.customer}, promised {words.day(shipment.promised)}: {outlook.label}"

  <a
    class="promise {outlook.name}"
    href="/shipments/{Int(id)}"
    style.left="{scale.at(deadline(shipment))}%"
    aria-label={label}
    data-tip={label}
  >
    <Icon name={icons.flag}/>
  </a>
}
