// A container's legs, one under another.
import icons { Icon }
import ../desk
import ../rules/journeys { Journey, Leg }
import ./labels

pub view Route(journey: Journey) {
  <ol class="list route">
    for index, leg in journey.legs key index {
      <li>
        <div>
          <a href="/sailings/{Int(leg.id)}">{leg.voyage.vessel}</a>
          <small>{labels.crossing(leg.voyage)}</small>
        </div>
        <LegBadge leg={leg}/>
      </li>
    }
  </ol>
}

view LegBadge(leg: Leg) {
  match (leg.state == :carried, leg.voyage.has_departed(desk.now)) {
    (true, true) => <span class="badge"><Icon name={icons.lock}/>"Departed"</span>
    (true, false) => <span class="badge success">"Booked"</span>
    (false, true) => <span class="badge warning">"Left without it"</span>
    (false, false) => <span class="badge danger">"Can't board"</span>
  }
}
