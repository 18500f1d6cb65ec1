// A container's legs, one under another.
import icons { Icon }
import ../desk
import ../rules/journeys { Journey, Leg }
import ./labels

pub view Route(journey: Journey) {
  <ol class="list route">
    for index, leg in journey.legs key index {
      <li>
        <div>
          <a href="/sailings/{Int(leg.id)}">{leg.voyage.vessel}</a>
          <small>{labels.crossing(leg.voyage)}</small>
        </div>
        if leg.voyage.has_departed(desk.now) {
          <small class="certainty muted">
            {certainty(leg.mark is not none, leg.voyage.is_confirmed)}
          </small>
        }
        <LegBadge leg={leg}/>
      </li>
    }
  </ol>
}

table certainty(is_marked: Bool, is_confirmed: Bool) -> Str {
  true  | _     => "Confirmed"
  false | true  => "Presumed, container unmarked"
  false | false => "Presumed, ship unconfirmed"
}

view LegBadge(leg: Leg) {
  match (leg.state == :carried, leg.voyage.has_departed(desk.now)) {
    (true, true) => <span class="badge">
      <Icon name={icons.lock}/>{if leg.mark == :aboard { "Aboard" } else { "Departed" }}
    </span>
    (true, false) => <span class="badge success">"Booked"</span>
    (false, true) => <span class="badge warning">"Left without it"</span>
    (false, false) => <span class="badge danger">"Can't board"</span>
  }
}
