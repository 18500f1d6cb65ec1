// The small things that name a record or its state, in the same way on every screen.
import ../desk
import ../rules/forecasts { Forecast, Outlook, Progress }
import ../rules/voyages { PortCode }
import ../rules/words

pub fn lane(ports: (PortCode, PortCode)) -> Text {
  "{desk.register.port_name(ports.0)} → {desk.register.port_name(ports.1)}"
}

pub fn expected(forecast: Forecast) -> Text {
  date = forecast.date() else return "No date"
  if forecast.is_firm { words.day(date) } else { "{words.day(date)} at best" }
}

table outlook_tone(outlook: Outlook) -> Literal {
  :late    => "danger"
  :at_risk => "warning"
  :waiting => "primary"
  :on_time => "success"
  :arrived => ""
}

pub view OutlookBadge(outlook: Outlook) {
  <span class="badge {outlook_tone(outlook)}">{outlook.label}</span>
}
