// Drafts a notice for each customer who has lost a promised date, and hasn't heard the latest.
import unicode
import ./cargo { News, SentNotice, ShipmentId }
import ./forecasts
import ./register { Register }
import ./words

pub data Draft { customer: Text, emails: List<Text>, subject: Text, body: Text, news: List<News> }

pub fn drafts(register: Register, now: Moment) -> List<Draft> {
  var by_customer = Map<Text, List<News>>()
  for id, shipment in register.shipments {
    forecast = forecasts.forecast(register, id, now)
    news = News { shipment: id, arrival: forecast.date() }
    if forecast.outlook != :late { continue }
    if last_told(register.notices, id, shipment.customer) == news { continue }
    by_customer.get_or_insert(unicode.name_key(shipment.customer), []).push(news)
  }

  by_customer.map((_, news) => draft(register, news, now))
}

// What some other customer was told doesn't count, since a shipment's customer can be edited.
fn last_told(notices: [SentNotice], id: ShipmentId, customer: Str) -> News? {
  for notice in reverse notices {
    news = notice.news.first_where(it => it.shipment == id) else continue
    if unicode.name_key(notice.customer) == unicode.name_key(customer) { return news }
  }

  none
}

fn draft(register: Register, news: [News], now: Moment) -> Draft {
  shipments = news.map(it => register.shipments[it.shipment])
  customer = shipments[0].customer
  dates = if news.size == 1 { "date" } else { "dates" }
  var paragraphs: List<Text> = [
    "Dear {customer},",
    "We're sorry to tell you that we can't keep the {dates} that we promised you.",
  ]
  paragraphs += news.map(it => paragraph(register, it.shipment, now))
  paragraphs.push("We'll write again if anything changes.")
  Draft {
    customer,
    emails: Set.of(shipments.map(it => it.email).filter(it => not it.is_blank())).into_list(),
    subject: "Delay to {news.map(it => it.shipment.reference()).join(", ")}",
    body: paragraphs.join("\n\n"),
    news,
  }
}

fn paragraph(register: Register, id: ShipmentId, now: Moment) -> Text {
  shipment = register.shipments[id]
  forecast = forecasts.forecast(register, id, now)
  outcome = match forecast.date() {
    none => "We don't have a new date yet, and are looking for another sailing."
    some(date) if not forecast.is_firm =>
      "The earliest that it can now arrive is {words.full_day(date)}, which we have yet to confirm."
    some(date) => "Its new arrival date is {words.full_day(date)}."
  }

  lane = "from {register.port_name(shipment.origin)} to {register.port_name(shipment.destination)}"
  "Shipment {id.reference()}, {lane}, was promised for {words.full_day(shipment.promised)}. {outcome}"
}
