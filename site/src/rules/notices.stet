// Drafts a notice for each customer who has lost a promised date, and hasn't heard the latest.
import unicode
import ./cargo { News, SentNotice, Shipment, ShipmentId }
import ./forecasts
import ./register { Register }
import ./words

pub data Draft { customer: Text, emails: List<Text>, subject: Text, body: Text, news: List<News> }

pub fn drafts(register: Register, now: Moment) -> List<Draft> {
  // Everyone who is owed news has it in a draft, and there's no other news or draft.
  claim every id, _ in register.shipments {
    if is_owed(register, id, now) {
      any it in result { is_about(it.news, id) }
    }
  }

  claim every it in result {
    is_for(it.news, unicode.name_key(it.customer), register, now)
  }

  claim every it in result { is_addressed(it, register) }

  // Nobody has two drafts.
  claim result.all_distinct(it => unicode.name_key(it.customer))

  var by_customer = Map<Text, List<News>>()
  for id, shipment in register.shipments {
    invariant every customer, news in by_customer { is_for(news, customer, register, now) }
    invariant every done, it in register.shipments {
      if not _rest.has(done) and is_owed(register, done, now) {
        by_customer.get(unicode.name_key(it.customer)) is some(news) and is_about(news, done)
      }
    }

    forecast = forecasts.forecast(register, id, now)
    news = News { shipment: id, arrival: forecast.date() }
    if forecast.outlook != :late { continue }
    if last_told(register.notices, id, shipment.customer) == news { continue }
    by_customer.get_or_insert(unicode.name_key(shipment.customer), []).push(news)
  }

  by_customer.map((_, news) => draft(register, news, now))
}

// What some other customer was told doesn't count, since a shipment's customer can be edited.
fn last_told(notices: [SentNotice], id: ShipmentId, customer: Str) -> News? {
  claim result == latest_news(notices, id, customer)

  for notice in reverse notices {
    news = notice.news.first_where(it => it.shipment == id) else continue
    if unicode.name_key(notice.customer) == unicode.name_key(customer) { return news }
  }

  none
}

fn draft(register: Register, news: [News], now: Moment) -> Draft {
  claim identical(result.news[..], news) and is_addressed(result, register)
  claim news.first() is some(first)
    and register.shipments.get(first.shipment)?.customer == result.customer

  shipments = news.map(it => register.shipments[it.shipment])
  prove every i, it in news { register.shipments.get(it.shipment) == shipments[i] }
  customer = shipments[0].customer
  dates = if news.size == 1 { "date" } else { "dates" }
  var paragraphs: List<Text> = [
    "Dear {customer},",
    "We're sorry to tell you that we can't keep the {dates} that we promised you.",
  ]
  paragraphs += news.map(it => paragraph(register, it.shipment, now))
  paragraphs.push("We'll write again if anything changes.")
  Draft {
    customer,
    emails: addresses(shipments),
    subject: "Delay to {news.map(it => it.shipment.reference()).join(", ")}",
    body: paragraphs.join("\n\n"),
    news,
  }
}

fn addresses(shipments: [Shipment]) -> List<Text> {
  claim every it in shipments { it.email.is_blank() or result.has(it.email) }
  claim every email in result {
    any it in shipments { it.email == email }
  }

  Set.of(shipments.map(it => it.email).filter(it => not it.is_blank())).into_list()
}

fn paragraph(register: Register, id: ShipmentId, now: Moment) -> Text {
  shipment = register.shipments[id]
  forecast = forecasts.forecast(register, id, now)
  outcome = match forecast.date() {
    none => "We don't have a new date yet, and are looking for another sailing."
    some(date) if not forecast.is_firm =>
      "The earliest that it can now arrive is {words.full_day(date)}, which we have yet to confirm."
    some(date) => "Its new arrival date is {words.full_day(date)}."
  }

  lane = "from {register.port_name(shipment.origin)} to {register.port_name(shipment.destination)}"
  "Shipment {id.reference()}, {lane}, was promised for {words.full_day(shipment.promised)}. {outcome}"
}

// The rest of this file is for the claims.

// Its promise is lost, and the latest that its customer was sent isn't how things stand now.
spec fn is_owed(register: Register, id: ShipmentId, now: Moment) -> Bool {
  shipment = register.shipments.get(id) else return false
  forecast = forecasts.forecast(register, id, now)
  forecast.outlook == :late
    and latest_news(register.notices, id, shipment.customer)
      != News { shipment: id, arrival: forecast.date() }
}

spec fn latest_news(notices: [SentNotice], id: ShipmentId, customer: Str) -> News? {
  last = try notices.last()
  if is_about(last.news, id) and unicode.name_key(last.customer) == unicode.name_key(customer) {
    last.news.first_where(it => it.shipment == id)
  } else {
    latest_news(notices[..notices.size - 1], id, customer)
  }
}

spec fn is_about(news: [News], id: ShipmentId) -> Bool {
  any it in news { it.shipment == id }
}

// There's some news, and it's all up to date and owed to the customer whose name has this key.
spec fn is_for(news: [News], name_key: Str, register: Register, now: Moment) -> Bool {
  not news.is_empty() and every it in news {
    register.shipments.get(it.shipment) is some(shipment)
      and unicode.name_key(shipment.customer) == name_key
      and is_owed(register, it.shipment, now)
      and it.arrival == forecasts.forecast(register, it.shipment, now).date()
  }
}

// It goes to every address on its shipments, and to no other.
spec fn is_addressed(letter: Draft, register: Register) -> Bool {
  (every it in letter.news {
    register.shipments.get(it.shipment) is some(shipment)
      and (shipment.email.is_blank() or letter.emails.has(shipment.email))
  })
    and every email in letter.emails {
      any it in letter.news { register.shipments.get(it.shipment)?.email == email }
    }
}
