// Drafts a notice for each customer who has lost a promised date, or was last told so, and hasn't
// heard the latest.
import unicode
import ./cargo { Shipment, ShipmentId }
import ./forecasts { Forecast }
import ./news { Draft, News, NewsKind, SentNotice }
import ./older_notices
import ./register { Register }
import ./words

pub fn drafts(register: Register, now: Moment) -> List<Draft> {
  // Everyone who is owed news has it in a draft, and there's no other news or draft.
  claim every id, _ in register.shipments {
    if is_owed(register, id, now) {
      any it in result { is_about(it.news, id) }
    }
  }

  claim every it in result {
    is_for(it.news, unicode.name_key(it.customer), register, now)
  }

  claim every it in result { is_addressed(it, register) }

  // Whoever has lost a promise has a draft, unless their last notice said that it's that one.
  claim every id, shipment in register.shipments {
    if forecasts.forecast(register, id, now).outlook == :late {
      is_told_of_loss(latest_news(register.notices, id, shipment.customer), shipment)
        or any it in result { is_about(it.news, id) }
    }
  }

  // Nobody has two drafts.
  claim result.all_distinct(it => unicode.name_key(it.customer))

  // Nobody is reassured about cargo that still has to be loaded, booked or rebooked.
  claim every it in result { only_reassures_if_booked(it.news, register) }

  var by_customer = Map<Text, List<News>>()
  for id, shipment in register.shipments {
    invariant every customer, news in by_customer { is_for(news, customer, register, now) }
    invariant every _, news in by_customer { only_reassures_if_booked(news, register) }
    invariant every done, it in register.shipments {
      if not _rest.has(done) and is_owed(register, done, now) {
        by_customer.get(unicode.name_key(it.customer)) is some(news) and is_about(news, done)
      }
    }

    forecast = forecasts.forecast(register, id, now)
    told = last_told(register.notices, id, shipment.customer)
    kind = kind_owed(told, shipment, forecast) else continue
    news = News {
      shipment: id,
      arrival: forecast.date(),
      kind,
      promised: shipment.promised,
      lane: shipment.lane(),
    }

    by_customer.get_or_insert(unicode.name_key(shipment.customer), []).push(news)
  }

  by_customer.map((_, news) => write_draft(register, news))
}

// Returns none if there's nothing to add to what the customer was last told.
fn kind_owed(told: News?, shipment: Shipment, forecast: Forecast) -> NewsKind? {
  last = told else return new_delay(forecast)

  // After good news, only a lost promise is news.
  if last.kind == :back_on_time { return new_delay(forecast) }

  // A notice only stands for the promise that it named, so losing another is a new delay.
  is_late = forecast.outlook == :late
  is_new_promise = older_notices.promise_named(last, shipment) != shipment.promised
  if is_late and is_new_promise { return new_delay(forecast) }

  // They last heard that it's late, so they're only told of another date, or that theirs is firm.
  is_same_date = last.arrival == forecast.date()
  has_become_firm = last.kind == :estimate and forecast.is_firm
  if is_same_date and not has_become_firm { return none }
  if forecast.is_firm and not is_late { return :back_on_time }
  if is_same_date { :confirmation } else { new_delay(forecast) }
}

// Returns none unless the promise is lost.
fn new_delay(forecast: Forecast) -> NewsKind? {
  if forecast.outlook != :late { return none }
  if forecast.is_firm or forecast.arrival is none { :delay } else { :estimate }
}

// What some other customer was told doesn't count, since a shipment's customer can be edited.
fn last_told(notices: [SentNotice], id: ShipmentId, customer: Str) -> News? {
  claim result == latest_news(notices, id, customer)

  for notice in reverse notices {
    news = notice.news.first_where(it => it.shipment == id) else continue
    if unicode.name_key(notice.customer) == unicode.name_key(customer) { return news }
  }

  none
}

fn write_draft(register: Register, news: [News]) -> Draft {
  claim identical(result.news[..], news) and is_addressed(result, register)
  claim news.first() is some(first)
    and register.shipments.get(first.shipment)?.customer == result.customer

  shipments = news.map(it => register.shipments[it.shipment])
  prove every i, it in news { register.shipments.get(it.shipment) == shipments[i] }
  customer = shipments[0].customer
  delays = news.filter(it => it.kind is :delay | :estimate)
  in_order = delays + news.filter(it => it.kind is :confirmation | :back_on_time)
  var paragraphs: List<Text> = ["Dear {customer},"]
  if not delays.is_empty() {
    dates = if delays.size == 1 { "date" } else { "dates" }
    paragraphs.push("We're sorry to tell you that we can't keep the {dates} that we promised you.")
  }

  paragraphs += in_order.map(it => paragraph(register, it))
  paragraphs.push("We'll write again if anything changes.")
  Draft {
    customer,
    emails: addresses(shipments),
    subject: subject(in_order),
    body: paragraphs.join("\n\n"),
    news,
  }
}

fn subject(news: [News]) -> Text {
  var by_topic = Map<Text, List<Text>>()
  for it in news {
    by_topic.get_or_insert(topic(it.kind), []).push(it.shipment.reference())
  }

  by_topic.map((lead, references) => "{lead} {references.join(", ")}").join("; ")
}

table topic(kind: NewsKind) -> Str {
  :delay or :estimate => "Delay to"
  :confirmation       => "Date confirmed for"
  :back_on_time       => "Back on time:"
}

fn addresses(shipments: [Shipment]) -> List<Text> {
  claim every it in shipments { it.email.is_blank() or result.has(it.email) }
  claim every email in result {
    any it in shipments { it.email == email }
  }

  Set.of(shipments.map(it => it.email).filter(it => not it.is_blank())).into_list()
}

fn paragraph(register: Register, news: News) -> Text {
  outcome = if news.arrival is some(arrival) {
    day = words.full_day(arrival)
    match news.kind {
      :delay => "Its new arrival date is {day}."
      :estimate => "The earliest that it can now arrive is {day}, which we have yet to confirm."
      :confirmation => "We can now confirm its arrival date of {day}."
      :back_on_time => "We're glad to tell you that it is back on time. Its arrival date is {day}."
    }
  } else {
    "We don't have a new date yet, and are looking for another sailing."
  }

  "{introduction(register, news.shipment)} {outcome}"
}

fn introduction(register: Register, id: ShipmentId) -> Text {
  shipment = register.shipments[id]
  lane = "from {register.port_name(shipment.origin)} to {register.port_name(shipment.destination)}"
  "Shipment {id.reference()}, {lane}, was promised for {words.full_day(shipment.promised)}."
}

// The rest of this file is for the claims.

spec fn is_told_of_loss(told: News?, shipment: Shipment) -> Bool {
  told is some(last)
    and last.kind != :back_on_time
    and (last.promised is none or last.promised == shipment.promised)
}

// Either its promise is lost, and its customer hasn't heard so of this promise and with this date.
// Or they last heard that it's late, and it now has a firm date that they haven't been given as
// firm.
spec fn is_owed(register: Register, id: ShipmentId, now: Moment) -> Bool {
  shipment = register.shipments.get(id) else return false
  forecast = forecasts.forecast(register, id, now)
  if latest_news(register.notices, id, shipment.customer) is some(told)
      and told.kind != :back_on_time {
    has_moved = told.arrival != forecast.date()
    (forecast.outlook == :late and (has_moved or not is_told_of_loss(told, shipment)))
      or (forecast.is_firm and (has_moved or told.kind == :estimate))
  } else {
    forecast.outlook == :late
  }
}

// It has the right promise, ports and date, and is right about whether that's firm and whether it's
// late. It confirms a late date just if that's the one in the last notice, which said that this
// promise was lost.
spec fn is_true(news: News, shipment: Shipment, forecast: Forecast, told: News?) -> Bool {
  is_repeated =
    is_told_of_loss(told, shipment) and told is some(last) and last.arrival == news.arrival
  news.promised == shipment.promised
    and news.lane == shipment.lane()
    and news.arrival == forecast.date()
    and (news.kind == :back_on_time) == (forecast.outlook != :late)
    and (news.kind == :confirmation) == (forecast.outlook == :late and is_repeated)
    and (news.kind != :estimate and news.arrival is not none) == forecast.is_firm
}

spec fn only_reassures_if_booked(news: [News], register: Register) -> Bool {
  every it in news {
    if it.kind is :confirmation | :back_on_time {
      it.arrival is not none and forecasts.is_wholly_booked(register, it.shipment)
    }
  }
}

spec fn latest_news(notices: [SentNotice], id: ShipmentId, customer: Str) -> News? {
  last = try notices.last()
  if is_about(last.news, id) and unicode.name_key(last.customer) == unicode.name_key(customer) {
    last.news.first_where(it => it.shipment == id)
  } else {
    latest_news(notices[..notices.size - 1], id, customer)
  }
}

spec fn is_about(news: [News], id: ShipmentId) -> Bool {
  any it in news { it.shipment == id }
}

// There's some news, and it's all up to date and owed to the customer whose name has this key.
spec fn is_for(news: [News], name_key: Str, register: Register, now: Moment) -> Bool {
  not news.is_empty() and every it in news {
    register.shipments.get(it.shipment) is some(shipment)
      and unicode.name_key(shipment.customer) == name_key
      and is_owed(register, it.shipment, now)
      and is_true(
        it,
        shipment,
        forecasts.forecast(register, it.shipment, now),
        latest_news(register.notices, it.shipment, shipment.customer),
      )
  }
}

// It goes to every address on its shipments, and to no other.
spec fn is_addressed(draft: Draft, register: Register) -> Bool {
  (every it in draft.news {
    register.shipments.get(it.shipment) is some(shipment)
      and (shipment.email.is_blank() or draft.emails.has(shipment.email))
  })
    and every email in draft.emails {
      any it in draft.news { register.shipments.get(it.shipment)?.email == email }
    }
}
