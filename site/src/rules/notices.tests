import json
import time
import ./cargo { PackageId }
import ./fixtures {
  adding, day, delayed, feeder, first_box, goods, legs, loaded_register, rotterdam, shanghai,
  shipment_for, singapore,
}
import ./register { Change }
import ./voyages { Voyage, VoyageId }

// Ada's two shipments share the first box with one of Bo's, who was promised day 40.
fn sharing() -> Register {
  var changes = adding(3, shipment_for("ADA", 2, 36), [goods(:general, 1, 1)])
  changes.push(:load([PackageId(30), PackageId(20)], first_box))
  loaded_register().after(changes, day(1))
}

// An older page didn't record which promises a notice named.
fn all_sent(register: Register, now: Moment = day(1), is_older_page: Bool = false) -> Register {
  notices = drafts(register, now).map(it => SentNotice {
    customer: it.customer,
    sent: now,
    body: it.body,
    news: it.news.map(news => if is_older_page { News { ..news, promised: none } } else { news }),
  })

  register.after(notices.map(notice => :record_notice(notice)), now)
}

test "a slip that loses no promise needs no notice" {
  expect drafts(delayed(sharing(), 3, 3), day(1)).is_empty()
}

test "a customer gets one notice, however their name is written, and hears nothing of others" {
  found = drafts(delayed(sharing(), 3, 9), day(1))
  expect found.map(it => it.subject) == ["Delay to S-1001, S-1003", "Delay to S-1002"]
  expect found[1].body == """
    Dear Bo,

    We're sorry to tell you that we can't keep the date that we promised you.

    Shipment S-1002, from Shanghai to Rotterdam, was promised for 9 April 2027. The earliest that it can now arrive is 10 April 2027, which we have yet to confirm.

    We'll write again if anything changes.
    """
}

test "a notice gives a firm date only once the container is rebooked" {
  broken = delayed(loaded_register(), 1, 2)
  expect drafts(broken, day(1))[0].body.contains("can now arrive is 8 April 2027")
  expect drafts(broken, day(20))[0].body.contains("We don't have a new date yet")
  rebooked = broken.after([:rebook(first_box, legs([1, 4]))], day(1))
  expect drafts(rebooked, day(1))[0].body.contains("Its new arrival date is 8 April 2027.")
}

test "a customer who has been told is only told again if the date moves again" {
  told = all_sent(delayed(loaded_register(), 3, 5))
  expect drafts(told, day(1)).is_empty()
  expect drafts(delayed(told, 3, 1), day(1)).size == 1
  expect drafts(delayed(all_sent(delayed(told, 3, 1)), 3, -1), day(1)).size == 1
}

test "a notice goes once to each address on its shipments, and to no other" {
  var changes = List<Change>()
  orders = [
    ("Cy", "", 20),
    ("Cy", "north@cy.example", 20),
    ("Di", "di@di.example", 20),
    ("CY", "south@cy.example", 20),
    ("Cy", "north@cy.example", 20),
    ("Cy", "in-time@cy.example", 50),
  ]
  for index, (customer, email, promised) in orders {
    shipment = Shipment { ..shipment_for(customer, 2, promised), email }
    changes += adding(index + 3, shipment, [goods(:general, 1, 1)])
  }

  expect drafts(loaded_register().after(changes, day(1)), day(1)).map(it => it.emails.join(" "))
    == ["north@cy.example south@cy.example", "di@di.example"]
}

test "a late shipment that passes to another customer is news to them" {
  told = all_sent(delayed(loaded_register(), 3, 5))
  for (customer, expected) in [("Cy", "Cy"), ("ADA", "")] {
    passed = told.after([:save_shipment(ShipmentId(1), shipment_for(customer, 2, 35))], day(1))
    expect drafts(passed, day(1)).map(it => it.customer).join(" ") == expected
  }
}

fn promising(register: Register, number: Int, promised: Int) -> Register {
  id = ShipmentId(number)
  shipment = Shipment { ..register.shipments[id], promised: time.date(day(promised)) }
  register.after([:save_shipment(id, shipment)], day(1))
}

test "a draft that's all good news announces no delay" {
  found = drafts(delayed(all_sent(delayed(sharing(), 3, 5)), 3, -5), day(1))
  expect found.map(it => it.subject) == ["Back on time: S-1001, S-1003"]
  expect found[0].body == """
    Dear Ada,

    Shipment S-1001, from Shanghai to Rotterdam, was promised for 4 April 2027. We're glad to tell you that it is back on time. Its arrival date is 1 April 2027.

    Shipment S-1003, from Shanghai to Rotterdam, was promised for 5 April 2027. We're glad to tell you that it is back on time. Its arrival date is 1 April 2027.

    We'll write again if anything changes.
    """
}

test "one draft has every kind of news, and only apologizes for the new delay" {
  rebooked = all_sent(delayed(sharing(), 1, 2)).after(
    [:rebook(first_box, legs([1, 4])), :save_shipment(ShipmentId(2), shipment_for("Ada", 3, 30))],
    day(1),
  )
  found = drafts(promising(rebooked, 1, 39), day(1))
  expect found.map(it => it.subject)
    == ["Delay to S-1002; Back on time: S-1001; Date confirmed for S-1003"]
  expect found[0].body == """
    Dear Ada,

    We're sorry to tell you that we can't keep the date that we promised you.

    Shipment S-1002, from Shanghai to Rotterdam, was promised for 30 March 2027. The earliest that it can now arrive is 8 April 2027, which we have yet to confirm.

    Shipment S-1001, from Shanghai to Rotterdam, was promised for 8 April 2027. We're glad to tell you that it is back on time. Its arrival date is 8 April 2027.

    Shipment S-1003, from Shanghai to Rotterdam, was promised for 5 April 2027. We can now confirm its arrival date of 8 April 2027.

    We'll write again if anything changes.
    """
}

test "there's no good news of a shipment that's only on time at best, or has been emptied" {
  recovered = delayed(all_sent(delayed(loaded_register(), 3, 5)), 3, -5)
  expect drafts(recovered, day(1)).size == 1
  change = each(Change.unload([PackageId(10)]), Change.remove_package(PackageId(10)))
  expect drafts(recovered.after([change], day(1)), day(1)).is_empty()
}

test "a customer who was given no date hears once there's a firm one" {
  told = all_sent(delayed(loaded_register(), 1, 2), now: day(20))
  expect told.notices[0].body.contains("We don't have a new date yet")
  corrected = Voyage { ..told.voyages[feeder], arrives: day(10) }
  caught = told.after([:save_voyage(feeder, corrected)], day(20))
  expect drafts(caught, day(20)).map(it => it.subject) == ["Back on time: S-1001"]
}

test "after good news, nothing is drafted until the promise is lost again, even on that date" {
  told = all_sent(delayed(all_sent(delayed(loaded_register(), 3, 5)), 3, -5))
  expect drafts(delayed(told, 3, each(0, 3)), day(1)).is_empty()
  for lost in [delayed(told, 3, 5), promising(told, 1, 31)] {
    expect drafts(lost, day(1)).map(it => it.subject) == ["Delay to S-1001"]
  }
}

test "a date in a notice that was saved with no kind counts as confirmed" {
  broken = delayed(loaded_register(), 1, 2)
  saved = json.encode(broken).replace(
    `"notices":[]`,
    `"notices":[{"customer":"Ada","sent":"2027-03-01T00:00:00Z","body":"","news":[{"shipment":1,"arrival":"2027-04-08"}]}]`,
  )
  told = register.read_copy(saved) else panic("the copy didn't open")
  expect json.try_decode<Register>(saved) == told
  expect drafts(told, day(1)).is_empty()
  expect drafts(told.after([:rebook(first_box, legs([1, 4]))], day(1)), day(1)).is_empty()
  expect drafts(delayed(told, 1, -2), day(1)).map(it => it.subject) == ["Back on time: S-1001"]
}

test "an older notice counts as naming the promise that its shipment has now, and no later one" {
  saved = json.encode(promising(delayed(loaded_register(), 3, 5), 1, 33)).replace(
    `"notices":[]`,
    `"notices":[{"customer":"Ada","sent":"2027-03-01T00:00:00Z","body":"","news":[{"shipment":1,"arrival":"2027-04-06","kind":"delay"}]}]`,
  )
  told = register.read_copy(saved) else panic("the copy didn't open")
  expect drafts(told, day(1)).is_empty()
  promised_anew =
    register.read_copy(json.encode(promising(told, 1, 36))) else panic("the copy didn't open")
  expect drafts(promised_anew, day(1)).map(it => it.subject) == ["Delay to S-1001"]
  expect drafts(promising(promised_anew, 1, 33), day(1)).is_empty()
}

type Pick = Int where 0 <= it <= 2
type Event = arrive | cancel | rebook | promise | rename | divert | unload | load | wait

// Each of these moves the date of the first box's cargo, makes it firm or doubtful, or changes who
// was promised what, or between which ports.
fn happen(edit register: Register, edit now: Moment, event: Event, which: Pick, how: Pick) {
  (leg, id, package) = (legs([1, 3, 4])[which], ShipmentId(which + 1), PackageId(which * 10 + 10))
  (voyage, shipment) = (register.voyages[leg], register.shipments[id])
  change: Change = match event {
    :arrive => :save_voyage(leg, Voyage { ..voyage, arrives: day([10, 32, 39][which] + how * 4) })
    :cancel => :save_voyage(leg, Voyage { ..voyage, is_canceled: how == 0 })
    :rebook =>
      :rebook(first_box, (forecasts.proposals(register, first_box, now).first() else return).legs)
    :promise =>
      :save_shipment(id, Shipment { ..shipment, promised: time.date(day([31, 36, 47][how])) })
    :rename => :save_shipment(id, Shipment { ..shipment, customer: ["Ada", "ADA", "Bo"][how] })
    :divert => {
      (origin, destination) =
        [(shanghai, rotterdam), (singapore, rotterdam), (shanghai, singapore)][how]
      :save_shipment(id, Shipment { ..shipment, origin, destination })
    }
    :unload => :unload([package])
    :load => :load([package], first_box)
    :wait => {
      now += how * which * 72h
      return
    }
  }

  register.apply(change, now) catch _ {}
}

data Standing { promised: time.Date, forecast: forecasts.Forecast }

// A plain model of who is owed news, from how things stood when they last heard and stand now.
fn is_news(heard: Standing?, standing: Standing) -> Bool {
  present = standing.forecast
  last = heard else return present.outlook == :late
  before = last.forecast
  if before.outlook != :late { return present.outlook == :late }
  if present.outlook == :late and last.promised != standing.promised { return true }
  has_moved = before.date() != present.date()
  if present.is_firm {
    has_moved or not before.is_firm
  } else {
    has_moved and present.outlook == :late
  }
}

test "whatever happens, each customer's one draft has all that they're owed, and no more" (
  steps: [(Event, Pick, Pick, Bool, Bool); 24],
) {
  var register = sharing(), now = day(1)
  var heard = Map<(Text, ShipmentId), Standing>()
  for (event, which, how, is_sent, is_older_page) in steps {
    happen(edit register, edit now, event, which, how)
    var owed = Map<Text, List<ShipmentId>>()
    for id, shipment in register.shipments {
      name = shipment.customer.lower_ascii()
      present = Standing {
        promised: shipment.promised,
        forecast: forecasts.forecast(register, id, now),
      }

      if not is_news(heard.get((name, id)), present) { continue }
      owed.get_or_insert(name, []).push(id)
      if is_sent { heard[(name, id)] = present }
    }

    expect drafts(register, now)
        .map(it => (it.customer.lower_ascii(), it.news.map(news => news.shipment)))
      == owed.map((name, ids) => (name, ids))
    if is_sent { register = all_sent(register, now, is_older_page) }
  }
}

// A notice that has been taken up is held by its news, so that has to cover all that it says.
test "whatever happens, a shipment's news changes just when what's written of it does" (
  steps: [(Event, Pick, Pick); 24],
) {
  var register = sharing().after([:unload([PackageId(20), PackageId(30)])], day(1)), now = day(1)
  var seen = List<(News, Text)>()
  for (event, which, how) in steps {
    happen(edit register, edit now, event, which, how)
    for it in drafts(register, now) {
      for news in it.news {
        written = it.body.lines().filter(line => line.contains(news.shipment.reference())).join("")
        for (earlier, was_written) in seen { expect (news == earlier) == (written == was_written) }

        seen.push((news, written))
      }
    }
  }
}
