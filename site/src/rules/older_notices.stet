// How the notices that older pages saved are read. Their news may have no kind, promise or ports.
//
// With no kind, it's a :delay, so its date counts as confirmed. With no promise or ports, it counts
// as naming those that its shipment had when a page that records them first opened it.
import time
import zone
import ./cargo { Shipment, ShipmentId }
import ./news { Letter, News, SentNotice }
import ./register { Register }

// If the news has no promise, its shipment's hasn't changed since, or it would have been pinned.
pub fn promise_named(told: News, shipment: Shipment) -> time.Date {
  told.promised else shipment.promised
}

// This has to come before a shipment is changed, or an older notice would follow its new promise.
pub fn pin_promise(notice: SentNotice, id: ShipmentId, shipment: Shipment) -> SentNotice {
  pinned = notice.news.map(it => if it.shipment == id {
    News { ..it, promised: promise_named(it, shipment) }
  } else {
    it
  })

  SentNotice { ..notice, news: pinned }
}

// A letter is saved apart from the register, where no edit can pin it, so it's filled in as the
// page opens. If its words still give another promise or port, it's left as it is, and so is out of
// date.
pub fn fill_in(edit letter: Letter, register: Register) {
  for edit it in letter.news {
    shipment = register.shipments.get(it.shipment) else continue
    if it.lane is none and not gives_others(letter.body, it.shipment, register) {
      it = News { ..it, promised: shipment.promised, lane: shipment.lane() }
    }
  }
}

// These are the words that older pages wrote, so they stay as they are if today's are reworded.
fn gives_others(body: Str, id: ShipmentId, register: Register) -> Bool {
  shipment = register.shipments[id]
  (from, to) = (register.port_name(shipment.origin), register.port_name(shipment.destination))
  promised = zone.format("%-d %B %Y", shipment.promised.start_of_day())
  opening = "{id.reference()}, from "
  body.contains(opening)
    and not body.contains("Shipment {opening}{from} to {to}, was promised for {promised}.")
}
