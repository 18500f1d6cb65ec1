// What customers are told. A notice begins as a Draft, becomes a Letter if the operator takes it
// up, and ends as a SentNotice. Each has the News of the shipments that it's about.
import json { Json }
import time
import ./cargo { ShipmentId }
import ./voyages { PortCode }

pub type NewsKind =
  | delay         // It's late, with a firm date or none at all.
  | estimate      // It's late, with a date that we have yet to confirm.
  | confirmation  // It's late, and the date that we estimated is now firm.
  | back_on_time  // It has a firm date that keeps the promise after all.

// What a customer is told of one shipment. If `arrival` is none, there's no new date yet. Only an
// older page left out the last three fields, and older_notices.stet says how its news is read.
pub data News {
  shipment: ShipmentId,
  arrival: time.Date?,
  kind: NewsKind = :delay,
  promised: time.Date? = none,
  lane: (PortCode, PortCode)? = none,
}

// This is worked out afresh from the register, and is never saved.
pub data Draft { customer: Text, emails: List<Text>, subject: Text, body: Text, news: List<News> }

// A draft that has been edited, copied or opened in email. `news` is what it began with. It's saved
// beside the register, and stays after it's marked as sent, in case that's undone.
pub data Letter { body: Text, news: List<News>, marked: Moment? = none }
pub Letter is Json

// These are by the key of the customer's name.
pub type Letters = Map<Text, Letter>

// This is saved in the register.
pub data SentNotice { customer: Text, sent: Moment, body: Text, news: List<News> }

pub fn Letter.is_among(self, notices: [SentNotice]) -> Bool {
  notices.any(it => it.sent == @marked and it.body == @body)
}

// `present` is the news in its customer's draft, whose order changes as shipments are removed.
pub fn Letter.is_up_to_date(self, present: [News]) -> Bool { Set.of(@news) == Set.of(present) }
