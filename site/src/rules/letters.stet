// Notices that the operator has taken up, by editing, copying or opening them in email.
import json { Json }
import ./cargo { News }
import ./notices
import ./register { Register }

// `news` is what it began with. It stays after it's marked as sent, in case that's undone.
pub data Letter { body: Text, news: List<News>, marked: Moment? = none }
pub Letter is Json

// These are by the key of the customer's name.
pub type Letters = Map<Text, Letter>

pub fn Letter.is_sent(self, register: Register) -> Bool {
  register.notices.any(it => it.sent == @marked and it.body == @body)
}

// `present` is the news in its customer's draft, whose order changes as shipments are removed.
pub fn Letter.is_up_to_date(self, present: [News]) -> Bool { Set.of(@news) == Set.of(present) }

// An older page didn't record a letter's promises and ports. They're taken to be the present ones,
// unless its words still give others, and then it stays out of date.
pub fn Letter.fill_in(edit self, register: Register) {
  for edit it in @news {
    shipment = register.shipments.get(it.shipment) else continue
    gives_others = @body.contains("{it.shipment.reference()}, from ")
      and not @body.contains(notices.introduction(register, it.shipment))
    if it.lane is none and not gives_others {
      it = News { ..it, promised: shipment.promised, lane: shipment.lane() }
    }
  }
}
