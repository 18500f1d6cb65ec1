import ./cargo { Shipment }
import ./fixtures { adding, booked_register, day, goods, shipment_for }
import ./notices
import ./register { Change, Register }

type Order = Int where 1 <= it <= 6

// These are Ada's lost promises, since nothing can arrive before day 32.
fn lost_for_ada(register: Register) -> Set<(ShipmentId, time.Date)> {
  Set.of(
    register.shipments
      .filter((_, it) => it.customer == "Ada" and it.promised < time.date(day(32)))
      .map((id, it) => (id, it.promised))
  )
}

test "a letter is up to date just while each of its customer's shipments has the same news" (
  is_adas: [Bool; 6],
  steps: [(Order, Order); 4],
) {
  var changes = List<Change>()
  for index, is_hers in is_adas {
    customer = if is_hers or index == 1 { "Ada" } else { "Bo" }
    changes += adding(index + 1, shipment_for(customer, 1, 20 + index), [goods(:general, 1, 1)])
  }

  var register = booked_register().after(changes, day(1))
  draft = notices.drafts(register, day(1)).first_where(it => it.customer == "Ada")
    else panic("she's late")
  (letter, lost) = (Letter { body: draft.body, news: draft.news }, lost_for_ada(register))
  for (number, how) in steps {
    id = ShipmentId(number)
    shipment = register.shipments.get(id) else continue
    change: Change = if how <= 4 {
      :remove_shipment(id)
    } else {
      :save_shipment(id, Shipment {
        ..shipment,
        promised: time.date(day(if how == 5 { 20 } else { 40 })),
      })
    }

    register.apply(change, day(1))
    present = notices.drafts(register, day(1)).first_where(it => it.customer == "Ada") else continue
    expect letter.is_up_to_date(present.news) == (lost_for_ada(register) == lost)
  }
}
