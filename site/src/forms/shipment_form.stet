import calls
import email { Email }
import router
import text_search
import time
import widgets/combobox { Combobox }
import ../desk
import ../edits
import ../rules/cargo { Shipment, ShipmentId }
import ../rules/voyages { Name }
import ./common { FormButtons, FormDialog, Lane, LaneFields, When, WhenFields }

// With no `id`, this adds a shipment.
pub view ShipmentForm(id: ShipmentId? = none, on.close) {
  live saved = if id is some(known) { desk.register.shipments.get(known) } else { none }

  fn save(customer: Name, address: Email?, lane: Lane, ready: When, promised: time.Date) {
    lane.check()

    // Cargo may be held up past a promise that has already been made.
    if promised < ready.date and promised != @saved?.promised {
      fail calls.invalid("That's before the cargo is ready.", field: "promised")
    }

    shipment = Shipment {
      customer: customer.trim(),
      email: address.map(it => "{it}") else "",
      origin: lane.from,
      destination: lane.to,
      ready: ready.moment(),
      promised,
    }

    target = id else desk.register.new_shipment_id()
    edits.submit([:save_shipment(target, shipment)], "Saved {target.reference()}.")
    on.close()
    if id is none { router.push("/shipments/{Int(target)}") }
  }

  <FormDialog
    title={if id is none { "New shipment" } else { "Edit shipment" }}
    on.close={on.close()}
  >
    // allow(unchecked-edit): a field follows what's saved until it's typed in.
    <form on.submit={save(form)}>
      <div class="pair">
        <CustomerField initial={if @saved is some(shipment) { shipment.customer } else { "" }}/>
        <label>
          "Email for notices"
          <input name="address" type="email" placeholder="Optional" value={@saved?.email}/>
        </label>
      </div>
      <LaneFields lane={@saved?.lane()}/>
      <WhenFields name="ready" label="Ready" initial={@saved?.ready else desk.now.round_down(1h)}/>
      <label>"Promised by" <input name="promised" type="date" value={@saved?.promised}/></label>
      <FormButtons on.cancel={on.close()}/>
    </form>
  </FormDialog>
}

view CustomerField(initial: Str) {
  var typed: Text? = none
  live name: Text = @typed else initial
  live known = Set.of(desk.register.shipments.map((_, it) => it.customer)).into_list()
  live matches = @known.filter(it => text_search.contains(it, @name)).sorted()

  <label>
    "Customer"
    <Combobox
      name="customer"
      aria-label="Customer"
      text={@name}
      options={@matches.first_items(8)}
      no_options=""
      on.input={@typed = value}
      on.pick={@typed = value}
    >
      view row(customer) { {customer} }
    </Combobox>
  </label>
}
