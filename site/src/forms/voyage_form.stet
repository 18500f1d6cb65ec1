import calls
import ../desk
import ../edits
import ../rules/voyages { Name, Voyage, VoyageId }
import ./common { FormButtons, FormDialog, Lane, LaneFields, When, WhenFields }

pub view NewVoyageForm(on.close) {
  var next_week = (desk.now + 7 * 24h).round_down(1h)

  fn save(vessel: Name, lane: Lane, departure: When, arrival: When) {
    lane.check()
    (departs, arrives) = (departure.moment(), arrival.moment())
    if arrives <= departs {
      fail calls.invalid("It has to arrive after it departs.", field: "arrival.date")
    }

    voyage = Voyage { vessel: vessel.trim(), from: lane.from, to: lane.to, departs, arrives }
    edits.submit([:save_voyage(desk.register.new_voyage_id(), voyage)], "Added {voyage.vessel}.")
    on.close()
  }

  <FormDialog title="New sailing" on.close={on.close()}>
    // allow(unchecked-edit): this only adds, and its dates are suggestions.
    <form on.submit={save(form)}>
      <label>"Vessel and voyage number" <input name="vessel"/></label>
      <LaneFields lane={none}/>
      <WhenFields name="departure" label="Departure" initial={@next_week}/>
      <WhenFields name="arrival" label="Arrival" initial={@next_week + 7 * 24h}/>
      <FormButtons on.cancel={on.close()}/>
    </form>
  </FormDialog>
}

// A voyage's dates are changed on its own screen, which shows what follows from them.
pub view EditVoyageForm(id: VoyageId, saved: Voyage, on.close) {
  fn save(vessel: Name, lane: Lane) {
    lane.check()
    voyage = Voyage { ..saved, vessel: vessel.trim(), from: lane.from, to: lane.to }
    edits.submit([:save_voyage(id, voyage)], "Saved {voyage.vessel}.")
    on.close()
  }

  <FormDialog title="Edit vessel and ports" on.close={on.close()}>
    // allow(unchecked-edit): a field follows what's saved until it's typed in.
    <form on.submit={save(form)}>
      <label>"Vessel and voyage number" <input name="vessel" value={saved.vessel}/></label>
      <LaneFields lane={(saved.from, saved.to)}/>
      <FormButtons on.cancel={on.close()}/>
    </form>
  </FormDialog>
}
