// Recording when a ship really left, and which containers it took.
import ../desk
import ../edits
import ../parts/impact_report { Preview, PreviewReport }
import ../parts/labels
import ../rules/cargo { ContainerId }
import ../rules/journeys { Mark }
import ../rules/register { Change }
import ../rules/voyages { Voyage, VoyageId }
import ../rules/words
import ./common { FormDialog, MomentInput }

fn title_for(voyage: Voyage) -> Text {
  "{if voyage.is_confirmed { "Mark containers on" } else { "Confirm departure of" }} {voyage.vessel}"
}

// The screen draws the form, so that it stays to say so if another tab has got there first.
pub view DepartureButton(voyage: Voyage, ...button) {
  <button aria-label={title_for(voyage)} ...>
    if voyage.is_confirmed { "Mark containers" } else { "Confirm departure" }
  </button>
}

// `obstacle` says why the container can't be marked aboard.
data Row { key container: ContainerId, mark: Mark?, obstacle: Text? }

fn rows_for(ship: VoyageId, confirmation: [Change], chosen: Map<ContainerId, Mark?>) -> List<Row> {
  // The preview says so if the time is refused.
  confirmed = desk.register.after(confirmation, desk.now) catch _ { desk.register }
  desk.register.unmarked_on(ship).map(id => Row {
    container: id,
    mark: chosen.get(id) else desk.register.suggested_mark(id, ship, confirmed),
    obstacle: confirmed.why_not_aboard(id, ship).map(refusal => refusal.message()),
  })
}

fn confirming(id: VoyageId, saved: Voyage, departs: Moment) -> List<Change> {
  if saved.is_confirmed { [] } else { [:confirm(id, departs)] }
}

fn marking(ship: VoyageId, rows: [Row]) -> List<Change> {
  rows.filter_map(row => row.mark.map(mark => Change.mark(row.container, ship, mark)))
}

pub view DepartureForm(id: VoyageId, saved: Voyage, on.close) {
  var departs = saved.departs
  var chosen = Map<ContainerId, Mark?>()
  live rows = rows_for(id, confirming(id, saved, @departs), @chosen)
  live changes = confirming(id, saved, @departs) + marking(id, @rows)

  task follow_saved_time {
    restart on saved.departs

    @departs = saved.departs
  }

  fn save() {
    toast = "Recorded the departure of {saved.vessel}."
    edits.submit(confirming(id, saved, @departs) + marking(id, @rows), toast)
    on.close()
  }

  <RecordForm
    title={title_for(saved)}
    ship={id}
    changes={@changes}
    on.save={save()}
    on.close={on.close()}
  >
    if saved.is_confirmed {
      <p>"It left on {words.moment(saved.departs)}."</p>
    } else {
      <MomentInput label="Real departure" moment={edit @departs}/>
    }
    <div class="marks">
      for row in @rows {
        <MarkField row={row} on.choose={@chosen[row.container] = value}/>
      }
    </div>
  </RecordForm>
}

view MarkField(row: Row, on.choose: Mark?) {
  number = desk.register.containers[row.container].details.number

  <label>
    {number}
    <select aria-label="Mark for {number}" value={row.mark} on.change={on.choose(value)}>
      <option value="aboard" disabled={row.obstacle is not none}>"Aboard"</option>
      <option value="left_behind">"Left behind"</option>
      <option value="">"Not marked yet"</option>
    </select>
    if row.obstacle is some(reason) { <small>{reason}</small> }
  </label>
}

// `first` is the ship that's chosen to begin with.
pub view BoardingForm(id: ContainerId, first: VoyageId, on.close) {
  var number = Int(first)
  live ship = VoyageId(@number)
  live container = desk.register.containers[id].details.number

  fn save() {
    edits.submit([:board(id, @ship)], "Recorded {@container} as aboard.")
    on.close()
  }

  <RecordForm
    title="Record {@container} aboard a ship"
    ship={@ship}
    changes={[:board(id, @ship)]}
    on.save={save()}
    on.close={on.close()}
  >
    <label>
      "Ship"
      <select value={edit @number}>
        for choice in desk.register.ships_to_board(id, desk.now) {
          voyage = desk.register.voyages[choice]
          <option value="{Int(choice)}">"{voyage.vessel} · {labels.crossing(voyage)}"</option>
        }
      </select>
    </label>
  </RecordForm>
}

// `children` are the form's fields. `ship` is the one whose cargo the preview shows.
view RecordForm(
  title: Str,
  ship: VoyageId,
  changes: [Change],
  on.save,
  on.close,
  children: view(),
) {
  live preview = Preview(changes)

  <FormDialog title={title} on.close={on.close()}>
    <form class="record" on.submit={on.save()}>
      <p class="alert warning">
        "This is final. Only Undo takes it back, until a reload or the next cutoff or departure."
      </p>
      children()
      <PreviewReport voyage={ship} preview={@preview}/>
      <footer>
        <button type="button" on.click={on.close()}>"Cancel"</button>
        <button class="primary" disabled={changes.is_empty() or @preview is :refused(_)}>
          "Record it"
        </button>
      </footer>
    </form>
  </FormDialog>
}
