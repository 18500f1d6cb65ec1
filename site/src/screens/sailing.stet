import router
import ../desk
import ../edits { Question }
import ../forms/common { MomentInput, RecordButtons }
import ../forms/departure_form { DepartureButton, DepartureForm }
import ../forms/voyage_form { EditVoyageForm }
import ../frame { Frame, NotFound }
import ../parts/impact_report { Preview, PreviewReport }
import ../parts/labels { OwnCutoff, StageBadge, Unconfirmed }
import ../rules/impact { Impact }
import ../rules/register { Change }
import ../rules/voyages { CutoffHours, Voyage, VoyageId }
import ../rules/words
import ../unsaved

view SailingScreen(number: Int) at "/sailings/{number}" in Frame {
  var is_recording = false

  id = VoyageId(number)

  if desk.register.voyages.get(id) is some(voyage) {
    <Heading id={id} voyage={voyage}/>
    <Reschedule id={id} saved={voyage} key={Dates(voyage)} on.record={@is_recording = true}/>
    if @is_recording {
      <DepartureForm id={id} saved={voyage} on.close={@is_recording = false}/>
    }
  } else {
    <NotFound what="sailing"/>
  }
}

view Heading(id: VoyageId, voyage: Voyage) {
  var is_editing = false

  fn remove() {
    if edits.attempt([:remove_voyage(id)], "Removed {voyage.vessel}.") {
      router.replace("/sailings")
    }
  }

  <title>{voyage.vessel}</title>
  <header>
    <hgroup>
      <h1>{voyage.vessel}</h1>
      <p>
        <StageBadge stage={voyage.stage(desk.now)}/>
        if voyage.is_presumed(desk.now) { <Unconfirmed/> }
        " {labels.lane((voyage.from, voyage.to))} · Cutoff {words.moment(voyage.cutoff())}"
        if voyage.has_own_cutoff { <OwnCutoff/> }
      </p>
    </hgroup>
    <RecordButtons on.edit={@is_editing = true} on.remove={remove()}/>
  </header>
  if @is_editing {
    <EditVoyageForm id={id} saved={voyage} on.close={@is_editing = false}/>
  }
}

// Unlike a voyage's, these may be in the wrong order while they're being typed.
data Dates { departs: Moment, arrives: Moment, is_canceled: Bool }

fn Dates.new(voyage: Voyage) -> Dates {
  Dates { departs: voyage.departs, arrives: voyage.arrives, is_canceled: voyage.is_canceled }
}

fn is_recall(saved: Voyage, dates: Dates) -> Bool {
  saved.is_presumed(desk.now) and (dates.is_canceled or dates.departs > desk.now)
}

type Unsavable { reason: Text }

// `hours` is what has been entered for the cutoff, if anything. A blank asks for the port's.
fn changes_for(id: VoyageId, saved: Voyage, dates: Dates, hours: Text?) -> List<Change> {
  if dates.arrives <= dates.departs {
    fail Unsavable { reason: "It has to arrive after it departs." }
  }

  voyage = Voyage {
    ..saved,
    departs: dates.departs,
    arrives: dates.arrives,
    is_canceled: dates.is_canceled,
  }

  // The dates go first, since a ship has to be back in port before its cutoff can change.
  var changes = List<Change>()
  if is_recall(saved, dates) {
    changes.push(:recall(id, voyage))
  } else if voyage != saved {
    changes.push(:save_voyage(id, voyage))
  }

  if hours is some(entry) { changes.push(:set_cutoff(id, read_hours(entry))) }
  changes
}

fn read_hours(entry: Str) -> CutoffHours? {
  if entry.is_blank() { return none }
  if entry.trim().to_int() is some(number) and CutoffHours.of(number) is some(hours) {
    return hours
  }

  fail Unsavable { reason: "Enter its cutoff in whole hours, from 0 to 720." }
}

fn preview_of(id: VoyageId, saved: Voyage, dates: Dates, hours: Text?) -> Preview {
  Preview(changes_for(id, saved, dates, hours) catch it { return :refused(it.reason) })
}

fn never_left(voyage: Voyage) -> Question {
  Question {
    title: "Did {voyage.vessel} never leave?",
    detail: "It's presumed to have left on {words.moment(voyage.departs)}. Its cargo may open again.",
    accept: "Yes, it never left",
    retry: "Save again.",
  }
}

view Reschedule(id: VoyageId, saved: Voyage, on.record) {
  var dates = Dates(saved)
  var hours: Text? = none
  live is_changed = @dates != Dates(saved) or @hours is not none
  live has_left = saved.has_departed(desk.now)
  live preview = preview_of(id, saved, @dates, @hours)
  live slip = (@dates.arrives - saved.arrives) / 24h

  task guard_dates {
    run while @is_changed

    await unsaved.guard("Leave without saving this sailing's changes?")
  }

  fn slip_by(days: Int) {
    @dates.arrives = saved.arrives + days * 24h
    if not @has_left { @dates.departs = saved.departs + days * 24h }
  }

  fn discard() {
    @dates = Dates(saved)
    @hours = none
  }

  fn save() {
    :accepted(changed) = copy @preview else return
    changes = changes_for(id, saved, @dates, @hours) catch _ { panic("they were just previewed") }
    impact = Impact(id, desk.register, changed, desk.now)
    toast = "Saved the changes to {saved.vessel}."
    is_saved = if is_recall(saved, @dates) {
      await edits.ask_first(never_left(saved), changes, toast)
    } else {
      edits.attempt(changes, toast)
    }

    if not is_saved { return }
    @hours = none
    if not impact.broken.is_empty() or impact.lost_promises() > 0 { router.push("/disruptions") }
  }

  if @has_left {
    <Departure id={id} voyage={saved} has_unsaved_changes={@is_changed} on.record={on.record()}/>
  }
  <form class="card reschedule" on.submit={await save()}>
    <label class="slip">
      <span>
        if @has_left { "Delay the arrival " } else { "Slip this sailing " }
        <output>{@slip.with_noun("day", "days")}</output>
      </span>
      <input
        type="range"
        aria-label="Days of delay"
        min="0"
        max="21"
        value={@slip}
        on.input={slip_by(value)}
      />
    </label>
    <MomentInput label="Departure" moment={edit @dates.departs}/>
    <MomentInput label="Arrival" moment={edit @dates.arrives}/>
    <CutoffField
      saved={saved}
      previewed={if @preview is :accepted(changed) { changed.voyages.get(id) } else { none }}
      hours={edit @hours}
    />
    <footer>
      if not saved.is_confirmed {
        <label><input type="checkbox" checked={edit @dates.is_canceled}/>"Canceled"</label>
      }
      <span class="warning unsaved">
        if @is_changed { "This is a preview, and isn't saved yet." }
      </span>
      <button type="button" class="end" disabled={not @is_changed} on.click={discard()}>
        "Discard"
      </button>
      <button class="primary" disabled={not @is_changed or @preview is :refused(_)}>
        "Save changes"
      </button>
    </footer>
  </form>
  <PreviewReport voyage={id} preview={@preview}/>
}

// The field is blank unless the cutoff is its own, so that the port's hours can be entered as that.
view CutoffField(saved: Voyage, previewed: Voyage?, edit hours: Text?) {
  live port_hours = desk.register.ports[saved.from].cutoff_hours
  live saved_entry = if saved.has_own_cutoff { "{saved.cutoff_hours}" } else { "" }
  live is_like_port = not saved.has_own_cutoff and saved.cutoff_hours == @port_hours

  <div class="own-cutoff">
    <label>
      "Own cutoff, in hours before departure"
      <input
        inputmode="numeric"
        placeholder="{previewed?.cutoff_hours else saved.cutoff_hours}"
        value={@hours else @saved_entry}
        on.input={@hours = if value == @saved_entry { none } else { some(value) }}
      />
    </label>
    <button
      type="button"
      disabled={if @hours is some(entry) { entry.is_blank() } else { @is_like_port }}
      on.click={@hours = if @is_like_port { none } else { some("") }}
    >
      "Use the port's cutoff"
    </button>
    <p class="muted">
      if previewed is some(voyage) { "That makes it {words.moment(voyage.cutoff())}. " }
      "The port's is {@port_hours} h."
    </p>
  </div>
}

// A real departure would start the sailing's own form afresh, so that has to be dealt with first.
view Departure(id: VoyageId, voyage: Voyage, has_unsaved_changes: Bool, on.record) {
  <div class="card departure">
    <p>
      if voyage.is_confirmed {
        "It's confirmed to have left on {words.moment(voyage.departs)}."
      } else {
        "It's presumed to have left on {words.moment(voyage.departs)}. "
        "If it hasn't, give it a departure that's still to come, or cancel it."
      }
    </p>
    if not voyage.is_confirmed or not desk.register.unmarked_on(id).is_empty() {
      <DepartureButton voyage={voyage} disabled={has_unsaved_changes} on.click={on.record()}/>
    }
  </div>
}
