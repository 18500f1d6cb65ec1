import router
import ../desk
import ../edits { Question }
import ../forms/common { MomentInput, RecordButtons }
import ../forms/departure_form { DepartureButton, DepartureForm }
import ../forms/voyage_form { EditVoyageForm }
import ../frame { Frame, NotFound }
import ../parts/impact_report { Preview, PreviewReport }
import ../parts/labels { OwnCutoff, StageBadge, Unconfirmed }
import ../rules/impact { Impact }
import ../rules/register { Change }
import ../rules/voyages { CutoffHours, Voyage, VoyageId }
import ../rules/words
import ../unsaved

view SailingScreen(number: Int) at "/sailings/{number}" in Frame {
  var is_recording = false

  id = VoyageId(number)

  if desk.register.voyages.get(id) is some(voyage) {
    <Heading id={id} voyage={voyage}/>
    <Reschedule id={id} saved={voyage} key={Dates(voyage)} on.record={@is_recording = true}/>
    if @is_recording {
      <DepartureForm id={id} saved={voyage} on.close={@is_recording = false}/>
    }
  } else {
    <NotFound what="sailing"/>
  }
}

view Heading(id: VoyageId, voyage: Voyage) {
  var is_editing = false

  fn remove() {
    if edits.attempt([:remove_voyage(id)], "Removed {voyage.vessel}.") {
      router.replace("/sailings")
    }
  }

  <title>{voyage.vessel}</title>
  <header>
    <hgroup>
      <h1>{voyage.vessel}</h1>
      <p>
        <StageBadge stage={voyage.stage(desk.now)}/>
        if voyage.is_presumed(desk.now) { <Unconfirmed/> }
        " {labels.lane((voyage.from, voyage.to))} · Cutoff {words.moment(voyage.cutoff())}"
        if voyage.has_own_cutoff { <OwnCutoff/> }
      </p>
    </hgroup>
    <RecordButtons on.edit={@is_editing = true} on.remove={remove()}/>
  </header>
  if @is_editing {
    <EditVoyageForm id={id} saved={voyage} on.close={@is_editing = false}/>
  }
}

// Unlike a voyage's, these may be in the wrong order while they're being typed.
data Dates { departs: Moment, arrives: Moment, is_canceled: Bool }

fn Dates.new(voyage: Voyage) -> Dates {
  Dates { departs: voyage.departs, arrives: voyage.arrives, is_canceled: voyage.is_canceled }
}

// What the cutoff's field asks for, with its text just as it was typed.
type CutoffEntry =
  | unchanged
  | ports(Text)  // The field is blank, which asks for the port's hours.
  | own(Text)    // These are to be its own hours, if they can be read.

// What saving the form would do.
type Plan { preview: Preview, changes: List<Change> = [], is_recall: Bool = false }
  // So only a recall needs a question, by the claims in app.stet.
  claim every it in @changes {
    it is :save_voyage(_, _) | :set_cutoff(_, _) or (it is :recall(_, _) and @is_recall)
  }

fn Plan.new(id: VoyageId, saved: Voyage, dates: Dates, cutoff: CutoffEntry) -> Plan {
  if dates.arrives <= dates.departs {
    return Plan { preview: :refused("It has to arrive after it departs.") }
  }

  voyage = Voyage {
    ..saved,
    departs: dates.departs,
    arrives: dates.arrives,
    is_canceled: dates.is_canceled,
  }

  // The dates go first, since a ship has to be back in port before its cutoff can change.
  var changes = List<Change>()
  is_recall = saved.is_presumed(desk.now) and (dates.is_canceled or dates.departs > desk.now)
  if is_recall {
    changes.push(:recall(id, voyage))
  } else if voyage != saved {
    changes.push(:save_voyage(id, voyage))
  }

  match cutoff {
    :unchanged => {}
    :ports(_) => changes.push(:set_cutoff(id, none))
    :own(typed) => {
      hours = read_hours(typed)
        else return Plan { preview: :refused("Enter its cutoff in whole hours, from 0 to 720.") }

      changes.push(:set_cutoff(id, hours))
    }
  }

  Plan { preview: Preview(changes), changes, is_recall }
}

fn read_hours(typed: Str) -> CutoffHours? { CutoffHours.of(try typed.trim().to_int()) }

fn never_left(voyage: Voyage) -> Question {
  Question {
    title: "Did {voyage.vessel} never leave?",
    detail: "It's presumed to have left on {words.moment(voyage.departs)}. Its cargo may open again.",
    accept: "Yes, it never left",
    retry: "Save again.",
  }
}

view Reschedule(id: VoyageId, saved: Voyage, on.record) {
  var dates = Dates(saved)
  var cutoff = CutoffEntry.unchanged
  live is_changed = @dates != Dates(saved) or @cutoff != :unchanged
  live has_left = saved.has_departed(desk.now)
  live plan = Plan(id, saved, @dates, @cutoff)
  live slip = (@dates.arrives - saved.arrives) / 24h

  task guard_dates {
    run while @is_changed

    await unsaved.guard("Leave without saving this sailing's changes?")
  }

  fn slip_by(days: Int) {
    @dates.arrives = saved.arrives + days * 24h
    if not @has_left { @dates.departs = saved.departs + days * 24h }
  }

  fn discard() {
    @dates = Dates(saved)
    @cutoff = :unchanged
  }

  fn save() {
    Plan { preview, changes, is_recall } = copy @plan
    :accepted(changed) = preview else return
    impact = Impact(id, desk.register, changed, desk.now)
    toast = "Saved the changes to {saved.vessel}."
    is_saved = if is_recall {
      await edits.ask_first(never_left(saved), changes, toast)
    } else {
      edits.attempt(changes, toast)
    }

    if not is_saved { return }
    @cutoff = :unchanged
    if not impact.broken.is_empty() or impact.lost_promises() > 0 { router.push("/disruptions") }
  }

  if @has_left {
    <Departure id={id} voyage={saved} has_unsaved_changes={@is_changed} on.record={on.record()}/>
  }
  <form class="card reschedule" on.submit={await save()}>
    <label class="slip">
      <span>
        if @has_left { "Delay the arrival " } else { "Slip this sailing " }
        <output>{@slip.with_noun("day", "days")}</output>
      </span>
      <input
        type="range"
        aria-label="Days of delay"
        min="0"
        max="21"
        value={@slip}
        on.input={slip_by(value)}
      />
    </label>
    <MomentInput label="Departure" moment={edit @dates.departs}/>
    <MomentInput label="Arrival" moment={edit @dates.arrives}/>
    <CutoffField
      saved={saved}
      previewed={if @plan.preview is :accepted(changed) { changed.voyages.get(id) } else { none }}
      entry={edit @cutoff}
    />
    <footer>
      if not saved.is_confirmed {
        <label><input type="checkbox" checked={edit @dates.is_canceled}/>"Canceled"</label>
      }
      <span class="warning unsaved">
        if @is_changed { "This is a preview, and isn't saved yet." }
      </span>
      <button type="button" class="end" disabled={not @is_changed} on.click={discard()}>
        "Discard"
      </button>
      <button class="primary" disabled={not @is_changed or @plan.preview is :refused(_)}>
        "Save changes"
      </button>
    </footer>
  </form>
  <PreviewReport voyage={id} preview={@plan.preview}/>
}

// The field is blank unless the cutoff is its own, so that the port's hours can be entered as that.
view CutoffField(saved: Voyage, previewed: Voyage?, edit entry: CutoffEntry) {
  live port_hours = desk.register.ports[saved.from].cutoff_hours
  live saved_text = if saved.has_own_cutoff { "{saved.cutoff_hours}" } else { "" }
  live is_like_port = not saved.has_own_cutoff and saved.cutoff_hours == @port_hours
  live text = match @entry {
    :unchanged => @saved_text
    :ports(typed) | :own(typed) => typed
  }

  fn enter(typed: Str) {
    @entry = if typed == @saved_text {
      :unchanged
    } else if typed.is_blank() {
      :ports(typed)
    } else {
      :own(typed)
    }
  }

  <div class="own-cutoff">
    <label>
      "Own cutoff, in hours before departure"
      <input
        inputmode="numeric"
        placeholder="{previewed?.cutoff_hours else saved.cutoff_hours}"
        value={@text}
        on.input={enter(value)}
      />
    </label>
    <button
      type="button"
      disabled={@entry is :ports(_) or (@entry == :unchanged and @is_like_port)}
      on.click={@entry = if @is_like_port { :unchanged } else { :ports("") }}
    >
      "Use the port's cutoff"
    </button>
    <p class="muted">
      if previewed is some(voyage) { "That makes it {words.moment(voyage.cutoff())}. " }
      "The port's is {@port_hours} h."
    </p>
  </div>
}

// A real departure would start the sailing's own form afresh, so that has to be dealt with first.
view Departure(id: VoyageId, voyage: Voyage, has_unsaved_changes: Bool, on.record) {
  <div class="card departure">
    <p>
      if voyage.is_confirmed {
        "It's confirmed to have left on {words.moment(voyage.departs)}."
      } else {
        "It's presumed to have left on {words.moment(voyage.departs)}. "
        "If it hasn't, give it a departure that's still to come, or cancel it."
      }
    </p>
    if not voyage.is_confirmed or not desk.register.unmarked_on(id).is_empty() {
      <DepartureButton voyage={voyage} disabled={has_unsaved_changes} on.click={on.record()}/>
    }
  </div>
}
