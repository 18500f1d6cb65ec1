import router
import ../desk
import ../forms/common { MomentInput, RecordButtons }
import ../forms/departure_form { DepartureButton, DepartureForm }
import ../forms/voyage_form { EditVoyageForm }
import ../frame { Frame, NotFound }
import ../parts/impact_report { Preview, PreviewReport }
import ../parts/labels { StageBadge, Unconfirmed }
import ../rules/impact { Impact }
import ../rules/register { Change }
import ../rules/voyages { Voyage, VoyageId }
import ../rules/words
import ../unsaved

view SailingScreen(number: Int) at "/sailings/{number}" in Frame {
  var is_recording = false

  id = VoyageId(number)

  if desk.register.voyages.get(id) is some(voyage) {
    <Heading id={id} voyage={voyage}/>
    <Reschedule id={id} saved={voyage} key={Dates(voyage)} on.record={@is_recording = true}/>
    if @is_recording {
      <DepartureForm id={id} saved={voyage} on.close={@is_recording = false}/>
    }
  } else {
    <NotFound what="sailing"/>
  }
}

view Heading(id: VoyageId, voyage: Voyage) {
  var is_editing = false

  fn remove() {
    if desk.attempt(:remove_voyage(id), "Removed {voyage.vessel}.") { router.replace("/sailings") }
  }

  <title>{voyage.vessel}</title>
  <header>
    <hgroup>
      <h1>{voyage.vessel}</h1>
      <p>
        <StageBadge stage={voyage.stage(desk.now)}/>
        if voyage.is_presumed(desk.now) { <Unconfirmed/> }
        " {labels.lane((voyage.from, voyage.to))} · Cutoff {words.moment(voyage.cutoff())}"
      </p>
    </hgroup>
    <RecordButtons on.edit={@is_editing = true} on.remove={remove()}/>
  </header>
  if @is_editing {
    <EditVoyageForm id={id} saved={voyage} on.close={@is_editing = false}/>
  }
}

// Unlike a voyage's, these may be in the wrong order while they're being typed.
data Dates { departs: Moment, arrives: Moment, is_canceled: Bool }

fn Dates.new(voyage: Voyage) -> Dates {
  Dates { departs: voyage.departs, arrives: voyage.arrives, is_canceled: voyage.is_canceled }
}

fn is_recall(saved: Voyage, dates: Dates) -> Bool {
  saved.is_presumed(desk.now) and (dates.is_canceled or dates.departs > desk.now)
}

fn preview_of(id: VoyageId, saved: Voyage, dates: Dates) -> Preview {
  if dates.arrives <= dates.departs { return :refused("It has to arrive after it departs.") }
  voyage = Voyage {
    ..saved,
    departs: dates.departs,
    arrives: dates.arrives,
    is_canceled: dates.is_canceled,
  }

  change: Change = if is_recall(saved, dates) {
    :recall(id, voyage)
  } else {
    :save_voyage(id, voyage)
  }

  Preview([change])
}

view Reschedule(id: VoyageId, saved: Voyage, on.record) {
  var dates = Dates(saved)
  live is_changed = @dates != Dates(saved)
  live has_left = saved.has_departed(desk.now)
  live preview = preview_of(id, saved, @dates)
  live slip = (@dates.arrives - saved.arrives) / 24h

  task guard_dates {
    run while @is_changed

    await unsaved.guard("Leave without saving this sailing's changes?")
  }

  fn slip_by(days: Int) {
    @dates.arrives = saved.arrives + days * 24h
    if not @has_left { @dates.departs = saved.departs + days * 24h }
  }

  fn save() {
    :accepted(changed) = copy @preview else return
    impact = Impact(id, desk.register, changed, desk.now)
    news = "Saved the changes to {saved.vessel}."
    is_saved = if is_recall(saved, @dates) {
      await desk.ask_first(
        :recall(id, changed.voyages[id]),
        "Did {saved.vessel} never leave?",
        "It's presumed to have left on {words.moment(saved.departs)}. Its cargo may open again.",
        "Yes, it never left",
        "Save again.",
        news,
      )
    } else {
      desk.attempt(:save_voyage(id, changed.voyages[id]), news)
    }

    if is_saved and (not impact.broken.is_empty() or impact.lost_promises() > 0) {
      router.push("/disruptions")
    }
  }

  if @has_left {
    <Departure id={id} voyage={saved} has_unsaved_dates={@is_changed} on.record={on.record()}/>
  }
  <form class="card reschedule" on.submit={await save()}>
    <label class="slip">
      <span>
        if @has_left { "Delay the arrival " } else { "Slip this sailing " }
        <output>{@slip.with_noun("day", "days")}</output>
      </span>
      <input
        type="range"
        aria-label="Days of delay"
        min="0"
        max="21"
        value={@slip}
        on.input={slip_by(value)}
      />
    </label>
    <MomentInput label="Departure" moment={edit @dates.departs}/>
    <MomentInput label="Arrival" moment={edit @dates.arrives}/>
    <footer>
      if not saved.is_confirmed {
        <label><input type="checkbox" checked={edit @dates.is_canceled}/>"Canceled"</label>
      }
      <span class="warning unsaved">
        if @is_changed { "This is a preview, and isn't saved yet." }
      </span>
      <button type="button" class="end" disabled={not @is_changed} on.click={@dates = Dates(saved)}>
        "Discard"
      </button>
      <button class="primary" disabled={not @is_changed or @preview is :refused(_)}>
        "Save changes"
      </button>
    </footer>
  </form>
  <PreviewReport voyage={id} preview={@preview}/>
}

// A real departure would start the sailing's own form afresh, so that has to be dealt with first.
view Departure(id: VoyageId, voyage: Voyage, has_unsaved_dates: Bool, on.record) {
  <div class="card departure">
    <p>
      if voyage.is_confirmed {
        "It's confirmed to have left on {words.moment(voyage.departs)}."
      } else {
        "It's presumed to have left on {words.moment(voyage.departs)}. "
        "If it hasn't, give it a departure that's still to come, or cancel it."
      }
    </p>
    if not voyage.is_confirmed or not desk.register.unmarked_on(id).is_empty() {
      <DepartureButton voyage={voyage} disabled={has_unsaved_dates} on.click={on.record()}/>
    }
  </div>
}
