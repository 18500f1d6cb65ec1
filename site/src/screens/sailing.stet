import router
import time
import ../desk
import ../forms/common { RecordButtons }
import ../forms/voyage_form { EditVoyageForm }
import ../frame { Frame, NotFound }
import ../parts/impact_report { ImpactReport }
import ../parts/labels { StageBadge }
import ../rules/impact { Impact }
import ../rules/register { Change, Register }
import ../rules/voyages { Voyage, VoyageId }
import ../rules/words
import ../unsaved

view SailingScreen(number: Int) at "/sailings/{number}" in Frame {
  id = VoyageId(number)

  if desk.register.voyages.get(id) is some(voyage) {
    <Heading id={id} voyage={voyage}/>
    <Reschedule id={id} saved={voyage} key={Dates(voyage)}/>
  } else {
    <NotFound what="sailing"/>
  }
}

view Heading(id: VoyageId, voyage: Voyage) {
  var is_editing = false

  fn remove() {
    if desk.attempt(:remove_voyage(id), "Removed {voyage.vessel}.") { router.replace("/sailings") }
  }

  <title>{voyage.vessel}</title>
  <header>
    <hgroup>
      <h1>{voyage.vessel}</h1>
      <p>
        <StageBadge stage={voyage.stage(desk.now)}/>
        " {labels.lane((voyage.from, voyage.to))} · Cutoff {words.moment(voyage.cutoff())}"
      </p>
    </hgroup>
    <RecordButtons on.edit={@is_editing = true} on.remove={remove()}/>
  </header>
  if @is_editing {
    <EditVoyageForm id={id} saved={voyage} on.close={@is_editing = false}/>
  }
}

// Unlike a voyage's, these may be in the wrong order while they're being typed.
data Dates { departs: Moment, arrives: Moment, is_canceled: Bool }

fn Dates.new(voyage: Voyage) -> Dates {
  Dates { departs: voyage.departs, arrives: voyage.arrives, is_canceled: voyage.is_canceled }
}

fn is_recall(saved: Voyage, dates: Dates) -> Bool {
  saved.is_presumed(desk.now) and (dates.is_canceled or dates.departs > desk.now)
}

type Preview = accepted(Register) | refused(Text)

fn preview_of(id: VoyageId, saved: Voyage, dates: Dates) -> Preview {
  if dates.arrives <= dates.departs { return :refused("It has to arrive after it departs.") }
  voyage = Voyage {
    ..saved,
    departs: dates.departs,
    arrives: dates.arrives,
    is_canceled: dates.is_canceled,
  }

  change: Change = if is_recall(saved, dates) {
    :recall(id, voyage)
  } else {
    :save_voyage(id, voyage)
  }

  changed = desk.register.after([change], desk.now) catch refusal {
    return :refused(refusal.message())
  }

  :accepted(changed)
}

view Reschedule(id: VoyageId, saved: Voyage) {
  var dates = Dates(saved)
  live is_changed = @dates != Dates(saved)
  live has_left = saved.has_departed(desk.now)
  live preview = preview_of(id, saved, @dates)
  live slip = (@dates.arrives - saved.arrives) / 24h

  task guard_dates {
    run while @is_changed

    await unsaved.guard("Leave without saving this sailing's changes?")
  }

  fn slip_by(days: Int) {
    @dates.arrives = saved.arrives + days * 24h
    if not @has_left { @dates.departs = saved.departs + days * 24h }
  }

  fn save() {
    :accepted(changed) = copy @preview else return
    impact = Impact(id, desk.register, changed, desk.now)
    news = "Saved the changes to {saved.vessel}."
    is_saved = if is_recall(saved, @dates) {
      await desk.ask_first(
        :recall(id, changed.voyages[id]),
        "Did {saved.vessel} never leave?",
        "It's presumed to have left on {words.moment(saved.departs)}. Its cargo may open again.",
        "Yes, it never left",
        "Save again.",
        news,
      )
    } else {
      desk.attempt(:save_voyage(id, changed.voyages[id]), news)
    }

    if is_saved and (not impact.broken.is_empty() or impact.lost_promises() > 0) {
      router.push("/disruptions")
    }
  }

  <form class="card reschedule" on.submit={await save()}>
    <label class="slip">
      <span>
        if @has_left { "Delay the arrival " } else { "Slip this sailing " }
        <output>{@slip.with_noun("day", "days")}</output>
      </span>
      <input
        type="range"
        aria-label="Days of delay"
        min="0"
        max="21"
        value={@slip}
        on.input={slip_by(value)}
      />
    </label>
    <MomentInput label="Departure" moment={edit @dates.departs}/>
    <MomentInput label="Arrival" moment={edit @dates.arrives}/>
    <footer>
      if not saved.is_confirmed {
        <label><input type="checkbox" checked={edit @dates.is_canceled}/>"Canceled"</label>
      }
      <span class="warning unsaved">
        if @is_changed { "This is a preview, and isn't saved yet." }
      </span>
      <button type="button" class="end" disabled={not @is_changed} on.click={@dates = Dates(saved)}>
        "Discard"
      </button>
      <button class="primary" disabled={not @is_changed or @preview is :refused(_)}>
        "Save changes"
      </button>
    </footer>
  </form>
  <section>
    match @preview {
      :accepted(changed) => <ImpactReport
        impact={Impact(id, desk.register, changed, desk.now)}
        register={changed}
      />
      :refused(reason) => <p role="alert" class="alert danger">{reason}</p>
    }
  </section>
}

// A datetime-local field would be read in the device's time zone, and not in UTC.
view MomentInput(label: Str, edit moment: Moment) {
  live date = time.date(@moment)
  live clock = time.time_of_day(@moment)

  <div class="moment">
    <label>
      "{label} date"
      <input type="date" required value={@date} on.input={@moment = value.at(@clock)}/>
    </label>
    <label>
      "Time (UTC)"
      <input
        type="time"
        required
        aria-label="{label} time"
        value={@clock}
        on.input={@moment = @date.at(value)}
      />
    </label>
  </div>
}
