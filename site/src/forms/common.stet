// The pieces that the forms share.
import calls
import icons { Icon }
import time
import widgets/dialog
import widgets/shortcuts
import ../commands
import ../desk
import ../rules/voyages { PortCode }
import ../unsaved

// Neither a stray click outside it, nor Back, a jump or a reload, throws away what has been typed.
pub view FormDialog(title: Str, on.close, children: view()) {
  var has_entries = false

  // A key press never leaves a dialog, so the frame wouldn't hear Ctrl+K.
  var listener = shortcuts.Listener()

  task guard_entries {
    run while @has_entries

    await unsaved.guard("Leave without saving this form?")
  }

  <dialog.AlertDialog
    aria-label={title}
    on.input={@has_entries = true}
    on.keydown={
      if @listener.press(event, [commands.search]) is some(chosen) { commands.perform(chosen) }
    }
    on.close={on.close()}
  >
    <h2>{title}</h2>
    children()
  </dialog.AlertDialog>
}

pub view FormButtons(on.cancel) {
  <footer>
    <button type="button" on.click={on.cancel()}>"Cancel"</button>
    <button class="primary">"Save"</button>
  </footer>
}

pub view AddButton(label: Str, on.click) {
  <button class="primary" on.click={on.click()}><Icon name={icons.plus}/>{label}</button>
}

pub view RecordButtons(on.edit, on.remove) {
  <div class="row">
    <button on.click={on.edit()}><Icon name={icons.pencil}/>"Edit"</button>
    <button class="ghost" on.click={on.remove()}><Icon name={icons.trash_2}/>"Remove"</button>
  </div>
}

pub view IconButton(icon: icons.Drawing, label: Str, ...button) {
  <button class="ghost icon small" aria-label={label} data-tip={label} ...>
    <Icon name={icon}/>
  </button>
}

pub data Lane { from: PortCode, to: PortCode }

pub fn Lane.check(self) {
  if @from == @to {
    fail calls.invalid("Choose a different port.", field: "lane.to")
  }
}

pub view LaneFields(lane: (PortCode, PortCode)?) {
  <div class="pair">
    <label>"From" <PortSelect name="lane.from" initial={lane?.0}/></label>
    <label>"To" <PortSelect name="lane.to" initial={lane?.1}/></label>
  </div>
  if desk.register.ports.size < 2 {
    <p class="alert warning">"Add two ports in "<a href="/setup">"Setup"</a>" first."</p>
  }
}

view PortSelect(name: HtmlName, initial: PortCode?) {
  <select name={name} required value={if initial is some(code) { code } else { "" }}>
    <option value="">"Choose a port"</option>
    for code, port in desk.register.ports key code { <option value={code}>{port.name}</option> }
  </select>
}

pub data When { date: time.Date, clock: time.TimeOfDay }

pub fn When.moment(self) -> Moment { @date.at(@clock) }

pub view WhenFields(name: Literal, label: Str, initial: Moment) {
  <div class="pair">
    <label>"{label} date" <input type="date" name="{name}.date" value={time.date(initial)}/></label>
    <label>
      "{label} time (UTC)"
      <input type="time" name="{name}.clock" value={time.time_of_day(initial)}/>
    </label>
  </div>
}

// A datetime-local field would be read in the device's time zone, and not in UTC.
pub view MomentInput(label: Str, edit moment: Moment) {
  live date = time.date(@moment)
  live clock = time.time_of_day(@moment)

  <div class="moment">
    <label>
      "{label} date"
      <input type="date" required value={@date} on.input={@moment = value.at(@clock)}/>
    </label>
    <label>
      "Time (UTC)"
      <input
        type="time"
        required
        aria-label="{label} time"
        value={@clock}
        on.input={@moment = @date.at(value)}
      />
    </label>
  </div>
}
