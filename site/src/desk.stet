// The page's state: the register that's saved in this browser, and the time. The screens read it
// here, and change it through edits.stet.
import storage
import ./history
import ./rules/forecasts
import ./rules/notices
import ./rules/register { Change, Register }
import ./rules/sample { sample }

pub const register_key = "register"

pub var now = Clock.now()

// The sample stands in until the first change, and so is fresh on every visit until then.
var first_visit = sample(Clock.now())

live saved =
  storage.slot(register_key, @first_visit, area: :unsent, on.outside_change: history.forget())

pub live register = @saved.value
pub live is_untouched = @saved.found is none
pub live is_unreadable = @saved.is_unreadable
pub live is_unsaved = @saved.has_failed

// Those that need attention come first.
pub live containers = @register.containers.keys()
  .sorted_by(id => (Int(forecasts.progress(@register, id, @now)), Int(id)))

pub live to_rebook = @containers.filter(id => forecasts.should_rebook(@register, id, @now))
pub live to_confirm = @register.to_confirm(@now)
pub live drafts = notices.drafts(@register, @now)

task keep_time {
  loop {
    await sleep(1m)
    @now = Clock.now()
  }
}

// This tab may not have heard yet of what another has saved.
pub fn read_again() { @saved.read_again() }

// The time is otherwise up to a minute behind.
pub fn catch_up() {
  read_again()
  @now = Clock.now()
}

// No rule of an edit applies to this, so app.stet says who may call it.
pub fn put(whole: Register) { @saved.set(whole) }

// All of the changes are made, or none. They're checked against what's saved and the present time,
// since the screen may be behind on either. Returns the register as it was.
pub fn commit(changes: [Change]) -> Register {
  moment = Clock.now()
  @now = moment
  @saved.change(it => {
    changed = it.after(changes, moment)
    replace(edit it, changed)
  })
}
