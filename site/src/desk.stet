// The page's state: the register that's saved in this browser, and the time.
import calls
import storage
import widgets/dialog
import widgets/toasts
import ./history
import ./letters
import ./rules/forecasts
import ./rules/news { Letters }
import ./rules/notices
import ./rules/register { Change, Register }
import ./rules/sample { sample }

pub const register_key = "register"

pub var now = Clock.now()

// The sample stands in until the first change, and so is fresh on every visit until then.
var first_visit = sample(Clock.now())

live saved =
  storage.slot(register_key, @first_visit, area: :unsent, on.outside_change: history.forget())

pub live register = @saved.value
pub live is_untouched = @saved.found is none
pub live is_unreadable = @saved.is_unreadable
pub live is_unsaved = @saved.has_failed

// Those that need attention come first.
pub live containers = @register.containers.keys()
  .sorted_by(id => (Int(forecasts.progress(@register, id, @now)), Int(id)))

pub live to_rebook = @containers.filter(id => forecasts.should_rebook(@register, id, @now))
pub live to_confirm = @register.to_confirm(@now)
pub live drafts = notices.drafts(@register, @now)

task keep_time {
  loop {
    await sleep(1m)
    @now = Clock.now()
  }
}

// This tab may not have heard yet of what another has saved.
pub fn read_again() { @saved.read_again() }

// The time is otherwise up to a minute behind.
pub fn catch_up() {
  read_again()
  @now = Clock.now()
}

// No rule of an edit applies to this, so app.stet says who may call it.
pub fn put(whole: Register) { @saved.set(whole) }

// All of the changes are made, or none. They're checked against what's saved and the present time,
// since the screen may be behind on either.
fn commit(changes: [Change], news: Str) {
  moment = Clock.now()
  @now = moment
  before = @saved.change(it => {
    changed = it.after(changes, moment)
    replace(edit it, changed)
  })

  history.record(before)
  history.announce(news)
}

// This is for a button. A refusal is shown in a toast.
pub fn attempt(change: Change, news: Str) -> ignorable Bool { attempt_all([change], news) }

pub fn attempt_all(changes: [Change], news: Str) -> Bool {
  commit(changes, news) catch refusal {
    toasts.show(refusal.message(), kind: :error)
    return false
  }

  true
}

pub fn ask_to_remove(change: Change, question: Str, detail: Str, news: Str) -> Bool {
  await ask_first([change], question, detail, "Remove it", "Remove it again.", news)
}

// This asks first, unless the changes would be refused anyway.
pub fn ask_first(
  changes: [Change],
  question: Str,
  detail: Str,
  accept: Str,
  retry: Str,
  news: Str,
) -> Bool {
  seen = copy @register
  _ = seen.after(changes, Clock.now()) catch refusal {
    toasts.show(refusal.message(), kind: :error)
    return false
  }

  if not await dialog.confirm(question, detail, accept: accept, is_destructive: true) {
    return false
  }

  // The yes was only to what the question said.
  @saved.read_again()
  if @register != seen {
    toasts.show("Another tab has just changed the register. {retry}", kind: :error)
    return false
  }

  attempt_all(changes, news)
}

// This is for a form, which shows a refusal at its end and keeps what was typed.
pub fn submit(changes: [Change], news: Str) {
  // The form may have picked an id for a new record that another tab has just used.
  seen = copy @register
  @saved.read_again()
  if @register != seen {
    fail calls.invalid("Another tab has just changed the register. Save again.")
  }

  commit(changes, news) catch refusal { fail calls.invalid(refusal.message()) }
}

pub fn replace_register(replacement: Register) {
  catch_up()
  history.record_replacement(@register)
  letters.replace_all(Letters())
  put(replacement)
  history.announce("The register has been replaced.")
}
