// The page's state: the register that's saved in this browser, and the time.
import calls
import storage
import unicode
import extra/undo
import widgets/dialog
import widgets/toasts
import ./rules/forecasts
import ./rules/news { Letter, Letters }
import ./rules/notices
import ./rules/older_notices
import ./rules/register { Change, Register }
import ./rules/sample { sample }

pub const register_key = "register"

// The register and its letters as they were, until a change was made or undone.
data Version { register: Register, letters: Letters, edition: Int, until: Moment }

pub var now = Clock.now()
var history = undo.History<Version>.new(max_steps: 50)

// This counts the replacements of the whole register that this tab has made and not undone.
var edition = 0

// The sample stands in until the first change, and so is fresh on every visit until then.
var first_visit = sample(Clock.now())

live saved =
  storage.slot(register_key, @first_visit, area: :unsent, on.outside_change: forget_history())

live saved_letters = storage.slot("letters", Letters(), area: :unsent)

pub live register = @saved.value
pub live is_untouched = @saved.found is none
pub live is_unreadable = @saved.is_unreadable
pub live is_unsaved = @saved.has_failed
pub live can_undo = @history.can_undo()
pub live can_redo = @history.can_redo()

// Those that need attention come first.
pub live containers = @register.containers.keys()
  .sorted_by(id => (Int(forecasts.progress(@register, id, @now)), Int(id)))

pub live to_rebook = @containers.filter(id => forecasts.should_rebook(@register, id, @now))
pub live to_confirm = @register.to_confirm(@now)
pub live drafts = notices.drafts(@register, @now)

task keep_time {
  loop {
    await sleep(1m)
    @now = Clock.now()
  }
}

// This comes before any edit, so that an older letter doesn't take on a later promise.
task fill_in_letters {
  run while not @is_unreadable

  var filled = copy @saved_letters.value
  for _, edit letter in filled { older_notices.fill_in(edit letter, @register) }

  set_letters(filled)
}

fn set_letters(letters: Letters) {
  if letters != @saved_letters.value { @saved_letters.set(letters) }
}

pub fn letter_to(customer: Str) -> Letter? { @saved_letters.value.get(unicode.name_key(customer)) }

pub fn keep_letter(customer: Str, letter: Letter) {
  @saved_letters.change(it => it[unicode.name_key(customer)] = letter)
}

pub fn drop_letter(customer: Str) {
  @saved_letters.change(it => { _ = it.swap_remove(unicode.name_key(customer)) })
}

// All of the changes are made, or none. They're checked against what's saved and the present time,
// since the screen may be behind on either.
fn commit(changes: [Change], news: Str) {
  moment = Clock.now()
  @now = moment
  before = @saved.change(it => {
    changed = it.after(changes, moment)
    replace(edit it, changed)
  })

  @history.record(version_of(before))
  announce(news)
}

fn version_of(register: Register) -> Version {
  @saved_letters.read_again()
  Version { register, letters: @saved_letters.value, edition: @edition, until: @now }
}

// Only the latest change has a toast, so that its button can't undo some other one.
action announce(news: Text) {
  restart if running

  if await toasts.show_with_button(news, "Undo this", kind: :success) {
    step_history(is_back: true)
  }
}

fn forget_history() {
  @history.clear()
  announce.stop()
}

// This is for a button. A refusal is shown in a toast.
pub fn attempt(change: Change, news: Str) -> ignorable Bool { attempt_all([change], news) }

pub fn attempt_all(changes: [Change], news: Str) -> Bool {
  commit(changes, news) catch refusal {
    toasts.show(refusal.message(), kind: :error)
    return false
  }

  true
}

pub fn ask_to_remove(change: Change, question: Str, detail: Str, news: Str) -> Bool {
  await ask_first([change], question, detail, "Remove it", "Remove it again.", news)
}

// This asks first, unless the changes would be refused anyway.
pub fn ask_first(
  changes: [Change],
  question: Str,
  detail: Str,
  accept: Str,
  retry: Str,
  news: Str,
) -> Bool {
  seen = copy @register
  _ = seen.after(changes, Clock.now()) catch refusal {
    toasts.show(refusal.message(), kind: :error)
    return false
  }

  if not await dialog.confirm(question, detail, accept: accept, is_destructive: true) {
    return false
  }

  // The yes was only to what the question said.
  @saved.read_again()
  if @register != seen {
    toasts.show("Another tab has just changed the register. {retry}", kind: :error)
    return false
  }

  attempt_all(changes, news)
}

// This is for a form, which shows a refusal at its end and keeps what was typed.
pub fn submit(changes: [Change], news: Str) {
  // The form may have picked an id for a new record that another tab has just used.
  seen = copy @register
  @saved.read_again()
  if @register != seen {
    fail calls.invalid("Another tab has just changed the register. Save again.")
  }

  commit(changes, news) catch refusal { fail calls.invalid(refusal.message()) }
}

pub fn replace_register(replacement: Register) {
  @saved.read_again()
  @now = Clock.now()
  @history.record(version_of(@register))
  @edition += 1
  set_letters(Letters())
  @saved.set(replacement)
  announce("The register has been replaced.")
}

// This tab may have the only copy of the last register that could be read, so that's saved instead.
pub fn discard_saved_text() {
  shown = copy @saved.found
  _ = Storage.set(:unsent, register_key, none)
  @saved.read_again()
  if shown is some(register) { @saved.set(register) }
}

pub fn undo_change() {
  announce.stop()
  step_history(is_back: true)
}

pub fn redo_change() {
  announce.stop()
  step_history(is_back: false)
}

// Undo would be a way round the rules if it could reach back past a cutoff or a departure.
fn step_history(is_back: Bool) {
  @saved.read_again()
  @now = Clock.now()
  var version = version_of(@register)
  has_step = if is_back { @history.undo(edit version) } else { @history.redo(edit version) }
  if not has_step { return }
  if @register.has_moved_on(version.until, @now)
      or version.register.has_moved_on(version.until, @now) {
    @history.clear()
    toasts.show("It's too late for that, since a cutoff or a departure has passed.", kind: :error)
    return
  }

  @saved.set(version.register)

  // Typing isn't a step, so the letters only go back along with a whole register.
  if version.edition != @edition {
    @edition = version.edition
    set_letters(version.letters)
  }

  toasts.show(if is_back { "Undone." } else { "Redone." })
}
