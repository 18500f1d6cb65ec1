// How the screens change the register. A button calls `attempt` or `ask_first`, and a form calls
// `submit`. Each makes its changes as one step of Undo, and then shows `toast`.
import calls
import widgets/dialog
import widgets/toasts
import ./desk
import ./history
import ./letters
import ./rules/news { Letters }
import ./rules/register { Change, Register }

// `accept` is the label of the yes. `retry` says what to do if another tab gets there first.
pub data Question { title: Text, detail: Text, accept: Text, retry: Text }

// A refusal is shown in a toast.
pub fn attempt(changes: [Change], toast: Str) -> ignorable Bool {
  make(changes, toast) catch refusal { return refuse(refusal.message()) }
  true
}

// This doesn't ask if the changes would be refused anyway.
pub fn ask_first(question: Question, changes: [Change], toast: Str) -> Bool {
  seen = copy desk.register
  _ = seen.after(changes, Clock.now()) catch refusal { return refuse(refusal.message()) }
  is_accepted = await dialog.confirm(
    question.title,
    question.detail,
    accept: question.accept,
    is_destructive: true,
  )
  if not is_accepted { return false }

  // The yes was only to what the question said.
  if conflict_since(seen, question.retry) is some(conflict) { return refuse(conflict) }
  attempt(changes, toast)
}

// The form shows a refusal at its end, and keeps what was typed.
pub fn submit(changes: [Change], toast: Str) {
  // The form may have picked an id for a new record that another tab has just used.
  seen = copy desk.register
  if conflict_since(seen, "Save again.") is some(conflict) { fail calls.invalid(conflict) }
  make(changes, toast) catch refusal { fail calls.invalid(refusal.message()) }
}

pub fn replace_register(replacement: Register) {
  desk.catch_up()
  history.record_replacement(desk.register)
  letters.replace_all(Letters())
  desk.put(replacement)
  history.announce("The register has been replaced.")
}

fn make(changes: [Change], toast: Str) {
  history.record(desk.commit(changes))
  history.announce(toast)
}

fn refuse(reason: Str) -> Bool {
  toasts.show(reason, kind: :error)
  false
}

// Returns none if what's saved is still the register that was seen.
fn conflict_since(seen: Register, retry: Str) -> Text? {
  desk.read_again()
  if desk.register == seen { none } else { "Another tab has just changed the register. {retry}" }
}
