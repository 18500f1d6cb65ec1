// Undo and Redo, for the changes that this tab has made.
import extra/undo
import widgets/toasts
import ./desk
import ./letters
import ./rules/news { Letters }
import ./rules/register { Register }

// The register and its letters as they were, until a change was made or undone.
data Version { register: Register, letters: Letters, edition: Int, until: Moment }

var versions = undo.History<Version>.new(max_steps: 50)

// This counts the replacements of the whole register that this tab has made and not undone.
var edition = 0

pub live can_undo = @versions.can_undo()
pub live can_redo = @versions.can_redo()

fn version_of(register: Register) -> Version {
  Version { register, letters: letters.read_all(), edition: @edition, until: desk.now }
}

pub fn record(before: Register) { @versions.record(version_of(before)) }

// Call this while the old register's letters are still there.
pub fn record_replacement(before: Register) {
  record(before)
  @edition += 1
}

// Only the latest change has a toast, so that its button can't undo some other one.
pub action announce(toast: Text) {
  restart if running

  if await toasts.show_with_button(toast, "Undo this", kind: :success) { step(is_back: true) }
}

pub fn forget() {
  @versions.clear()
  announce.stop()
}

pub fn undo_change() {
  announce.stop()
  step(is_back: true)
}

pub fn redo_change() {
  announce.stop()
  step(is_back: false)
}

// Undo would be a way round the rules if it could reach back past a cutoff or a departure.
fn step(is_back: Bool) {
  desk.catch_up()
  var version = version_of(desk.register)
  has_step = if is_back { @versions.undo(edit version) } else { @versions.redo(edit version) }
  if not has_step { return }
  if desk.register.has_moved_on(version.until, desk.now)
      or version.register.has_moved_on(version.until, desk.now) {
    @versions.clear()
    toasts.show("It's too late for that, since a cutoff or a departure has passed.", kind: :error)
    return
  }

  desk.put(version.register)

  // Typing isn't a step, so the letters only go back along with a whole register.
  if version.edition != @edition {
    @edition = version.edition
    letters.replace_all(version.letters)
  }

  toasts.show(if is_back { "Undone." } else { "Redone." })
}
