// The notices that the operator has taken up, which are saved in this browser beside the register.
import storage
import unicode
import ./desk
import ./rules/news { Letter, Letters }
import ./rules/older_notices

live saved = storage.slot("letters", Letters(), area: :unsent)

// This comes before any edit, so that an older letter doesn't take on a later promise.
task fill_in_older {
  run while not desk.is_unreadable

  var filled = copy @saved.value
  for _, edit letter in filled { older_notices.fill_in(edit letter, desk.register) }

  replace_all(filled)
}

pub fn kept_for(customer: Str) -> Letter? { @saved.value.get(unicode.name_key(customer)) }

pub fn keep(customer: Str, letter: Letter) {
  @saved.change(it => it[unicode.name_key(customer)] = letter)
}

pub fn drop(customer: Str) {
  @saved.change(it => { _ = it.swap_remove(unicode.name_key(customer)) })
}

// This includes what another tab has only just typed.
pub fn read_all() -> Letters {
  @saved.read_again()
  @saved.value
}

pub fn replace_all(letters: Letters) {
  if letters != @saved.value { @saved.set(letters) }
}
