// The text of a saved register that couldn't be read, which is kept until it's discarded.
import browser
import icons { Icon }
import storage
import widgets/dialog
import ../desk { register_key }

// This one is still saved as the register.
var current: Text? = none

// A save moves it to the key "register.unread", or to "register.unread.2" if that's taken.
var set_aside: List<Text> = []

live other_tabs = storage.watch(register_key, on.outside_change: read_again())

task follow_saves {
  restart on desk.is_unreadable, desk.register

  read_again()
}

fn set_aside_keys() -> List<Text> {
  Storage.keys(:unsent).filter(key => key.starts_with("{register_key}.unread"))
}

fn read_again() {
  @current = if desk.is_unreadable { Storage.get(:unsent, register_key) } else { none }
  @set_aside = set_aside_keys().filter_map(key => Storage.get(:unsent, key))
}

// This goes by the text, since another tab may have saved a good register in its place.
fn discard(text: Str) {
  for key in set_aside_keys() {
    if Storage.get(:unsent, key) == text { _ = Storage.set(:unsent, key, none) }
  }

  if Storage.get(:unsent, register_key) == text { discard_saved_text() }
  read_again()
}

// This tab may have the only copy of the last register that could be read, so that's saved instead.
fn discard_saved_text() {
  last_read = if desk.is_untouched { none } else { some(desk.register) }
  _ = Storage.set(:unsent, register_key, none)
  desk.read_again()
  if last_read is some(register) { desk.put(register) }
}

fn ask_to_discard(text: Str) {
  detail = "This can't be undone, so download it first if you may need it."
  if await dialog.confirm(
    "Discard the unread text?",
    detail,
    accept: "Discard",
    is_destructive: true,
  ) {
    discard(text)
  }
}

pub view UnreadWarning() {
  if @current is some(text) {
    <div class="alert danger row">
      <span>
        "The saved register couldn't be read, "
        if desk.is_untouched {
          "so this is the sample. You can open a copy in Setup."
        } else if desk.is_unsaved {
          "and this one couldn't be saved in its place. You can download a copy in Setup."
        } else {
          "so this is the last register that could be read. You can open a copy in Setup."
        }
      </span>
      <DownloadButton text={text}/>
    </div>
  }
}

pub view UnreadTexts() {
  texts = if @current is some(text) { @set_aside + [text] } else { @set_aside }

  if texts.is_empty() { return }

  <section>
    <hgroup>
      <h2>"What couldn't be read"</h2>
      <p>"This is kept exactly as it was saved, until you discard it."</p>
    </hgroup>
    <ul class="list unread">
      for index, text in texts key index {
        <li class="row">
          <span>
            "A saved register, of {text.char_count().with_noun("character", "characters")}"
          </span>
          <DownloadButton text={text}/>
          <button class="ghost" on.click={await ask_to_discard(text)}>
            <Icon name={icons.trash_2}/>"Discard the unread text"
          </button>
        </li>
      }
    </ul>
  </section>
}

view DownloadButton(text: Str) {
  <button on.click={Files.download(File([text], "freight-register-unread.txt"))}>
    <Icon name={icons.download}/>"Download the unread text"
  </button>
}
