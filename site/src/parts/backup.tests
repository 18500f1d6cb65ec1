import test_tabs { BrowserTab, css, open_tab }
import ../screens/helpers { press_all }

with test_tabs

test "a downloaded copy brings back everything, and each screen copes with nothing meanwhile" {
  tab = open_tab("/setup")
  tab.click("Download a copy")
  tab.add_file("copy.json", "application/json", tab.downloads()[0].body)
  tab.click("Start empty")
  tab.click("Replace")
  for (screen, words) in [
    ("Overview", "No container is on its way"),
    ("Shipments", "There are no shipments yet."),
    ("Containers", "There are no containers yet."),
    ("Sailings", "There are no sailings yet."),
    ("Setup", "Add the ports that you ship between."),
  ] {
    tab.click(screen)
    expect tab.is_visible(words)
  }

  tab.type(css("input[type=file]"), "copy.json")
  tab.click("Replace")
  tab.visit("/shipments")
  expect tab.count(css("tbody tr")) == 12
}

test "some other JSON file isn't taken for an empty register" {
  tab = open_tab("/setup")
  tab.add_file("other.json", "application/json", each(`{"name": "left-pad"}`, `{}`).bytes)
  tab.type(css("input[type=file]"), "other.json")
  expect tab.has_text(css(".toast"), "That file isn't a register")
}

test "an altered copy is refused before anything is replaced" {
  tab = open_tab("/setup")
  tab.click("Download a copy")
  altered = tab.downloads()[0].body.replace(`"last_shipment":12`, `"last_shipment":9`)
  tab.add_file("altered.json", "application/json", altered)
  tab.type(css("input[type=file]"), "altered.json")
  expect tab.has_text(css(".toast"), "it breaks the register's rules")
  expect not tab.is_visible("Replace")
}

test "saying no leaves the register alone" {
  tab = open_tab("/setup")
  tab.click("Start empty")
  tab.click("Cancel")
  expect tab.count(css("tbody tr")) == 6
}

test "the page says when what's saved can't be read" {
  tab = open_tab("/")
  tab.store(:unsent, "register", "scribble")
  tab.reload()
  expect tab.has_text(css(".alert"), "couldn't be read")
}

const download_unread = "Download the unread text"
const discard_unread = "Discard the unread text"

const sample_warning =
  "The saved register couldn't be read, so this is the sample. You can open a copy in Setup."

const own_warning = "The saved register couldn't be read, so this is the last register that could be read. You can open a copy in Setup."

test "a tab whose register becomes unreadable goes on showing it, and doesn't call it the sample" {
  tab = open_tab("/setup")
  press_all(tab, ["Start empty", "Replace", "Sailings"])
  tab.store(:unsent, "register", "scribble")
  expect tab.is_visible("There are no sailings yet.")
  expect tab.texts(css(".alert span")) == [own_warning]
  tab.click(download_unread)
  expect tab.downloads().map(it => it.body.utf8_lossy()) == ["scribble"]
  tab.reload()
  expect tab.texts(css(".alert span")) == [sample_warning] and tab.count(css("tbody tr")) > 1
}

// The sample has six ports, and the operator's own register has none.
test "however a register got here, the warning names it truly, and it outlasts the unread text" {
  set_time_limit(120s)
  (tab, other) = (open_tab("/setup"), open_tab("/setup"))
  emptier = each(none, some(tab), some(other))
  if emptier is some(it) { press_all(it, ["Start empty", "Replace"]) }

  if each(true, false) { tab.reload() }
  shown = tab.texts(css("tbody tr"))
  for text in ["scribble", "more scribble"] {
    tab.store(:unsent, "register", text)
    expect tab.texts(css("tbody tr")) == shown
    expect tab.texts(css(".alert span"))
      == [if emptier is none { sample_warning } else { own_warning }]
  }

  press_all(tab, [discard_unread, "Discard"])
  expect tab.texts(css("tbody tr")) == shown and tab.count(css(".alert")) == 0
  tab.reload()
  expect tab.texts(css("tbody tr")) == shown and offered(tab).is_empty()
}

test "a register that there's no room to save is called neither the sample nor the last one read" {
  tab = open_tab("/setup")
  tab.store(:unsent, "register", "scribble")
  tab.set_storage_full(true)
  press_all(tab, ["Start empty", "Replace"])
  expect tab.texts(css(".alert span")) == [
    "The saved register couldn't be read, and this one couldn't be saved in its place. You can download a copy in Setup.",
  ]
}

test "a register that can't be read can be downloaded, until it's discarded" {
  tab = open_tab("/")
  tab.store(:unsent, "register", "scribble")
  tab.reload()
  tab.click(download_unread)
  tab.visit("/setup")
  tab.click("Edit Sydney")
  tab.type("Cutoff, in hours before departure", "12")
  tab.click("Save")
  tab.reload()
  tab.click(download_unread)
  expect tab.downloads().map(it => it.body.utf8_lossy()) == ["scribble", "scribble"]
  press_all(tab, [discard_unread, "Cancel", discard_unread, "Discard"])
  expect not tab.is_visible(download_unread)
  tab.reload()
  expect not tab.is_visible(download_unread)
    and tab.texts(css("tbody tr"))[5] == "Sydney AUSYD 12 h"
}

// Downloads each unread text that Setup offers.
fn offered(tab: BrowserTab) -> List<Text> {
  earlier = tab.downloads().size
  for place in 1..=tab.count(css(".unread li")) {
    tab.click(css(".unread li:nth-child({place}) button", text: download_unread))
  }

  tab.downloads()[earlier..].map(it => it.body.utf8_lossy())
}

fn save_over(tab: BrowserTab, is_edit: Bool) {
  if is_edit {
    tab.click("Edit Sydney")
    field = "Cutoff, in hours before departure"
    tab.type(field, if tab.value(field) == "1" { "2" } else { "1" })
    tab.click("Save")
  } else {
    press_all(tab, ["Start empty", "Replace", "Undo"])
  }
}

test "each unread text is offered exactly, whatever is saved over it, until it's discarded" {
  set_time_limit(120s)
  (first, second) =
    each(("", "\u{feff} \{\"ports\": \"Göteborg\r\n\u{0}"), (`{"ports":7}`, "null\n"))
  is_edit = each(true, false)
  tab = open_tab("/setup")
  editor = if each(true, false) { tab } else { open_tab("/setup") }
  tab.store(:unsent, "register", first)
  save_over(editor, is_edit)
  tab.store(:unsent, "register", second)
  expect offered(tab) == [first, second]
  save_over(editor, is_edit)
  expect offered(tab) == [first, second]
  editor.click(css(".unread li:first-child button", text: discard_unread))
  editor.click("Discard")
  expect offered(tab) == [second]
  tab.reload()
  expect offered(tab) == [second]
}

test "a text that's discarded before any edit doesn't come back with the first" {
  tab = open_tab("/setup")
  tab.store(:unsent, "register", "scribble")
  press_all(tab, [discard_unread, "Discard"])
  expect tab.count(css(".alert")) == 0
  press_all(tab, ["Edit Sydney", "Save"])
  expect offered(tab).is_empty() and tab.stored_keys(:unsent) == ["register"]
}

test "discarding a text spares the register that another tab has saved in its place" {
  (ours, theirs) = (open_tab("/setup"), open_tab("/shipments/4"))
  ours.store(:unsent, "register", "scribble")
  ours.click(discard_unread)
  theirs.click("Remove Oolong tea")
  ours.click("Discard")
  theirs.reload()
  expect offered(ours).is_empty() and theirs.count(css("tbody tr")) == 1
}

test "a text that's only found as it's saved over is offered too" {
  tab = open_tab("/shipments/4")
  tab.store(:unsent, "register", "scribble", is_heard: false)
  press_all(tab, ["Remove Oolong tea", "Setup"])
  expect offered(tab) == ["scribble"]
}
