// What the tests of the screens share.
import json
import test_tabs { BrowserTab, css, open_tab, wait }
import ../rules/fixtures { day }
import ../rules/register { Change }
import ../rules/sample { sample }

// Opens the page this long after the sample was saved, with these changes to it.
pub fn open_later(delay: Duration, address: Str, changes: [Change] = []) -> BrowserTab {
  tab = open_tab("/")
  tab.store(:unsent, "register", json.encode(sample(day(1)).after(changes, day(1))))
  tab.close()
  wait(delay)
  open_tab(address)
}

pub fn jump_to(tab: BrowserTab, name: Str) {
  tab.press("ctrl+k")
  tab.type(css("dialog:not(:has(form)) input"), name)
  tab.press("enter")
}

// A visit is a reload, which ends Undo's history. This goes by the menu.
pub fn go_to_disruptions(tab: BrowserTab) { tab.click(css("nav a", showing: "Disruptions")) }

pub fn press_all(tab: BrowserTab, buttons: [Str]) {
  for button in buttons { tab.click(button) }
}

pub fn type_all(tab: BrowserTab, entries: [(Str, Str)]) {
  for (field, entry) in entries { tab.type(field, entry) }
}

pub fn texts_at(tab: BrowserTab, address: Str, selector: Str) -> List<Text> {
  tab.visit(address)
  tab.texts(css(selector))
}

// How many connections and promises a preview says would go.
pub fn verdict(tab: BrowserTab, within: Str = "body") -> List<Text> {
  tab.texts(css("{within} .verdict .badge"))
}

// This gives what the page says of the sailings that keep their hours.
pub fn change_cutoff(tab: BrowserTab, port: Str, hours: Int) -> ignorable List<Text> {
  tab.visit("/setup")
  tab.click("Edit {port}")
  tab.type("Cutoff, in hours before departure", "{hours}")
  tab.click("Save")
  tab.texts(css(".alert"))
}
