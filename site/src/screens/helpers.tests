import json
import test_tabs { BrowserTab, css, open_tab, wait }
import ../rules/fixtures { day }
import ../rules/register { Change }
import ../rules/sample { sample }

// Opens the page this long after the sample was saved, with these changes to it.
pub fn open_later(delay: Duration, address: Str, changes: [Change] = []) -> BrowserTab {
  tab = open_tab("/")
  tab.store(:unsent, "register", json.encode(sample(day(1)).after(changes, day(1))))
  tab.close()
  wait(delay)
  open_tab(address)
}

pub fn jump_to(tab: BrowserTab, name: Str) {
  tab.press("ctrl+k")
  tab.type(css("dialog:not(:has(form)) input"), name)
  tab.press("enter")
}
