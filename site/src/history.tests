// These tests open the sample register, on Monday 1 March 2027 just after 09:00.
import test_tabs { css, open_tab, wait }
import ./screens/helpers { open_later, press_all }

with test_tabs

const load_toys = "Load 2 packages into KELU 207745-1"

test "a change can be undone and redone" {
  tab = open_tab("/shipments/10")
  expect tab.is_disabled("Undo")
  tab.click(load_toys)
  tab.press("ctrl+z")
  expect tab.texts(css(".facts .badge")) == ["To place"]
  tab.click("Redo")
  expect tab.texts(css(".facts .badge")) == ["On time"]
}

test "a toast's button undoes the change that it names" {
  tab = open_tab("/shipments/4")
  tab.click("Remove Jasmine tea")
  tab.click("Remove Oolong tea")
  tab.click("Undo this")
  expect tab.texts(css("tbody tr")) == ["Oolong tea Food 3,300 kg 11.00 m³ KELU 207745-1 Unload"]
}

test "undoing the record that's on the screen leaves a way out" {
  tab = open_tab("/containers/4")
  tab.click("Remove")
  tab.click("Remove it")
  tab.click("Undo")
  tab.click("KELU 119034-8")
  tab.click("Redo")
  expect tab.is_visible("There's no such container")
}

// Jade Meridian's cutoff is 3 days and 9 hours away when the tests start.
test "a change can't be undone once a cutoff has passed" {
  tab = open_later(3 * 24h + 8h + 55m, "/shipments/10")
  tab.click(load_toys)
  wait(10m)
  tab.click("Undo")
  expect tab.has_text(css(".toast"), "It's too late for that")
  expect tab.texts(css("div.actions")) == ["Sealed", "Sealed"]
}

test "a change can't be redone once a cutoff has passed" {
  tab = open_later(3 * 24h + 8h + 55m, "/shipments/10")
  press_all(tab, [load_toys, "Undo"])
  wait(10m)
  tab.click("Redo")
  expect tab.has_text(
    css(".toast"),
    "It's too late for that, since a cutoff or a departure has passed.",
  )
  expect tab.is_visible("For the 2 packages still unassigned, best first.")
  expect tab.is_disabled("Undo") and tab.is_disabled("Redo")
}

test "Undo can't put a container back on a ship that has closed since" {
  tab = open_later(3 * 24h + 8h + 55m, "/containers/3")
  tab.click(css("summary"))
  tab.click("Rebook KELU 207745-1 on Silk Horizon 73W")
  wait(10m)
  tab.click("Undo")
  expect tab.texts(css(".route a")) == ["Silk Horizon 73W"]
}

test "Undo never takes back another tab's work" {
  (first, second) = (open_tab("/shipments/10"), open_tab("/shipments/4"))
  first.click(load_toys)
  second.click("Unload Oolong tea")
  expect first.is_disabled("Undo")
}
