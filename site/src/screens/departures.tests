// Each of these starts from the sample, as it was saved on Monday 1 March 2027 at 09:00.
import test_tabs { BrowserTab, css, open_tab }
import ./helpers { open_later }

with test_tabs

const march_5 = 4 * 24h
const march_6_at_19 = 5 * 24h + 10h

fn press_all(tab: BrowserTab, buttons: [Str]) {
  for button in buttons { tab.click(button) }
}

fn enter_dates(tab: BrowserTab, departure: Str, arrival: Str) {
  tab.type("Departure date", departure)
  tab.type("Arrival date", arrival)
}

const never_left = "Yes, it never left"

test "a slip that's heard of an hour too late works like one that was entered in time" {
  tab = open_later(march_6_at_19, "/sailings/4")
  enter_dates(tab, "2027-03-09", "2027-03-15")
  expect tab.texts(css(".verdict .badge")) == ["1 connection broken", "1 promise lost"]
  tab.click("Save changes")
  expect tab.texts(css("dialog h2")) == ["Did Jade Meridian 208S never leave?"]
  tab.click("Cancel")
  expect tab.is_disabled("Undo") and tab.value("Departure date") == "2027-03-09"
  press_all(tab, ["Save changes", never_left])
  expect tab.address() == "/disruptions"
  tab.visit("/sailings/4")
  expect tab.texts(css("hgroup p")) == ["Open Shanghai → Singapore · Cutoff Sun 7 Mar, 18:00"]
  tab.visit("/containers/3")
  expect tab.texts(css("div.actions")) == ["Unload", "Unload", "Unload"]
  expect tab.texts(css(".proposals li > div"))[0]
    == "Silk Horizon 73W Leaves Shanghai Wed 10 Mar · arrives Fri 9 Apr"
}

test "a container that was rebooked from a ship that hadn't left is offered it again" {
  tab = open_later(march_5, "/containers/1")
  tab.click("Rebook TERU 481220-6 on Northern Petrel 09W, then Skagen 403N")
  expect tab.texts(css(".route .badge"))[1] == "Left without it"
  tab.click(css(".route a", text: "Atlas Crown 31W"))
  enter_dates(tab, "2027-03-06", "2027-03-28")
  press_all(tab, ["Save changes", never_left])
  tab.visit("/containers/1")
  expect tab.texts(css(".route a")) == ["Coral Trader 114S", "Northern Petrel 09W", "Skagen 403N"]
  tab.click(css("summary"))
  expect tab.texts(css(".proposals li > div"))[0]
    == "Atlas Crown 31W, then Skagen 402N Leaves Singapore Sat 6 Mar · arrives Thu 1 Apr"
}

// Nothing is booked on the second of these.
test "canceling a presumed ship asks too, and can be undone" {
  tab = open_later(7 * 24h, each("/sailings/4", "/sailings/5"))
  press_all(tab, ["Canceled", "Save changes", never_left, "Sailings"])
  expect tab.count(css("tbody .badge", text: "Canceled")) == 1
  tab.click("Undo")
  expect tab.count(css("tbody .badge", text: "Canceled")) == 0
}

test "a yes does nothing if another tab has changed the register since the question" {
  (ours, theirs) = (open_tab("/sailings/1"), open_tab("/shipments/4"))
  press_all(ours, ["Canceled", "Save changes"])
  theirs.click("Unload Oolong tea")
  ours.click(never_left)
  expect ours.has_text(css(".toast"), "Another tab") and ours.has_text(css("hgroup"), "At sea")
}
