// Each of these starts from the sample, as it was saved on Monday 1 March 2027 at 09:00.
import test_tabs { BrowserTab, css, open_tab, wait }
import ../rules/cargo { ContainerId, PackageId, Shipment }
import ../rules/fixtures { adding, day, goods, shipment_for, small_box }
import ./helpers { open_later, press_all, verdict }

with test_tabs

const march_5 = 4 * 24h
const march_6_at_19 = 5 * 24h + 10h

fn enter_dates(tab: BrowserTab, departure: Str, arrival: Str) {
  tab.type("Departure date", departure)
  tab.type("Arrival date", arrival)
}

// Opens a sailing's form, to confirm it or to mark its containers.
fn open_form(tab: BrowserTab, number: Int) {
  tab.visit("/sailings/{number}")
  tab.click(css(".departure button"))
}

fn confirm_as_suggested(tab: BrowserTab, number: Int) {
  open_form(tab, number)
  tab.click(record)
}

fn to_confirm(tab: BrowserTab) -> List<Text> {
  tab.visit("/disruptions")
  tab.texts(css(".departures a"))
}

fn can_be_aboard(tab: BrowserTab) -> Bool { tab.count(css("option[value=aboard]:disabled")) == 0 }

const record = "Record it"
const never_left = "Yes, it never left"

test "a slip that's heard of an hour too late works like one that was entered in time" {
  tab = open_later(march_6_at_19, "/sailings/4")
  enter_dates(tab, "2027-03-09", "2027-03-15")
  expect verdict(tab) == ["1 connection broken", "1 promise lost"]
  tab.click("Save changes")
  expect tab.texts(css("dialog h2")) == ["Did Jade Meridian 208S never leave?"]
  tab.click("Cancel")
  expect tab.is_disabled("Undo") and tab.value("Departure date") == "2027-03-09"
  press_all(tab, ["Save changes", never_left])
  expect tab.address() == "/disruptions" and not to_confirm(tab).has("Jade Meridian 208S")
  tab.visit("/sailings/4")
  expect tab.texts(css("hgroup p")) == ["Open Shanghai → Singapore · Cutoff Sun 7 Mar, 18:00"]
  tab.visit("/containers/3")
  expect tab.texts(css("div.actions")) == ["Unload", "Unload", "Unload"]
  expect tab.texts(css(".proposals li > div"))[0]
    == "Silk Horizon 73W Leaves Shanghai Wed 10 Mar · arrives Fri 9 Apr"
}

test "a container that was rebooked from a ship that hadn't left is offered it again" {
  tab = open_later(march_5, "/containers/1")
  tab.click("Rebook TERU 481220-6 on Northern Petrel 09W, then Skagen 403N")
  expect tab.texts(css(".route .badge"))[1] == "Left without it"
  tab.click(css(".route a", text: "Atlas Crown 31W"))
  enter_dates(tab, "2027-03-06", "2027-03-28")
  press_all(tab, ["Save changes", never_left])
  tab.visit("/containers/1")
  expect tab.texts(css(".route a")) == ["Coral Trader 114S", "Northern Petrel 09W", "Skagen 403N"]
  tab.click(css("summary"))
  expect tab.texts(css(".proposals li > div"))[0]
    == "Atlas Crown 31W, then Skagen 402N Leaves Singapore Sat 6 Mar · arrives Thu 1 Apr"
}

// Nothing is booked on the second of these.
test "canceling a presumed ship asks too, and can be undone" {
  tab = open_later(7 * 24h, each("/sailings/4", "/sailings/5"))
  press_all(tab, ["Canceled", "Save changes", never_left, "Sailings"])
  expect tab.count(css("tbody .badge", text: "Canceled")) == 1
  tab.click("Undo")
  expect tab.count(css("tbody .badge", text: "Canceled")) == 0
}

test "a yes does nothing if another tab has changed the register since the question" {
  (ours, theirs) = (open_tab("/sailings/1"), open_tab("/shipments/4"))
  press_all(ours, ["Canceled", "Save changes"])
  theirs.click("Unload Oolong tea")
  ours.click(never_left)
  expect ours.has_text(css(".toast"), "Another tab") and ours.has_text(css("hgroup"), "At sea")
}

test "a presumed departure is corrected to a later time that has passed, with no question" {
  tab = open_later(0s, "/sailings/1")
  tab.type("Departure date", "2027-02-22")
  tab.click("Save changes")
  expect tab.count(css("dialog")) == 0
  expect tab.texts(css("hgroup p"))
    == ["At sea Unconfirmed Shanghai → Rotterdam · Cutoff Sat 20 Feb, 18:00"]
  expect tab.has_text(css(".departure"), "It's presumed to have left on Mon 22 Feb, 18:00.")
}

test "an ordinary departure is one form, and then only its arrival can change" {
  tab = open_later(march_6_at_19, "/shipments")
  forecasts = tab.texts(css("tbody tr"))
  open_form(tab, 1)
  expect tab.has_text(css("hgroup"), "At sea Unconfirmed")
  expect (tab.value("Real departure date"), tab.value("Real departure time"))
    == ("2027-02-20", "18:00")
  expect tab.value("Mark for TERU 530718-2") == "aboard"
  expect verdict(tab, within: "dialog") == ["0 connections broken", "0 promises lost"]
  expect tab.has_text(css("dialog"), "This is final.")
  tab.click(record)
  tab.visit("/shipments")
  expect tab.texts(css("tbody tr")) == forecasts
  tab.visit("/sailings/1")
  expect tab.texts(css(".departure")) == ["It's confirmed to have left on Sat 20 Feb, 18:00."]
  expect not tab.is_visible("Unconfirmed") and not tab.is_visible("Canceled")
  for date in ["2027-02-19", "2027-02-21", "2027-03-09"] {
    tab.type("Departure date", date)
    expect tab.has_text(css(".alert"), "departure is confirmed") and tab.is_disabled("Save changes")
  }

  enter_dates(tab, "2027-02-20", "2027-03-23")
  tab.click("Save changes")
  tab.visit("/containers/2")
  expect tab.has_text(css("hgroup"), "Arrives Tue 23 Mar")
}

test "a ship that has been confirmed can't be said not to have left" {
  tab = open_later(march_6_at_19, "/")
  confirm_as_suggested(tab, 4)
  enter_dates(tab, "2027-03-09", "2027-03-15")
  expect tab.has_text(css(".alert"), "departure is confirmed") and tab.is_disabled("Save changes")
}

const teru = "Mark for TERU 481220-6"

test "a ship that waited brings a shipment back on time, and fixes how late its feeder was" {
  tab = open_later(0s, "/disruptions")
  tab.click("Mark as sent")
  tab.close()
  wait(march_5)
  later = open_tab("/")
  open_form(later, 3)
  later.type("Real departure time", "20:00")
  expect later.value(teru) == "left_behind" and not can_be_aboard(later)
  expect later.is_visible("TERU 481220-6 isn't marked aboard its earlier ships.")
  later.type(teru, "Not marked yet")
  later.click(record)
  confirm_as_suggested(later, 2)
  open_form(later, 3)
  later.type(teru, "Aboard")
  expect verdict(later, within: "dialog") == ["0 connections broken", "0 promises lost"]
  later.click(record)
  later.visit("/disruptions")
  for words in ["S-1001", "is back on time", "Its arrival date is 1 April 2027."] {
    expect later.value("Notice to Nordlys Hem").contains(words)
  }

  later.visit("/sailings/2")
  later.type("Arrival time", "20:01")
  expect later.has_text(css(".alert"), "TERU 481220-6") and later.is_disabled("Save changes")
  later.type("Arrival time", "20:00")
  later.click("Save changes")
  expect later.has_text(css(".toast"), "Saved the changes")
}

test "a ship that left before a container came can only have left it behind, until Undo" {
  tab = open_later(march_5, "/")
  confirm_as_suggested(tab, 2)
  open_form(tab, 3)
  expect can_be_aboard(tab)
  tab.type("Real departure date", "2027-03-05")
  tab.type("Real departure time", "10:00")
  expect tab.has_text(css("dialog .alert.danger"), "has passed") and tab.is_disabled(record)
  tab.type("Real departure date", "2027-03-04")
  tab.type("Real departure time", "11:00")
  expect tab.value(teru) == "left_behind" and not can_be_aboard(tab)
  expect verdict(tab, within: "dialog") == ["1 connection broken", "1 promise lost"]
  tab.click(record)
  expect tab.value("Departure time") == "11:00" and not tab.is_visible("Unconfirmed")
  tab.click("Undo")
  expect tab.value("Departure time") == "18:00" and tab.is_visible("Unconfirmed")
}

// Atlas Regent 47W leaves on 15 March, with two containers whose feeders are still unconfirmed.
test "a container that's presumed aboard, and can't yet be marked so, isn't suggested as left behind" {
  tab = open_later(15 * 24h, "/")
  open_form(tab, 12)
  expect tab.value("Mark for KELU 207745-1") == "" and tab.value("Mark for ORCU 774310-9") == ""
  tab.click(record)
  open_form(tab, 12)
  expect tab.is_disabled(record)
}

test "two tabs can't give one container two marks" {
  (ours, theirs) = (open_later(0s, "/"), open_tab("/"))
  confirm_as_suggested(theirs, 1)
  marked = theirs.stored(:unsent, "register")
  theirs.click("Undo")
  open_form(ours, 1)
  ours.type("Mark for TERU 530718-2", "Left behind")
  ours.store(:unsent, "register", marked, is_heard: false)
  ours.click(record)
  expect ours.has_text(css("dialog"), "Another tab") and ours.is_disabled(record)
  expect ours.stored(:unsent, "register") == marked
}

test "the form doesn't follow a link to another ship" {
  tab = open_later(march_5, "/")
  open_form(tab, 2)
  tab.click(css(`dialog a[href="/sailings/3"]`))
  expect tab.texts(css("h1")) == ["Atlas Crown 31W"] and tab.count(css("dialog")) == 0
}

test "departures are listed oldest first and counted, until their containers are marked" {
  tab = open_later(march_6_at_19, "/")
  ships: List<Text> = [
    "Silk Dawn 70W", "Coral Trader 114S", "Atlas Crown 31W", "Jade Meridian 208S",
  ]
  expect tab.texts(css(".tile"))[2].starts_with("Departures to confirm 4 ")
    and to_confirm(tab) == ships
  press_all(tab, ["Confirm departure of Silk Dawn 70W", record])
  expect tab.texts(css(".departures a")) == ships[1..] and tab.count(css("dialog")) == 0
  tab.reload()
  expect to_confirm(tab) == ships[1..]
  for ship in ships[1..] { press_all(tab, ["Confirm departure of {ship}", record]) }

  expect tab.is_visible("Every container on a ship that has left is marked.")
  tab.click("Overview")
  expect tab.texts(css(".tile"))[2] == "Departures to confirm 0 Nothing to do"
}

test "a container that was rolled is rebooked from its origin, and only its customer is told" {
  tab = open_later(7 * 24h, "/disruptions")
  tab.click("Confirm departure of Red River 61S")
  expect tab.value("Mark for ORCU 774310-9") == "aboard"
  tab.type("Mark for ORCU 662901-4", "Not marked yet")
  tab.click(record)
  expect tab.texts(css(".departures li")).last()
    == "Red River 61S Left Haiphong Sun 7 Mar, 18:00 · 1 container to mark Mark containers"
  tab.click("Mark containers on Red River 61S")
  expect tab.count(css("dialog .marks select")) == 1
  tab.type("Mark for ORCU 662901-4", "Left behind")
  expect verdict(tab, within: "dialog") == ["1 connection broken", "1 promise lost"]
  tab.click(record)
  expect not to_confirm(tab).has("Red River 61S")
  expect tab.value("Notice to Bondi Roasters")
    .contains("2 April 2027, which we have yet to confirm")
  expect not tab.is_visible("Notice to Zeeland Tires")
  tab.visit("/containers/5")
  expect tab.texts(css(".alert")) == ["Red River 61S left Haiphong without it."]
  expect tab.texts(css("div.actions")) == ["Sealed", "Sealed"]
  expect tab.texts(css(".proposals strong"))[0] == "Red River 62S, then Tasman Light 40S"
  tab.click("Rebook ORCU 662901-4 on Red River 62S, then Tasman Light 40S")
  expect tab.texts(css("div.actions")) == ["Unload", "Unload"]
  expect tab.texts(css(".route .badge")) == ["Left without it", "Booked", "Booked"]
}

fn certainties(tab: BrowserTab) -> List<Text> {
  tab.visit("/containers/1")
  tab.texts(css(".route :is(.certainty, .badge)"))
}

test "a route and the chart tell confirmed legs from presumed ones" {
  tab = open_later(march_5, "/")
  unconfirmed = "Presumed, ship unconfirmed"
  expect certainties(tab)
    == [unconfirmed, "Departed", unconfirmed, "Left without it", "Can't board"]
  expect tab.name_of(css("a.carried.presumed")) == "Booked on Coral Trader 114S (unconfirmed)"
  open_form(tab, 2)
  tab.type(teru, "Not marked yet")
  tab.click(record)
  expect certainties(tab)[..2] == ["Presumed, container unmarked", "Departed"]
  expect tab.name_of(css("a.carried.presumed")) == "Booked on Coral Trader 114S"
  for number in [2, 3] { confirm_as_suggested(tab, number) }

  expect certainties(tab) == ["Confirmed", "Aboard", "Confirmed", "Left without it", "Can't board"]
  expect tab.name_of(css("a.aboard")) == "Aboard Coral Trader 114S"
    and tab.count(css("a.presumed")) == 0
  expect tab.name_of(css(`a.broken[href="/sailings/3"]`)) == "Left without it: Atlas Crown 31W"
}

const board = "Record it aboard"

fn ships_offered(tab: BrowserTab) -> List<Text> {
  tab.texts(css("dialog label select:not([aria-label]) option")).map(it => it.cut_text(" · ").0)
}

test "a container that's already at sea is entered, and booked on from its next port" {
  shipment = Shipment { ..shipment_for("Cy", 1, 33), ready: day(-6) + 9h }
  box = ContainerId(8)
  changes = adding(13, shipment, [goods(:general, 100, 1)])
    + [:save_container(box, small_box(8)), :load([PackageId(130)], box)]
  tab = open_later(0s, "/containers/8", changes: changes)
  expect not tab.is_visible(board)
  for number in [1, 2] { confirm_as_suggested(tab, number) }

  tab.visit("/containers/8")
  tab.click(board)
  expect ships_offered(tab) == ["Coral Trader 114S"]
    and tab.has_text(css("dialog"), "This is final.")

  // The ship's other container has its own broken connection and lost promise.
  expect verdict(tab, within: "dialog") == ["2 connections broken", "1 promise lost"]
  tab.click(record)
  expect tab.texts(css("div.actions")) == ["Sealed"] and not tab.is_visible(board)
  tab.visit("/shipments/13")
  expect tab.texts(css(".facts dd"))
    == ["At risk", "Mon 22 Feb, 09:00", "Fri 2 Apr", "Wed 31 Mar at best"]
  tab.visit("/disruptions")
  expect tab.is_visible("It has no booking onward from Singapore.")
  tab.click(css("article:nth-of-type(2) .proposals button.primary"))
  expect tab.has_text(css(".toast"), "BOX 8 is booked on Northern Petrel 09W.")
  tab.visit("/shipments/13")
  expect tab.texts(css(".facts dd")) == ["On time", "Mon 22 Feb, 09:00", "Fri 2 Apr", "Wed 31 Mar"]
}

test "a container that was rolled onto another ship keeps only its bookings from that ship's next port" {
  set_time_limit(120s)
  tab = open_later(13 * 24h, "/")
  for (number, container) in [(4, "KELU 207745-1"), (8, "KELU 119034-8"), (9, "KELU 345562-0")] {
    open_form(tab, number)
    tab.type("Mark for {container}", "Not marked yet")
    tab.click(record)
  }

  tab.visit("/containers/3")
  expect not tab.is_visible(board)
  open_form(tab, 4)
  tab.type("Mark for KELU 207745-1", "Left behind")
  tab.click(record)
  tab.visit("/containers/3")
  tab.click(board)
  expect ships_offered(tab) == ["Coral Trader 115S", "Silk Horizon 73W"]
  tab.click(record)
  expect tab.texts(css(".route :is(a, .badge)")) == [
    "Jade Meridian 208S", "Left without it", "Coral Trader 115S", "Aboard", "Atlas Regent 47W",
    "Can't board",
  ]
  expect tab.texts(css(".proposals li > div"))[0]
    == "Northern Fulmar 22W Leaves Singapore Mon 22 Mar · arrives Tue 13 Apr"
  press_all(tab, ["Undo", board])
  tab.type("Ship", "8")
  expect verdict(tab, within: "dialog") == ["0 connections broken", "1 promise lost"]
  tab.click(record)
  expect tab.texts(css(".route a")) == ["Jade Meridian 208S", "Silk Horizon 73W"]
  tab.visit("/disruptions")
  expect tab.value("Notice to Van Oord Tea").contains("Its new arrival date is 9 April 2027.")
}
