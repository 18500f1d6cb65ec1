// Each of these starts from the sample, as it was saved on Monday 1 March 2027 at 09:00.
import test_tabs { BrowserTab, css, open_tab, wait }
import ../rules/voyages { VoyageId }
import ./helpers {
  change_cutoff, go_to_disruptions, jump_to, open_later, press_all, texts_at, verdict,
}

with test_tabs

const field = "Own cutoff, in hours before departure"
const use_ports = "Use the port's cutoff"
const save = "Save changes"

const atlas_crown = "/sailings/3"
const jade_meridian = "/sailings/4"
const red_river = "/sailings/6"
const silk_horizon = "/sailings/8"
const atlas_regent = "/sailings/12"
const skagen = "/sailings/17"

fn give_hours(tab: BrowserTab, sailing: Str, hours: Int) {
  tab.visit(sailing)
  tab.type(field, "{hours}")
  tab.click(save)
}

// This is the cutoff that's saved, as the heading gives it.
fn cutoff(tab: BrowserTab) -> Text {
  tab.texts(css("main > header p"))[0].cut_text("Cutoff ").1 else panic("it has no cutoff")
}

fn cutoff_at(tab: BrowserTab, sailing: Str) -> Text {
  tab.visit(sailing)
  cutoff(tab)
}

fn stage(tab: BrowserTab) -> Text { tab.texts(css("main > header .badge"))[0] }

// A visit is a reload, so this goes by links, to keep Undo's history.
test "an extension for one ship saves its connection, moves no other, and can be undone" {
  set_time_limit(120s)
  tab = open_tab(atlas_crown)
  tab.type(field, "7")
  tab.click(save)
  expect tab.address() == "/disruptions"
  expect tab.has_text(css(".remark.danger"), "which is 1 h after the cutoff for Atlas Crown 31W")
  jump_to(tab, "Atlas Crown 31W")
  tab.type(field, "6")
  tab.click(save)
  expect cutoff(tab) == "Thu 4 Mar, 12:00 Own cutoff" and tab.is_disabled(save)
  tab.click("TERU 481220-6")
  expect tab.texts(css("main > header p")) == ["At sea Shanghai → Gothenburg · Arrives Thu 1 Apr"]
  go_to_disruptions(tab)
  expect tab.texts(css(".remark"))
    == ["Every container makes its connections.", "No customer is waiting for news."]
  jump_to(tab, "Northern Petrel 09W")
  expect cutoff(tab) == "Mon 8 Mar, 18:00"
  jump_to(tab, "Atlas Crown 31W")
  tab.click("Undo")
  expect cutoff(tab) == "Thu 4 Mar, 11:00 Own cutoff" and tab.value(field) == "7"
  tab.click("Undo")
  expect cutoff(tab) == "Wed 3 Mar, 18:00" and tab.value(field) == "" and tab.is_disabled(save)
}

test "an extension opens a closed ship again, and its customer gets the good news" {
  sender = open_later(0s, "/disruptions")
  sender.click("Mark as sent")
  sender.close()
  wait(3 * 24h)
  tab = open_tab(atlas_crown)
  expect stage(tab) == "Closed"
  give_hours(tab, atlas_crown, 6)
  expect stage(tab) == "Open"
  expect texts_at(tab, "/disruptions", ".notice h3") == ["Nordlys Hem"]
  letter = tab.value("Notice to Nordlys Hem")
  expect ["S-1001", "back on time", "1 April 2027"].all(it => letter.contains(it))
}

test "a container that's opened again takes the cargo that's ready by its new cutoff" {
  set_time_limit(120s)
  tab = open_later(4 * 24h, "/containers/3")
  expect tab.texts(css("div.actions")) == ["Sealed", "Sealed", "Sealed"]
  (hours, suits_later_cargo) = each((12, false), (9, true))
  give_hours(tab, jade_meridian, hours)
  expect texts_at(tab, "/containers/3", "div.actions") == ["Unload", "Unload", "Unload"]
  tab.visit("/shipments/10")
  expect tab.is_visible("Load 2 packages into KELU 207745-1")
  tab.visit("/shipments/11")
  expect tab.is_visible("Load 1 package into KELU 207745-1") == suits_later_cargo
  expect tab.is_visible("The cargo isn't ready until after the cutoff.") != suits_later_cargo
}

test "an earlier cutoff shows who's affected first, and Discard drops it" {
  tab = open_tab(atlas_regent)
  tab.type(field, "96")
  expect tab.texts(css(".own-cutoff p")) == ["That makes it Thu 11 Mar, 18:00. The port's is 24 h."]
  expect verdict(tab) == ["1 connection broken", "1 promise lost"]
  expect tab.texts(css(".remark a")) == ["KELU 207745-1"]
  expect tab.name_of(css("a.leg.broken")) == "Can't board Atlas Regent 47W"
  expect tab.texts(css("tbody tr:has(.danger) a")) == ["Van Oord Tea S-1004"]
  tab.click("Van Oord Tea S-1004")
  expect tab.address() == atlas_regent and tab.value(field) == "96"
  tab.click("Discard")
  expect verdict(tab) == ["0 connections broken", "0 promises lost"]
  expect cutoff(tab) == "Sun 14 Mar, 18:00" and tab.value(field) == "" and tab.is_disabled("Undo")
}

test "an earlier cutoff closes a ship and its containers at once, and they keep their places" {
  set_time_limit(120s)
  tab = open_later(4 * 24h, red_river)
  expect stage(tab) == "Open"
  give_hours(tab, red_river, 72)

  // Paddington Home's cargo wasn't loaded yet, and so has lost this ship.
  expect tab.texts(css(".notice h3")).has("Paddington Home")
  expect cutoff_at(tab, red_river) == "Thu 4 Mar, 18:00 Own cutoff" and stage(tab) == "Closed"
  expect texts_at(tab, "/containers/5", "main > header p")
    == ["Closed Haiphong → Sydney · Arrives Fri 26 Mar"]
  expect texts_at(tab, "/containers/6", "main > header p")
    == ["Closed Haiphong → Rotterdam · Arrives Tue 6 Apr"]
}

test "only whole hours from 0 to 720 are taken" {
  tab = open_tab(skagen)
  for entry in ["721", "-1", "1.5", "1e2", "six", "99999999999999999999"] {
    tab.type(field, entry)
    expect tab.texts(css(".alert")) == ["Enter its cutoff in whole hours, from 0 to 720."]
    tab.press_in(field, "enter")
    expect tab.is_disabled(save) and tab.is_disabled("Undo")
  }

  for (hours, expected) in [
    (0, "Fri 9 Apr, 18:00 Own cutoff"),
    (720, "Wed 10 Mar, 18:00 Own cutoff"),
  ] {
    give_hours(tab, skagen, hours)
    expect cutoff(tab) == expected
  }
}

test "a cutoff and new dates are one change, even for a ship that never left" {
  set_time_limit(120s)
  has_left = each(false, true)
  tab = open_later(if has_left { 6 * 24h } else { 0s }, jade_meridian)
  tab.type(field, "6")
  tab.type("Departure date", "2027-03-08")
  tab.click(save)
  if has_left { tab.click("Yes, it never left") }
  expect (stage(tab), cutoff(tab)) == ("Open", "Mon 8 Mar, 12:00 Own cutoff")
    and tab.is_disabled(save)
  tab.click("Undo")
  expect cutoff(tab) == "Thu 4 Mar, 18:00" and tab.is_disabled("Undo")
}

test "the cutoff of a ship that has left is refused, even if it left since the preview" {
  tab = open_later(3 * 24h + 9h - 20s, atlas_crown)
  tab.type(field, "6")
  wait(30s)
  tab.click(save)
  expect tab.has_text(css(".toast"), "its cutoff can't change") and tab.is_disabled("Undo")
  expect tab.has_text(css(".alert"), "its cutoff can't change") and tab.is_disabled(save)
}

test "going back to the port's cutoff is previewed, by its button or by an empty field" {
  set_time_limit(120s)
  tab = open_later(0s, atlas_crown, changes: [:set_cutoff(VoyageId(3), 6)])
  if each(true, false) { tab.click(use_ports) } else { tab.type(field, "") }
  expect verdict(tab) == ["1 connection broken", "1 promise lost"]
  expect cutoff(tab) == "Thu 4 Mar, 12:00 Own cutoff"
  tab.click(save)
  expect cutoff_at(tab, atlas_crown) == "Wed 3 Mar, 18:00" and tab.is_disabled(use_ports)
  tab.type(field, "6")
  tab.click(use_ports)
  expect tab.value(field) == "" and tab.is_disabled("Discard")
}

test "a cutoff that's saved keeps the dates that another tab has just given the ship" {
  tab = open_tab(skagen)
  tab.type("Days of delay", "1")
  tab.click(save)
  theirs = tab.stored(:unsent, "register")
  tab.click("Undo")
  tab.store(:unsent, "register", theirs, is_heard: false)
  tab.type(field, "6")
  tab.click(save)
  expect cutoff(tab) == "Sat 10 Apr, 12:00 Own cutoff"
}

test "a slip that isn't saved outlasts another tab's new cutoff, and goes by it" {
  (ours, theirs) = (open_tab(skagen), open_tab("/"))
  ours.type("Days of delay", "1")
  give_hours(theirs, skagen, 6)
  expect ours.value(field) == "6"
  ours.click(save)
  expect cutoff(ours) == "Sat 10 Apr, 12:00 Own cutoff"
}

test "a sailing keeps its own hours, even if they were its port's, until it's given the port's" {
  set_time_limit(120s)
  tab = open_tab("/")
  give_hours(tab, jade_meridian, 48)
  for hours in [48, 24] {
    expect change_cutoff(tab, "Shanghai", hours)
      == ["Jade Meridian 208S keeps its own 48 h, so its cutoff stays Thu 4 Mar, 18:00."]
  }

  expect cutoff_at(tab, silk_horizon) == "Tue 9 Mar, 18:00"
  expect cutoff_at(tab, jade_meridian) == "Thu 4 Mar, 18:00 Own cutoff"
  tab.type("Days of delay", "3")
  tab.click(save)
  expect cutoff_at(tab, jade_meridian) == "Sun 7 Mar, 18:00 Own cutoff"
  tab.click(use_ports)
  tab.click(save)
  expect cutoff_at(tab, jade_meridian) == "Mon 8 Mar, 18:00"
  expect change_cutoff(tab, "Shanghai", 36).is_empty()
  expect cutoff_at(tab, jade_meridian) == "Mon 8 Mar, 06:00"
}

test "a sailing that kept its port's earlier hours only takes the present ones by the button" {
  set_time_limit(120s)
  tab = open_later(4 * 24h, "/")
  expect change_cutoff(tab, "Shanghai", 24).size == 1
  expect cutoff_at(tab, jade_meridian) == "Thu 4 Mar, 18:00"
  for entry in ["6", ""] { tab.type(field, entry) }

  expect tab.is_disabled(save)
  tab.click(use_ports)
  tab.click(save)
  expect cutoff_at(tab, jade_meridian) == "Fri 5 Mar, 18:00" and stage(tab) == "Open"
}

test "a cutoff is shown as its own after a reload and in a copy, until the sailing changes port" {
  set_time_limit(120s)
  tab = open_tab("/")
  give_hours(tab, skagen, 720)
  tab.reload()
  expect cutoff(tab) == "Wed 10 Mar, 18:00 Own cutoff" and tab.value(field) == "720"
  tab.visit("/setup")
  tab.click("Download a copy")
  other = open_tab("/setup", browser: "other")
  other.click("Open a copy")
  other.add_file("copy.json", "application/json", tab.downloads()[0].body)
  other.type(css("input[type=file]"), "copy.json")
  other.click("Replace")
  expect texts_at(other, "/sailings", "tbody tr").filter(row => row.contains("Own cutoff")) == [
    "Skagen 404N Rotterdam → Gothenburg Wed 10 Mar, 18:00 Own cutoff Fri 9 Apr, 18:00 Mon 12 Apr, 06:00 0 Open",
  ]
  other.visit(skagen)
  other.click("Edit")
  other.type("From", "Singapore")
  other.click("Save")
  expect cutoff(other) == "Thu 8 Apr, 18:00" and other.value(field) == ""
}

test "a cutoff that's being entered goes with its sailing, if another tab starts empty" {
  (ours, theirs) = (open_tab(skagen), open_tab("/setup"))
  ours.type(field, "6")
  press_all(theirs, ["Start empty", "Replace"])
  expect ours.is_visible("There's no such sailing")
}
