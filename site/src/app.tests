// These tests open the sample register, on Monday 1 March 2027 just after 09:00.
import test_tabs { BrowserTab, css, in_row, open_tab, role, wait }
import ./screens/helpers { go_to_disruptions, jump_to, open_later, press_all, type_all, verdict }

with test_tabs

test "README.md's example works as it's shown, whatever the day and the time" {
  set_time_limit(120s)
  wait(each(0s, 14h + 55m, 15h, 303 * 24h))
  tab = open_tab("/")
  press_all(tab, ["Shipments", "Brabant Toys S-1010"])
  expect tab.texts(css(".fit header"))[0] == "KELU 207745-1 4 days to spare"
  tab.click(css(".fit:first-child button", text: "Load 2 packages"))
  expect tab.texts(css(".facts .badge")) == ["On time"]

  press_all(tab, ["Sailings", "Jade Meridian 208S"])
  tab.type("Days of delay", "3")
  expect verdict(tab) == ["1 connection broken", "1 promise lost"]
  expect tab.texts(css("tbody tr:has(.danger) a")) == ["Van Oord Tea S-1004"]
  tab.click("Save changes")
  expect tab.address() == "/disruptions"

  tab.click("Rebook KELU 207745-1 on Silk Horizon 73W")
  expect tab.texts(css(".notice h3")) == ["Nordlys Hem", "Van Oord Tea"]
  tab.click(in_row("Van Oord Tea", "Copy"))
  expect tab.copied() is some(words) and words.contains("Its new arrival date is")
  tab.click(in_row("Van Oord Tea", "Mark as sent"))
  expect tab.texts(css(".notice h3")) == ["Nordlys Hem"]
  expect tab.is_visible("Sent") and tab.has_text(css("summary"), "Van Oord Tea")
}

test "an unknown address says so" {
  expect open_tab("/nowhere").is_visible("There's no such page")
}

// This closes the tab, and opens another on Jade Meridian 208S.
fn heading_a_week_later(edit tab: BrowserTab) -> List<Text> {
  tab.close()
  wait(7 * 24h)
  tab = open_tab("/sailings/4")
  tab.texts(css("hgroup p"))
}

test "the sample's dates move with the day, until its first change" {
  var tab = open_tab("/sailings/4")
  expect tab.texts(css("hgroup p")) == ["Open Shanghai → Singapore · Cutoff Thu 4 Mar, 18:00"]
  expect heading_a_week_later(edit tab) == ["Open Shanghai → Singapore · Cutoff Thu 11 Mar, 18:00"]
  tab.visit("/shipments/4")
  tab.click("Unload Oolong tea")
  expect heading_a_week_later(edit tab)
    == ["At sea Unconfirmed Shanghai → Singapore · Cutoff Thu 11 Mar, 18:00"]
}

test "a button that was drawn just before a cutoff doesn't work just after it" {
  tab = open_later(3 * 24h + 9h - 20s, "/shipments/10")
  wait(30s)
  tab.click("Load 2 packages into KELU 207745-1")
  expect tab.has_text(css(".toast"), "The container's cutoff has passed.")
}

test "two tabs share the register, and neither can overfill a container behind the other's back" {
  (toys, tea) = (open_tab("/shipments/10"), open_tab("/shipments/4"))
  toys.click("Load 1 of 2 into KELU 119034-8")
  with_toys = toys.stored(:unsent, "register")
  toys.click("Undo")
  tea.click(in_row("Jasmine tea", role(:checkbox)))
  tea.store(:unsent, "register", with_toys, is_heard: false)
  tea.click("Load 1 package into KELU 119034-8")
  expect tea.has_text(css(".toast"), "2,300 kg over its weight limit")
}

test "the search box jumps to a record" {
  tab = open_tab("/shipments")
  jump_to(tab, "tasman")
  expect tab.address() == "/sailings/13"
}

test "every screen fits a phone" {
  set_time_limit(120s)
  tab = open_tab("/")
  tab.resize(360, 740)
  for address in [
    "/", "/shipments", "/shipments/10", "/containers", "/containers/1", "/sailings", "/sailings/2",
    "/disruptions", "/setup",
  ] {
    tab.visit(address)
    expect not tab.overflows_horizontally(css("html"))
  }
}

fn add_package(tab: BrowserTab, contents: Str) {
  tab.click("Add packages")
  type_all(tab, [("Contents", contents), ("Weight (kg)", "1"), ("Volume (m³)", "1")])
  tab.click("Save")
}

test "a new record doesn't take the place of one that another tab has just added" {
  tab = open_tab("/shipments/11")
  add_package(tab, "Theirs")
  theirs = tab.stored(:unsent, "register")
  tab.click("Undo")
  tab.store(:unsent, "register", theirs, is_heard: false)
  add_package(tab, "Ours")
  expect tab.has_text(css(".form-error"), "Another tab")
  tab.click("Save")
  expect tab.count(css("tbody tr")) == 3
}

test "every open form keeps its own entry, and follows another tab's edit to its other field" {
  set_time_limit(120s)
  (address, button, one, other) = each(
    ("/shipments/10", "Edit", ("Customer", "Zeno Toys"), ("Email for notices", "a@zeno.example")),
    ("/shipments/10", "Edit Building blocks", ("Weight (kg)", "5"), ("Volume (m³)", "1.25")),
    ("/containers/3", "Edit", ("Number", "ABCU 1"), ("Weight limit (kg)", "20000")),
    ("/sailings/17", "Edit", ("Vessel and voyage number", "Tern"), ("To", "AUSYD")),
    (
      "/setup",
      "Edit Singapore",
      ("Name", "Singapura"),
      ("Cutoff, in hours before departure", "85"),
    ),
  )
  (our_entry, their_entry) = each((one, other), (other, one))
  (ours, theirs) = (open_tab(address), open_tab(address))
  for (tab, (field, entry)) in [(ours, our_entry), (theirs, their_entry)] {
    tab.click(button)
    tab.type(field, entry)
  }

  theirs.click("Save")
  for (field, entry) in [one, other] { expect ours.value(field) == entry }
}

// This goes Back, unless it's given a record to jump to.
fn leave(tab: BrowserTab, record: Str) {
  if record.is_empty() { tab.back() } else { jump_to(tab, record) }
}

// A test's tab says no when it's asked whether to leave.
test "every form asks before Back or a jump loses its entries, and no longer once it's dropped" {
  set_time_limit(120s)
  record = each("", "Vinga Cykel", "TERU 530718-2", "Tasman Light")
  tab = open_tab("/")
  for (clicks, field, entry, way_out) in [
    ("Shipments/New shipment", "Customer", "Utrecht Books", "Cancel"),
    ("Shipments/Brabant Toys S-1010/Edit", "To", "Sydney", "Cancel"),
    ("Shipments/Brabant Toys S-1010/Add packages", "Contents", "Atlases", "Cancel"),
    ("Shipments/Brabant Toys S-1010/Edit Building blocks", "Weight (kg)", "5", "Cancel"),
    ("Containers/New container", "Number", "ABCU 1", "Cancel"),
    ("Sailings/New sailing", "Vessel and voyage number", "Tern", "Cancel"),
    ("Sailings/Skagen 404N/Edit", "Vessel and voyage number", "Tern", "Cancel"),
    ("Sailings/Skagen 404N", "Arrival date", "2027-05-01", "Discard"),
    (
      "Sailings/Silk Dawn 70W/Confirm departure of Silk Dawn 70W",
      "Real departure time",
      "19:00",
      "Cancel",
    ),
    ("Setup/New port", "Name", "Hamburg", "Cancel"),
  ] {
    go_to_disruptions(tab)
    press_all(tab, clicks.split('/').list())
    tab.type(field, entry)
    (address, entered) = (tab.address(), tab.value(field))
    leave(tab, record)
    expect tab.address() == address and tab.value(field) == entered
    tab.click(way_out)
    leave(tab, record)
    expect tab.address() != address
  }
}

test "clicking and typing at random never breaks the page" {
  set_time_limit(120s)
  open_tab(each("/", "/shipments/10", "/containers/3", "/sailings/6", "/disruptions", "/setup"))
    .run_random_steps(40)
}
