import test_tabs { BrowserTab, css, open_tab, role }
import ./helpers { change_cutoff, open_later, texts_at }

with test_tabs

// Three containers have 84 hours between ships in Singapore, and one has 108.
test "a longer cutoff breaks the connections that are now too tight" {
  tab = open_tab("/setup")
  change_cutoff(tab, "Singapore", 85)
  tab.visit("/disruptions")
  expect tab.count(css(".remark.danger"), showing: "which is 1 h after the cutoff") == 3
}

test "a port needs a code of its own, and can be removed while nothing uses it" {
  tab = open_tab("/setup")
  tab.click("New port")
  tab.type("Name", "Hamburg")
  for (code, message) in [
    ("ham", "Enter five letters or digits, such as NLRTM."),
    ("nlrtm", "Another port has that code."),
  ] {
    tab.type("UN/LOCODE", code)
    tab.click("Save")
    expect tab.texts(css(".field-error")) == [message]
  }

  tab.type("UN/LOCODE", "deham")
  tab.click("Save")
  expect tab.texts(css("tbody tr"))[2] == "Hamburg DEHAM 24 h"
  tab.click("Remove Hamburg")
  tab.click("Remove Sydney")
  expect tab.count(css("tbody tr")) == 6
}

test "a pair is marked from either side, unless a container already mixes it" {
  tab = open_tab("/setup")
  tab.type("Keep Toxic apart from", "fla")
  tab.click(role(:option, "Flammable"))
  expect tab.has_text(css(".toast"), "KELU 345562-0 holds both kinds of cargo")
  expect tab.count(css(".chip")) == 10
  tab.type("Keep Food apart from", "bat")
  tab.click(role(:option, "Batteries"))
  expect tab.count(css(".chip")) == 12
  tab.press_in("Keep Oxidizer apart from", "backspace")
  tab.click("Allow it")
  expect tab.count(css(".chip")) == 10
}

const foods_list = "Keep Food apart from"

fn kept_from_food(tab: BrowserTab) -> List<Text> {
  tab.texts(css(".rule:has(> .cargo-food) .chip")).map(it => it.replace("×", "").trim())
}

test "Backspace lifts no pair without a yes, and a yes lifts just the one that was named" {
  tab = open_tab("/setup")
  tab.type(foods_list, "ox")
  for _ in 0..4 {
    tab.press("backspace")
    if tab.is_visible("Cancel") { tab.click("Cancel") }
  }

  expect kept_from_food(tab) == ["Strong odor", "Flammable", "Toxic"]
  tab.reload()
  expect kept_from_food(tab) == ["Strong odor", "Flammable", "Toxic"]

  tab.click("Remove: Toxic")
  expect tab.texts(css("dialog h2")) == ["Let Food and Toxic cargo share a container?"]
  tab.click("Allow it")
  expect kept_from_food(tab) == ["Strong odor", "Flammable"] and tab.count(css(".chip")) == 8
  for (button, chips) in [("Undo", 10), ("Redo", 8)] {
    tab.click(button)
    expect tab.count(css(".chip")) == chips and tab.count(css("dialog")) == 0
  }
}

test "however a pair is lifted, it's named first, and stays as it was without a yes" {
  set_time_limit(120s)
  (keys, named) = each(
    ("backspace", "Toxic"),
    ("left backspace", "Toxic"),
    ("left left delete", "Flammable"),
    ("left left left enter", "Strong odor"),
  )
  answer = each("Allow it", "Cancel", "escape")
  tab = open_tab("/setup")
  before = kept_from_food(tab)
  tab.focus(foods_list)
  for key in keys.words() { tab.press(key) }

  expect tab.texts(css("dialog h2")) == ["Let Food and {named} cargo share a container?"]
  if answer == "escape" { tab.press(answer) } else { tab.click(answer) }
  after = before.filter(it => it != named or answer != "Allow it")
  expect kept_from_food(tab) == after
  tab.reload()
  expect kept_from_food(tab) == after
}

test "a yes lifts no pair if another tab has changed the register since the question" {
  (ours, theirs) = (open_later(0s, "/setup"), open_tab("/shipments/4"))
  ours.click("Remove: Toxic")
  theirs.click("Unload Oolong tea")
  ours.click("Allow it")
  expect ours.has_text(
    css(".toast"),
    "Another tab has just changed the register. Lift the pair again.",
  )
  expect kept_from_food(ours) == ["Strong odor", "Flammable", "Toxic"]
}

test "renaming a port keeps the cutoff that another tab has just given it" {
  (ours, theirs) = (open_tab("/setup"), open_tab("/setup"))
  ours.click("Edit Singapore")
  ours.type("Name", "Singapura")
  theirs.click("Edit Singapore")
  theirs.type("Cutoff, in hours before departure", "85")
  theirs.click("Save")
  ours.click("Save")
  expect ours.texts(css("tbody tr"))[4] == "Singapura SGSIN 85 h"
}

test "a shorter cutoff doesn't unseal a container, even once its ship is edited" {
  tab = open_later(4 * 24h, "/setup")
  expect change_cutoff(tab, "Shanghai", 24)
    == ["Jade Meridian 208S keeps its 48 h, so its cutoff stays Thu 4 Mar, 18:00."]
  expect texts_at(tab, "/sailings/8", "main > header p")
    == ["Open Shanghai → Rotterdam · Cutoff Tue 9 Mar, 18:00"]
  expect texts_at(tab, "/sailings/4", "main > header p")
    == ["Closed Shanghai → Singapore · Cutoff Thu 4 Mar, 18:00"]
  tab.type("Arrival date", "2027-03-13")
  tab.click("Save changes")
  tab.visit("/containers/3")
  expect tab.texts(css("div.actions")) == ["Sealed", "Sealed", "Sealed"]
}

test "a longer cutoff doesn't close a ship, or put a container off one that has closed" {
  (days, stage) = each((5, "Closed"), (4, "Open"))
  tab = open_later(days * 24h, "/setup")
  expect change_cutoff(tab, "Haiphong", 120)
    == ["Red River 61S keeps its 36 h, so its cutoff stays Sat 6 Mar, 06:00."]
  expect texts_at(tab, "/sailings/6", "main > header p")
    == ["{stage} Haiphong → Singapore · Cutoff Sat 6 Mar, 06:00"]
  expect texts_at(tab, "/sailings/11", "main > header p")
    == ["Open Haiphong → Singapore · Cutoff Wed 10 Mar, 18:00"]
  tab.visit("/containers/6")
  expect tab.texts(css(".route a")) == ["Red River 61S", "Atlas Regent 47W"]
  expect tab.texts(css(".route .badge")) == ["Booked", "Booked"]
  tab.visit("/disruptions")
  expect tab.texts(css(".notice h3")).has("Nordlys Hem")
  expect not tab.texts(css(".notice h3")).has("Zeeland Tires")
}

test "saving a port names each ship that keeps its hours, for as long as that's so" {
  tab = open_tab("/setup")
  expect change_cutoff(tab, "Shanghai", 240) == [
    "Jade Meridian 208S keeps its 48 h, so its cutoff stays Thu 4 Mar, 18:00.",
    "Silk Horizon 73W keeps its 48 h, so its cutoff stays Mon 8 Mar, 18:00.",
  ]
  tab.click("Undo")
  expect tab.count(css(".alert")) == 0
}
