import test_tabs { css, in_row, open_tab, role }
import ./helpers { open_later, press_all }

with test_tabs

test "containers are ranked, and each says how it would arrive or what's in the way" {
  tab = open_tab("/shipments/10")
  expect tab.texts(css(".fit header")) == [
    "KELU 207745-1 4 days to spare",
    "KELU 345562-0 3 days late",
    "KELU 119034-8 1 day to spare",
  ]
  expect tab.texts(css(".fit .remark")) == [
    "The container would be 1,000 kg over its weight limit.",
    "The container would be 1.80 m³ over its volume limit.",
  ]
  expect tab.texts(css(".fit:first-child .gauge")) == ["17,800 of 26,700 kg", "61.00 of 67.70 m³"]
  expect tab.is_visible("Not shown: 4 containers that are closed or going elsewhere.")
}

test "readiness and incompatible cargo rule containers out" {
  tab = open_tab("/shipments/11")
  expect tab.texts(css(".fit .remark")) == [
    "The cargo isn't ready until after the cutoff.",
    "Flammable and Batteries cargo can't share a container.",
  ]
  expect tab.count(css(".fit button")) == 1
}

test "a shipment can be split between containers, and that's saved" {
  tab = open_tab("/shipments/10")
  tab.click("Load 1 of 2 into KELU 119034-8")
  tab.click("Load 1 package into KELU 207745-1")
  tab.reload()
  expect tab.texts(css("tbody a")) == ["KELU 119034-8", "KELU 207745-1"]
  expect tab.texts(css(".who a")) == ["KELU 119034-8", "KELU 207745-1"]
  expect tab.texts(css(".facts dd")) == ["On time", "Wed 3 Mar, 09:00", "Sat 10 Apr", "Fri 9 Apr"]
}

test "a ticked package moves to another container, and can be unloaded" {
  tab = open_tab("/shipments/4")
  tab.click(in_row("Oolong tea", role(:checkbox)))
  tab.click("Load 1 package into KELU 119034-8")
  expect tab.texts(css("tbody a")) == ["KELU 207745-1", "KELU 119034-8"]
  tab.click("Unload Oolong tea")
  expect tab.is_visible("For the 1 package still unassigned, best first.")
}

test "cargo at sea is sealed" {
  expect open_tab("/shipments/3").texts(css("div.actions")) == ["Sealed", "Sealed"]
}

test "a package in the only open container on its route isn't told that there's none" {
  tab = open_tab("/shipments/7")
  tab.click(in_row("Cashews", role(:checkbox)))
  expect tab.texts(css("p.empty")) == ["No other open container goes Haiphong → Sydney."]
  tab.close()
  expect open_later(6 * 24h, "/shipments/12").texts(css("p.empty"))
    == ["No open container goes Haiphong → Sydney."]
}

test "removing a shipment asks first, and can still be undone" {
  tab = open_tab("/shipments/4")
  tab.click("Remove")
  expect tab.texts(css("dialog :is(h2, p)"))
    == ["Remove S-1004 for Van Oord Tea?", "Its 2 packages will go too. No booking will go."]
  tab.click("Cancel")
  expect tab.count(css("tbody tr")) == 2 and tab.is_disabled("Undo")
  press_all(tab, ["Remove", "Remove it"])
  expect tab.address() == "/shipments" and tab.count(css("tbody tr")) == 11
  press_all(tab, ["Undo", "Van Oord Tea S-1004"])
  expect tab.texts(css("tbody a")) == ["KELU 207745-1", "KELU 207745-1"]
}

test "a shipment with one package, or none, is asked about too" {
  tab = open_tab("/shipments/11")
  tab.click("Remove")
  expect tab.texts(css("dialog p")) == ["Its 1 package will go too. No booking will go."]
  press_all(tab, ["Cancel", "Remove Lithium tool packs", "Remove"])
  expect tab.texts(css("dialog p")) == ["It has no packages. No booking will go."]
}
