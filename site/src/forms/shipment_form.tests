import test_tabs { BrowserTab, css, open_tab }

with test_tabs

fn begin_shipment() -> BrowserTab {
  tab = open_tab("/shipments")
  tab.click("New shipment")
  tab.type("Customer", "Utrecht Books")
  tab.type("From", "Shanghai")
  tab.type("To", "Rotterdam")
  tab.type("Promised by", "2027-04-20")
  tab
}

test "a new shipment gets its packages, and then its containers" {
  tab = begin_shipment()
  tab.click("Save")
  expect tab.texts(css("main > header hgroup")) == ["Utrecht Books S-1013 · Shanghai → Rotterdam"]
  tab.click("Add packages")
  tab.type("Contents", "Atlases")
  tab.type("Weight (kg)", "2000")
  tab.type("Volume (m³)", "1.25")
  tab.type("How many like this", "3")
  tab.click("Save")
  expect tab.texts(css("tbody tr"))[2] == "Atlases 3/3 General 2,000 kg 1.25 m³ Unassigned"
  expect tab.texts(css(".fit button")) == ["Load 3 packages", "Load 3 packages", "Load 2 of 3"]
}

test "each mistake is named, and what was typed stays" {
  set_time_limit(120s)
  (field, entry, message) = each(
    ("Customer", " ", "This can't be left blank."),
    ("To", "Choose a port", "Choose a port."),
    ("To", "Shanghai", "Choose a different port."),
    ("Promised by", "2027-02-28", "That's before the cargo is ready."),
  )
  tab = begin_shipment()
  tab.type(field, entry)
  tab.click("Save")
  expect tab.texts(css(".field-error")) == [message] and tab.value("From") == "CNSHA"
  tab.click("Cancel")
  expect tab.count(css("tbody tr")) == 12
}

test "a loaded package can't be edited into something that doesn't fit" {
  tab = open_tab("/shipments/5")
  tab.click("Edit LED panels")
  tab.type("Kind of cargo", "Toxic")
  tab.click("Save")
  expect tab.texts(css(".form-error")) == ["Food and Toxic cargo can't share a container."]
  tab.type("Kind of cargo", "Batteries")
  tab.click("Save")
  expect tab.texts(css("tbody tr"))
    == ["LED panels Batteries 4,800 kg 18.50 m³ KELU 207745-1 Unload"]
}

test "cargo that will now be ready too late breaks its container's booking" {
  tab = open_tab("/shipments/5")
  tab.click("Edit")
  tab.type("Ready date", "2027-03-05")
  tab.click("Save")
  tab.visit("/containers/3")
  expect tab.texts(css(".alert")) == [
    "Its cargo is ready in Shanghai on Fri 5 Mar, 09:00, which is 15 h after the cutoff for Jade Meridian 208S.",
  ]
}

test "cargo can be held up past its promised day, and its customer then gets a notice" {
  tab = open_tab("/shipments/5")
  tab.click("Edit")
  tab.type("Ready date", "2027-04-20")
  tab.click("Save")
  expect tab.texts(css(".field-error")).is_empty()
  tab.visit("/disruptions")
  expect tab.value("Notice to Delft Lighting").contains("was promised for 14 April 2027.")
}

// Shipment 10 was promised for 10 April.
test "a promise that stands goes with any ready date, and a new one can't be before it" {
  set_time_limit(120s)
  (ready, promised) = (each(9..=11), each(9..=11))
  tab = open_tab("/shipments/10")
  tab.click("Edit")
  tab.type("Ready date", "2027-04-{ready.zero_pad(2)}")
  tab.type("Promised by", "2027-04-{promised.zero_pad(2)}")
  tab.click("Save")
  expect tab.is_visible("Edit shipment") == (promised != 10 and promised < ready)
}

test "removing a ticked package, and then its shipment, frees their room" {
  tab = open_tab("/shipments/4")
  tab.click(css("thead input"))
  tab.click("Remove Oolong tea")
  expect tab.is_visible("For the 1 package ticked, best first.")
  tab.click("Remove")
  tab.click("Remove it")
  expect tab.count(css("tbody tr")) == 11
  tab.visit("/containers/3")
  expect tab.texts(css(".gauge"))[0] == "4,800 of 26,700 kg"
}

test "two tabs that edit different fields at once both keep their changes" {
  (ours, theirs) = (open_tab("/shipments/10"), open_tab("/shipments/10"))
  ours.click("Edit")
  ours.type("Promised by", "2027-04-30")
  theirs.click("Edit")
  theirs.type("Customer", "Zeno Toys")
  theirs.type("To", "Gothenburg")
  theirs.type("Ready date", "2027-03-02")
  theirs.click("Save")
  ours.click("Save")
  expect ours.texts(css("main > header hgroup")) == ["Zeno Toys S-1010 · Shanghai → Gothenburg"]
  expect ours.texts(css(".facts dd"))[1..3] == ["Tue 2 Mar, 09:00", "Fri 30 Apr"]
}
