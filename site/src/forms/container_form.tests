import test_tabs { css, open_tab }

with test_tabs

test "a container is opened for a shipment, loaded and then booked" {
  tab = open_tab("/shipments/12")
  tab.click("New container")
  tab.type("Number", "abcu 1")
  tab.type("Start from the limits of", "20 ft")
  tab.click("Save")
  tab.click("Load 2 packages into ABCU 1")
  expect tab.texts(css(".facts .badge")) == ["To place"]
  tab.visit("/containers/8")
  expect tab.texts(css(".gauge")) == ["1,300 of 28,200 kg", "10.00 of 33.20 m³"]
  tab.click("Book ABCU 1 on Red River 61S, then Southern Cross 18S")
  tab.visit("/shipments/12")
  expect tab.texts(css(".facts .badge")) == ["On time"]
}

test "a container's limits can't be cut below its load" {
  tab = open_tab("/containers/4")
  tab.click("Edit")
  tab.type("Weight limit (kg)", "23000")
  tab.click("Save")
  expect tab.texts(css(".form-error")) == ["The container would be 700 kg over its weight limit."]
}

test "an open container can be removed, but not one that's at sea" {
  tab = open_tab("/containers/2")
  tab.click("Remove")
  expect tab.has_text(css(".toast"), "whose cutoff has passed")
  tab.visit("/containers/4")
  tab.click("Remove")
  tab.click("Remove it")
  expect tab.count(css("article")) == 6
  tab.visit("/shipments/6")
  expect tab.is_visible("For the 2 packages still unassigned, best first.")
}
