import test_tabs { css, open_tab }

with test_tabs

test "a new sailing is proposed at once, and can save a promise" {
  tab = open_tab("/sailings")
  tab.click("New sailing")
  tab.type("Vessel and voyage number", "Swift 1W")
  tab.type("From", "Singapore")
  tab.type("To", "Gothenburg")
  tab.type("Arrival date", "2027-03-08")
  tab.click("Save")
  expect tab.texts(css(".field-error")) == ["It has to arrive after it departs."]
  tab.type("Arrival date", "2027-04-03")
  tab.click("Save")
  tab.visit("/disruptions")
  expect tab.texts(css(".proposals li"))[0]
    == "Swift 1W Leaves Singapore Mon 8 Mar · arrives Sat 3 Apr In time for everyone Rebook"
  expect tab.is_visible("No customer is waiting for news.")
  tab.click("Show all 4")
  expect tab.count(css(".proposals li")) == 4
}

test "a booked sailing can be renamed, but only an unbooked one can be removed" {
  tab = open_tab("/sailings/8")
  tab.click("Edit")
  tab.type("Vessel and voyage number", "Silk Road 1W")
  tab.click("Save")
  tab.click("Remove")
  expect tab.texts(css("h1")) == ["Silk Road 1W"]
  tab.visit("/sailings/5")
  tab.click("Remove")
  expect tab.count(css("tbody tr")) == 16
}
