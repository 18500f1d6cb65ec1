import test_tabs { css, open_tab }

with test_tabs

test "a container's card has its totals, and draws each package to scale" {
  tab = open_tab("/containers")
  tab.type("Search", "119034")
  expect tab.texts(css(".gauge")) == ["23,700 of 28,200 kg", "17.50 of 33.20 m³"]
  expect tab.attribute(css(".gauge:first-child progress"), "value") == "84"
  expect tab.attribute(css(".block.cargo-general"), "style") == "width: 36.1%;"
  expect tab.texts(css(".card .badge")) == ["Loading", "General", "Batteries"]
  expect tab.texts(css(".card footer")) == ["Closes in 7 d 8 h · arrives Fri 9 Apr"]
  tab.type("Search", "Lisbon")
  expect tab.is_visible("No container matches that.")
}
