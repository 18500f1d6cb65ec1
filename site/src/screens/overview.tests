import test_tabs { css, open_tab }

with test_tabs

test "the container with a broken connection comes first, with the sailings that would mend it" {
  tab = open_tab("/")
  expect tab.texts(css(".who"))[0] == "TERU 481220-6 Shanghai → Gothenburg Needs rebooking"
  expect tab.name_of(css(`a.broken[href="/sailings/3"]`)) == "Can't board Atlas Crown 31W"
  expect tab.name_of(css(`a.proposed[href="/sailings/7"]`)) == "Proposed: Northern Petrel 09W"
  expect (tab.count(css("a.carried")), tab.count(css("a.broken")), tab.count(css("a.proposed")))
    == (11, 2, 2)
  expect tab.name_of(css(".promise.late")) == "Nordlys Hem, promised Sat 3 Apr: Promise lost"
}

// The chart runs for 60.25 days, from 17 February at 18:00 to the start of 19 April.
test "ships, cutoffs and promises are drawn at their times" {
  tab = open_tab("/")
  expect tab.attribute("Booked on Silk Horizon 73W", "style") == "left: 34.85%; width: 48.96%;"
  expect tab.attribute(css(`[aria-label="KELU 119034-8"] .cutoff`), "style")
    == "left: 31.54%; width: 3.32%;"
  expect tab.attribute(css(".promise.late"), "style") == "left: 75.1%;"
  expect tab.attribute(css(`[aria-label="KELU 119034-8"] .now`), "style") == "left: 19.29%;"
}

test "the tiles say what there is to do, and follow the work" {
  tab = open_tab("/")
  expect tab.texts(css(".tile")) == [
    "Containers to rebook 1 TERU 481220-6",
    "Notices to send 1 Nordlys Hem",
    "Departures to confirm 2 Silk Dawn 70W, Coral Trader 114S",
    "Shipments to load 3 Brabant Toys, Maas Machinery, Paddington Home",
    "Next cutoff 3 d 8 h KELU 207745-1",
  ]
  tab.click(css(".tile", showing: "Shipments to load"))
  tab.click("Load 2 packages into KELU 345562-0")
  tab.click("Overview")
  expect tab.texts(css(".tile small"))[1..4] == [
    "Nordlys Hem, Brabant Toys",
    "Silk Dawn 70W, Coral Trader 114S",
    "Maas Machinery, Paddington Home",
  ]
}
