import test_tabs { css, open_tab }

with test_tabs

test "shipments are listed with their totals, and those in trouble come first" {
  rows = open_tab("/shipments").texts(css("tbody tr"))
  expect rows.size == 12
  expect rows[..3] == [
    "Nordlys Hem S-1001 Shanghai → Gothenburg 8,300 kg 37.50 m³ Sat 3 Apr Tue 6 Apr at best Promise lost",
    "Vinga Cykel S-1002 Shanghai → Gothenburg 6,200 kg 22.40 m³ Thu 8 Apr Tue 6 Apr at best At risk",
    "Brabant Toys S-1010 Shanghai → Rotterdam 5,500 kg 17.50 m³ Sat 10 Apr Tue 6 Apr at best To place",
  ]
}
