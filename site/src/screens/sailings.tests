import test_tabs { css, open_tab }
import ./helpers { open_later, press_all }

with test_tabs

test "sailings are listed by departure, each with its port's cutoff" {
  rows = open_tab("/sailings").texts(css("tbody tr"))
  expect rows[0]
    == "Silk Dawn 70W Shanghai → Rotterdam Thu 18 Feb, 18:00 Sat 20 Feb, 18:00 Mon 22 Mar, 06:00 1 At sea Unconfirmed"
  expect rows[5]
    == "Red River 61S Haiphong → Singapore Sat 6 Mar, 06:00 Sun 7 Mar, 18:00 Thu 11 Mar, 06:00 2 Open"
}

test "a sailing's status follows the clock" {
  expect open_later(4 * 24h, "/sailings").texts(css("tbody .badge:first-child"))[..5]
    == ["At sea", "Arrived", "At sea", "Closed", "Open"]
}

test "a ship that left without a container doesn't count it as booked, but can't be removed" {
  tab = open_later(4 * 24h, "/containers/1")
  press_all(tab, ["Rebook TERU 481220-6 on Northern Petrel 09W, then Skagen 403N", "Sailings"])
  expect tab.texts(css("tbody tr"))[2]
    == "Atlas Crown 31W Singapore → Rotterdam Wed 3 Mar, 18:00 Thu 4 Mar, 18:00 Fri 26 Mar, 06:00 0 At sea Unconfirmed"
  press_all(tab, ["Atlas Crown 31W", "Remove"])
  expect tab.has_text(css(".toast"), "A container is booked on this sailing, so it has to stay")
  expect tab.texts(css("h1")) == ["Atlas Crown 31W"]
}
