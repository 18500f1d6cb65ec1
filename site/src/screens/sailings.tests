import test_tabs { css, open_tab }
import ./helpers { open_later }

with test_tabs

test "sailings are listed by departure, each with its port's cutoff" {
  rows = open_tab("/sailings").texts(css("tbody tr"))
  expect rows[0]
    == "Silk Dawn 70W Shanghai → Rotterdam Thu 18 Feb, 18:00 Sat 20 Feb, 18:00 Mon 22 Mar, 06:00 1 At sea Unconfirmed"
  expect rows[5]
    == "Red River 61S Haiphong → Singapore Sat 6 Mar, 06:00 Sun 7 Mar, 18:00 Thu 11 Mar, 06:00 2 Open"
}

test "a sailing's status follows the clock" {
  expect open_later(4 * 24h, "/sailings").texts(css("tbody .badge:first-child"))[..5]
    == ["At sea", "Arrived", "At sea", "Closed", "Open"]
}
