// These tests open the sample register, on Monday 1 March 2027 just after 09:00.
import test_tabs { css, open_tab }

with test_tabs

test "an unknown address says so" {
  expect open_tab("/nowhere").is_visible("There's no such page")
}
