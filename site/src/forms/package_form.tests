import test_tabs { css }
import ../screens/helpers { open_later, type_all }

with test_tabs

test "up to 50 packages are added as one change, and each needs a weight and a volume" {
  tab = open_later(0s, "/shipments/11")
  tab.click("Add packages")
  tab.type("Contents", "Bolts")
  for (count, weight, volume, errors) in [
    ("51", "1", "0.01", "Add from 1 to 50 at a time."),
    ("50", "0", "0.01", "Enter whole kilograms, from 1 to 1,000,000."),
    ("50", "1", "0", "Enter from 0.01 to 1,000 cubic meters."),
    ("50", "1", "0.01", ""),
  ] {
    type_all(tab, [("How many like this", count), ("Weight (kg)", weight), ("Volume (m³)", volume)])
    tab.click("Save")
    expect tab.texts(css(".field-error")).join(" ") == errors
  }

  expect tab.is_visible("For the 51 packages still unassigned, best first.")
  tab.click("Undo")
  expect tab.is_visible("For the 1 package still unassigned, best first.")
}
