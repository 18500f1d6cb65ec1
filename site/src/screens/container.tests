import test_tabs { css, open_tab }
import ../rules/cargo { ContainerId, Shipment, ShipmentId }
import ../rules/fixtures { day, shanghai, small_box }
import ../rules/register { Change }
import ../rules/sample { sample }
import ../rules/voyages { Port, Voyage, VoyageId }
import ./helpers { open_later, press_all }

with test_tabs

const best = "Rebook TERU 481220-6 on Northern Petrel 09W, then Skagen 403N"

test "a broken connection is explained, and rebooking leaves the departed leg alone" {
  tab = open_tab("/containers/1")
  expect tab.texts(css(".alert")) == [
    "It reaches Singapore on Thu 4 Mar, 12:00, which is 18 h after the cutoff for Atlas Crown 31W.",
  ]
  expect tab.texts(css(".proposals li")) == [
    "Northern Petrel 09W, then Skagen 403N Leaves Singapore Tue 9 Mar · arrives Tue 6 Apr Misses 1 of 2 promises Rebook",
    "Straits Voyager 05W, then Skagen 404N Leaves Singapore Sun 7 Mar · arrives Mon 12 Apr Misses 2 of 2 promises Rebook",
    "Atlas Regent 47W, then Skagen 404N Leaves Singapore Mon 15 Mar · arrives Mon 12 Apr Misses 2 of 2 promises Rebook",
  ]
  departed = "Coral Trader 114S Shanghai → Singapore · Wed 24 Feb, 18:00 to Thu 4 Mar, 12:00 Presumed, ship unconfirmed Departed"
  expect tab.texts(css(".route li"))[0] == departed
  tab.click(best)
  expect tab.texts(css(".route li"))[0] == departed
  expect tab.texts(css(".route a"))[1..] == ["Northern Petrel 09W", "Skagen 403N"]
  expect tab.texts(css("hgroup p")) == ["At sea Shanghai → Gothenburg · Arrives Tue 6 Apr"]
}

test "a ship that left without the container stays on its route" {
  tab = open_later(4 * 24h, "/containers/1")
  tab.click(best)
  expect tab.texts(css(".route .badge")) == ["Departed", "Left without it", "Booked", "Booked"]
}

test "a container lists whose packages it has" {
  tab = open_tab("/containers/3")
  tab.click("Unload Oolong tea")
  expect tab.texts(css("tbody a")) == ["Van Oord Tea S-1004", "Delft Lighting S-1005"]
  expect tab.texts(css(".gauge")) == ["9,000 of 26,700 kg", "32.50 of 67.70 m³"]
}

// These share container 3 with shipment 4's tea.
fn panels_ready_on(number: Int) -> Change {
  panels = ShipmentId(5)
  :save_shipment(panels, Shipment { ..sample(day(1)).shipments[panels], ready: day(number) })
}

test "cargo that's too late for every ship doesn't trap the rest of its container" {
  tab = open_later(4 * 24h, "/containers/3", changes: [panels_ready_on(20)])
  expect tab.is_visible("Add a sailing")
    and tab.texts(css("div.actions")) == ["Sealed", "Sealed", "Sealed"]
  tab.click("Cancel the booking of KELU 207745-1")
  tab.click("Unload LED panels")
  tab.click("Book KELU 207745-1 on Silk Horizon 73W")
  tab.visit("/shipments/4")
  expect tab.texts(css(".facts dd"))[3] == "Fri 9 Apr"
}

// The waits end after its first ship has closed, after that has left, and after every ship has.
test "however and whenever a container was left at its origin, its cargo can be got out" {
  set_time_limit(120s)
  jade_meridian = VoyageId(4)
  sooner = Voyage { ..sample(day(1)).voyages[jade_meridian], departs: day(4) }
  (cause, days_to_close) = each(
    (panels_ready_on(6), 4),
    (Change.save_port(shanghai, Port { name: "Shanghai", cutoff_hours: 120 }), 1),
    (Change.save_voyage(jade_meridian, sooner), 2),
  )
  (days, departed) = each((days_to_close, 0), (6, 1), (50, 2))
  tab = open_later(days * 24h, "/containers/3", changes: [cause])
  tab.click("Cancel the booking of KELU 207745-1")
  for contents in ["LED panels", "Jasmine tea", "Oolong tea"] { tab.click("Unload {contents}") }

  // Taking the late cargo out doesn't put the container aboard a ship that has gone.
  tab.reload()
  expect tab.texts(css(".route .badge")) == List.filled(departed, Text("Left without it"))
  expect tab.is_visible("It's empty. Open a shipment to load it.")
}

test "removing a container asks first, and can still be undone" {
  tab = open_tab("/containers/3")
  tab.click("Remove")
  expect tab.texts(css("dialog :is(h2, p)"))
    == ["Remove KELU 207745-1?", "Its 3 packages will be unloaded. Its booking will go."]
  tab.click("Cancel")
  expect tab.count(css("tbody tr")) == 3 and tab.is_disabled("Undo")
  press_all(tab, ["Remove", "Remove it"])
  expect tab.address() == "/containers" and tab.count(css("article")) == 6
  press_all(tab, ["Undo", "KELU 207745-1"])
  expect tab.count(css("tbody tr")) == 3 and tab.count(css(".route a")) == 2
}

test "an empty container with no booking is asked about too" {
  tab = open_later(0s, "/containers/8", changes: [:save_container(ContainerId(8), small_box(8))])
  tab.click("Remove")
  expect tab.texts(css("dialog p")) == ["It has no packages. It has no booking."]
}

test "a yes doesn't cover what another tab has loaded since the question" {
  (ours, theirs) = (open_tab("/containers/3"), open_tab("/shipments/10"))
  ours.click("Remove")
  theirs.click("Load 2 packages into KELU 207745-1")
  ours.click("Remove it")
  expect ours.has_text(css(".toast"), "Another tab")
  ours.click("Remove")
  expect ours.has_text(css("dialog p"), "Its 5 packages")
}
