import ./cargo { PackageId }
import ./fixtures { day, delayed, first_box, legs, loaded_register, second_box, shipment_for }

const ada = ShipmentId(1)
const bo = ShipmentId(2)

test "a container goes from loading to arrived as time passes" {
  moments = [day(4), day(4) + 1m, day(5), day(10), day(12), day(32)]
  expect moments.map(now => progress(loaded_register(), first_box, now))
    == [:loading, :closed, :at_sea, :in_port, :at_sea, :arrived]
}

test "a promise holds until the end of its day" {
  expect not shipment_for("Ada", 2, 35).is_late_at(day(36) - 1s)
  expect forecast(delayed(loaded_register(), 3, 3), ada, day(1)).outlook == :on_time
  expect forecast(delayed(loaded_register(), 3, 4), ada, day(1)).outlook == :late
  expect forecast(loaded_register(), ada, day(32)).outlook == :arrived
}

test "after a broken connection, the forecast goes by the best proposal" {
  register = delayed(loaded_register(), 1, 2)
  expect progress(register, first_box, day(1)) == :broken
  expect forecast(register, ada, day(1))
    == Forecast { outlook: :late, arrival: day(39), is_firm: false }
  patient = register.after([:save_shipment(ada, shipment_for("Ada", 2, 39))], day(1))
  expect forecast(patient, ada, day(1)).outlook == :at_risk
  expect forecast(patient.after([:rebook(first_box, legs([1, 4]))], day(1)), ada, day(1)).outlook
    == :on_time
}

test "stranded cargo has lost its promise, and has no date" {
  expect forecast(delayed(loaded_register(), 1, 2), ada, day(20))
    == Forecast { outlook: :late, arrival: none, is_firm: false }
}

test "a split shipment arrives with its last package" {
  split = loaded_register().after([:load([PackageId(21)], first_box)], day(1))
  expect forecast(split, bo, day(1))
    == Forecast { outlook: :waiting, arrival: day(32), is_firm: false }
  placed = split.after([:load(split.unassigned(bo), second_box)], day(1))
  expect forecast(placed, bo, day(1))
    == Forecast { outlook: :late, arrival: day(41), is_firm: true }
}

test "unassigned cargo with no sailings keeps its promise until the day has gone" {
  expect forecast(loaded_register(), bo, day(40)).outlook == :waiting
  expect forecast(loaded_register(), bo, day(41)).outlook == :late
}
