import ./cargo { PackageId }
import ./fixtures { day, delayed, first_box, loaded_register, shipment_for }

fn slip(register: Register, voyage: Int, days: Int) -> Impact {
  Impact(VoyageId(voyage), register, delayed(register, voyage, days), day(1))
}

fn Impact.rows(self) -> List<Text> {
  @shipments.map(
    it => "{it.shipment.reference()}: {it.before.outlook.name} to {it.after.outlook.name}"
  )
}

test "cargo on a voyage is listed even if a slip does it no harm" {
  impact = slip(loaded_register(), 1, 1)
  expect impact.containers == [first_box] and impact.broken.is_empty()
  expect impact.rows() == ["S-1001: on_time to on_time"]
}

test "unassigned cargo that was counting on a voyage is listed too, with the worst first" {
  register =
    loaded_register().after([:save_shipment(ShipmentId(2), shipment_for("Bo", 3, 32))], day(1))
  impact = slip(register, 3, 1)
  expect impact.rows() == ["S-1002: waiting to late", "S-1001: on_time to on_time"]
  expect impact.lost_promises() == 1
}

test "a broken connection puts a shipment at risk, even with only one package aboard" {
  impact = slip(loaded_register().after([:load([PackageId(21)], first_box)], day(1)), 1, 2)
  expect impact.broken == [first_box]
  expect impact.rows() == ["S-1001: on_time to late", "S-1002: waiting to at_risk"]
}
