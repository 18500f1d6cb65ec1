import json
import ./fixtures {
  booked_register, day, feeder, first_box, food, legs, loaded_register, rotterdam, sailing,
  shanghai, shanghai_closing, singapore, spare,
}
import ./refusals { Refusal }
import ./register { Change, Register, read_copy }
import ./voyages { CutoffHours, Port, Voyage, VoyageId }

fn cutoff_after(changes: [Change], id: VoyageId, now: Moment) -> (Int, Bool) {
  voyage = booked_register().after(changes, now).voyages[id]
  (voyage.cutoff_hours, voyage.has_own_cutoff)
}

test "an extension opens a container again, and an earlier cutoff closes it at once" {
  (now, unload) = (day(4) + 12h, Change.unload([food]))
  expect loaded_register().after([:set_cutoff(feeder, 13), unload], now) fails Refusal.sealed
  expect loaded_register().after([:set_cutoff(feeder, 12), unload], now).packages_in(first_box)
    == []
  expect loaded_register().after([:set_cutoff(feeder, 49), unload], day(3)) fails Refusal.sealed
}

test "a voyage keeps its own hours through its port's new ones and any edit at that port" {
  hours: CutoffHours = each(0, 24, 720)
  edits: List<Change> = [
    shanghai_closing(48),
    :save_voyage(spare, sailing(shanghai, 14, singapore, 19)),
    :save_voyage(spare, sailing(shanghai, 12, rotterdam, 40)),
    :save_voyage(spare, Voyage { ..sailing(shanghai, 12, singapore, 17), is_canceled: true }),
  ]
  for change in edits {
    expect cutoff_after([:set_cutoff(spare, hours), change], spare, day(1)) == (hours, true)
  }
}

test "the port's cutoff is its present one, which the voyage then follows" {
  changes: List<Change> = [:set_cutoff(spare, 6), shanghai_closing(48), :set_cutoff(spare, none)]
  expect cutoff_after(changes, spare, day(1)) == (48, false)
  expect cutoff_after(changes + [shanghai_closing(36)], spare, day(1)) == (36, false)
  expect cutoff_after(changes + [shanghai_closing(36)], spare, day(11)) == (48, false)
}

test "a voyage that's added to a port, or moved there, has no cutoff of its own" {
  id = each(spare, VoyageId(9))
  moved = Voyage { ..sailing(singapore, 12, rotterdam, 40), cutoff_hours: 6, has_own_cutoff: true }
  expect cutoff_after([:set_cutoff(spare, 6), :save_voyage(id, moved)], id, day(1)) == (24, false)
}

test "a ship that has left keeps its hours, if it's on a route or confirmed" {
  expect cutoff_after([:set_cutoff(feeder, 0)], feeder, day(5) - 1s) == (0, true)
  expect cutoff_after([:set_cutoff(feeder, 0)], feeder, day(5)) fails Refusal.cutoff_is_fixed
  expect cutoff_after([:set_cutoff(spare, 0)], spare, day(13)) == (0, true)
  confirmed = booked_register().after([:confirm(spare, day(12))], day(13))
  expect confirmed.after([:set_cutoff(spare, 0)], day(each(1, 13))) fails Refusal.cutoff_is_fixed
  sailed = booked_register().after([:set_cutoff(feeder, 6)], day(1))
  expect sailed.after([:set_cutoff(feeder, none)], day(5)) fails Refusal.cutoff_is_fixed
}

test "a ship that never left keeps its own cutoff, and can be given another" {
  recall = Change.recall(feeder, sailing(shanghai, 7, singapore, 11))
  recalled = booked_register().after([:set_cutoff(feeder, 6)], day(1)).after([recall], day(6))
  expect recalled.voyages[feeder].has_own_cutoff and recalled.cutoff_of(first_box) == day(7) - 6h
  expect cutoff_after([recall, :set_cutoff(feeder, 0)], feeder, day(6)) == (0, true)
}

test "a copy says which cutoffs are a voyage's own, and in an older one none is" {
  register = booked_register().after([:set_cutoff(feeder, 6)], day(1))
  saved = json.encode(register)
  expect read_copy(saved) == register
  older = saved.replace(`,"has_own_cutoff":true`, "").replace(`,"has_own_cutoff":false`, "")
  expect read_copy(older)?.voyages.get(feeder)
    == Voyage { ..register.voyages[feeder], has_own_cutoff: false }
  expect not older.contains("has_own_cutoff")
  expect read_copy(saved.replace(`"cutoff_hours":6`, `"cutoff_hours":721`)) is none
}
