import ./fits
import ./fixtures {
  Pick, booked_register, bulky, colombo, day, delayed, feeder, first_box, food, goods, heavy, legs,
  loaded_register, one_of, poison, refusal_of, rotterdam, sailed_on, sailing, second_box, shanghai,
  shanghai_closing, shipment_for, singapore, small_box,
}
import ./forecasts
import ./sample { sample }

// Voyages 1, 5 and 2 leave Shanghai on days 5, 8 and 12.
test "a port's new cutoff applies to the voyages that are open under both the old and the new" {
  cases: List<(CutoffHours, Moment, List<Int>)> = [
    (72, day(2), [72, 72, 24, 24, 72]),
    (72, day(2) + 1s, [24, 72, 24, 24, 72]),
    (72, day(6), [24, 72, 24, 24, 24]),
    (0, day(4), [0, 0, 24, 24, 0]),
    (0, day(4) + 1s, [24, 0, 24, 24, 0]),
  ]
  feeding = Voyage { ..booked_register().voyages[feeder], is_canceled: each(false, true) }
  register = booked_register().after([:save_voyage(feeder, feeding)], day(1))
  for (hours, now, expected) in cases {
    expect register.after([shanghai_closing(hours)], now).voyages
        .map((_, it) => Int(it.cutoff_hours))
      == expected
  }
}

test "a voyage that has left keeps its hours when its arrival is corrected" {
  late = booked_register().after(
    [shanghai_closing(72), :save_voyage(feeder, sailing(shanghai, 5, singapore, 11))],
    day(6),
  )
  expect late.voyages[feeder].cutoff_hours == 24
}

test "a delay opens a voyage again, with its own hours until the port's next change" {
  now = day(4) + 1h
  slipped = booked_register()
    .after([shanghai_closing(72), :save_voyage(feeder, sailing(shanghai, 9, singapore, 14))], now)
  expect slipped.cutoff_of(first_box) == day(8) and not slipped.is_closed(first_box, now)
  expect slipped.after([shanghai_closing(72)], now).cutoff_of(first_box) == day(8)
  expect slipped.after([shanghai_closing(48)], now).cutoff_of(first_box) == day(7)
}

test "a voyage that's added to a port, or moved there, takes its hours" {
  id = VoyageId(each(9, 4))
  register = booked_register()
    .after([shanghai_closing(72), :save_voyage(id, sailing(shanghai, 3, singapore, 9))], day(1))
  expect register.voyages[id].cutoff_hours == 72
}

test "an edited voyage keeps its hours, whichever it came with" {
  stale = Voyage { ..sailing(shanghai, 5, singapore, 10), cutoff_hours: each(0, 72) }
  expect booked_register().after([:save_voyage(feeder, stale)], day(1)).voyages[feeder].cutoff_hours
    == 24
}

test "a port or a voyage can be removed only while nothing uses it" {
  register = booked_register()
    .after([:save_port(colombo, Port { name: "Colombo", cutoff_hours: 0 })], day(1))
  expect refusal_of(register, :remove_port(singapore), day(1)) == :port_in_use
  expect refusal_of(register, :remove_voyage(feeder), day(1)) == :voyage_in_use
  expect refusal_of(register, :save_voyage(feeder, sailing(shanghai, 5, colombo, 10)), day(1))
    == :voyage_in_use
  smaller = register.after([:remove_port(colombo), :remove_voyage(VoyageId(2))], day(1))
  expect (smaller.ports.size, smaller.voyages.size) == (3, 4)
}

test "one sailing, container or shipment is enough to keep a port, at either end" {
  (from, to) = each((colombo, rotterdam), (shanghai, colombo))
  users: List<Change> = [
    :save_voyage(VoyageId(9), sailing(from, 5, to, 10)),
    :save_container(ContainerId(9), ContainerDetails {
      ..small_box(9),
      origin: from,
      destination: to,
    }),
    :save_shipment(ShipmentId(9), Shipment {
      ..shipment_for("Cy", 1, 40),
      origin: from,
      destination: to,
    }),
  ]
  port = Change.save_port(colombo, Port { name: "Colombo", cutoff_hours: 0 })
  for user in users {
    expect refusal_of(booked_register().after([port, user], day(1)), :remove_port(colombo), day(1))
      == :port_in_use
  }
}

test "a ship that has left can be late, but saving it can't bring it back" {
  register = booked_register()
  canceled = Voyage { ..register.voyages[feeder], is_canceled: true }
  expect refusal_of(register, :save_voyage(feeder, sailing(shanghai, 6, singapore, 15)), day(6))
    is none
  for edited in [
    sailing(shanghai, 7, singapore, 15),
    sailing(shanghai, 4, singapore, 10),
    canceled,
  ] {
    expect refusal_of(register, :save_voyage(feeder, edited), day(6)) == :voyage_has_departed
  }
}

test "a booked voyage can't be made to have left" {
  change = Change.save_voyage(feeder, sailing(shanghai, 2, singapore, 10))
  expect refusal_of(booked_register(), change, day(3)) == :voyage_has_not_departed
}

test "two containers can't have one number, however it's written" {
  twin = ContainerDetails { ..small_box(3), number: "box-1" }
  expect refusal_of(booked_register(), :save_container(ContainerId(3), twin), day(1))
    == :number_taken
}

test "a booked container keeps its route and its ports when it's edited" {
  renamed = booked_register().after([:save_container(first_box, small_box(7))], day(1))
  expect renamed.containers[first_box].route.legs == legs([1, 3])
  diverted = ContainerDetails { ..small_box(1), destination: singapore }
  expect refusal_of(renamed, :save_container(first_box, diverted), day(1)) == :container_in_use
}

test "a container can't be taken off a ship that has left" {
  expect refusal_of(booked_register(), :rebook(first_box, legs([2, 4])), day(4)) is none
  expect refusal_of(booked_register(), :rebook(first_box, legs([2, 4])), day(5))
    == :unworkable_route
}

test "packages that each fit are refused together, with every reason" {
  register = loaded_register()
  expect refusal_of(register, :load([heavy], first_box), day(1)) is none
  expect refusal_of(register, :load([bulky], first_box), day(1)) is none
  expect register.obstacles([heavy, bulky], first_box, day(1))
    == [:unsafe_load(:overweight(50)), :unsafe_load(:overfull(2))]
}

test "cargo has to be going the same way, and be ready by the cutoff" {
  cases: List<(Shipment, Refusal?)> = [
    (shipment_for("Bo", 4, 40), none),
    (shipment_for("Bo", 5, 40), :not_ready),
    (Shipment { ..shipment_for("Bo", 1, 40), destination: singapore }, :wrong_lane),
    (Shipment { ..shipment_for("Bo", 1, 40), origin: singapore }, :wrong_lane),
  ]
  for (shipment, refusal) in cases {
    register = loaded_register().after([:save_shipment(ShipmentId(2), shipment)], day(1))
    expect refusal_of(register, :load([heavy], first_box), day(1)) == refusal
  }
}

test "an edit can't overload a container from either side" {
  register = loaded_register()
  expect refusal_of(register, :save_package(food, ShipmentId(1), goods(:food, 1001, 4)), day(1))
    == :unsafe_load(:overweight(1))
  smaller = ContainerDetails { ..small_box(1), max_volume: 3 }
  expect refusal_of(register, :save_container(first_box, smaller), day(1))
    == :unsafe_load(:overfull(1))
}

test "incompatible cargo stays apart, whether the mark or the loading comes first" {
  (forbid, load) =
    (Change.forbid(Clash { one: :toxic, other: :food }), Change.load([poison], first_box))
  strict = loaded_register().after([forbid], day(1))
  expect refusal_of(strict, load, day(1)) is some(:unsafe_load(:mixed(_)))
  expect refusal_of(loaded_register().after([load], day(1)), forbid, day(1))
    == :already_mixed("BOX 1")
  lifted = strict.after([:allow(Clash { one: :food, other: :toxic })], day(1))
  expect refusal_of(lifted, load, day(1)) is none
}

test "after the cutoff, a container's cargo can't be touched until it has arrived" {
  register = loaded_register()
  expect refusal_of(register, :load([heavy], first_box), day(5)) == :closed
  touches: List<Change> = [
    :unload([food]),
    :load([food], second_box),
    :remove_package(food),
    :save_package(food, ShipmentId(1), goods(:food, 1, 1)),
    :save_shipment(ShipmentId(1), shipment_for("Ada", 9, 35)),
    :remove_shipment(ShipmentId(1)),
    :remove_container(first_box),
  ]
  for change in touches { expect refusal_of(register, change, day(5)) == :sealed }

  cleared = register.after([:remove_shipment(ShipmentId(1)), :remove_container(first_box)], day(32))
  expect (cleared.packages.size, cleared.containers.size) == (3, 1)
}

// The feeder's cutoff slips to day 14. The next ship still closes on day 11, and leaves on day 12.
test "a container whose feeder has slipped stays open after the next ship has closed" {
  register = delayed(loaded_register(), 1, 10)
  today = each(12, 14)
  expect refusal_of(register, :load([heavy], first_box), day(today)) is none
  expect refusal_of(register, :unload([food]), day(today)) is none
  expect refusal_of(register, :unload([food]), day(15)) == :sealed
}

test "a container whose feeder is canceled can be unloaded after the next ship has left" {
  canceled = Voyage { ..loaded_register().voyages[feeder], is_canceled: true }
  register = loaded_register().after([:save_voyage(feeder, canceled)], day(1))
  expect refusal_of(register, :unload([food]), day(13)) is none
}

test "a shipment can't be removed until the moment that its container arrives" {
  expect loaded_register()
    .after([:remove_shipment(ShipmentId(1))], day(32) - 1s) fails Refusal.sealed
}

test "a package can't be saved over another shipment's" {
  expect refusal_of(
    loaded_register(),
    :save_package(food, ShipmentId(2), goods(:food, 1, 1)),
    day(1),
  ) == :gone
}

test "removing an open container leaves its packages unassigned" {
  register = loaded_register().after([:remove_container(first_box)], day(1))
  expect register.unassigned(ShipmentId(1)) == [food]
}

test "a loaded shipment can't change ports, but it can be late, which breaks its first leg" {
  diverted = Shipment { ..shipment_for("Ada", 2, 35), destination: singapore }
  expect refusal_of(loaded_register(), :save_shipment(ShipmentId(1), diverted), day(1))
    == :shipment_in_use
  late =
    loaded_register().after([:save_shipment(ShipmentId(1), shipment_for("Ada", 6, 35))], day(1))
  expect late.journey(first_box).broken_leg()?.id == feeder
}

test "a container that was left behind opens again once it's rebooked" {
  late =
    loaded_register().after([:save_shipment(ShipmentId(1), shipment_for("Ada", 6, 35))], day(1))
  expect late.is_closed(first_box, day(6))
  emptied = late.after([:rebook(first_box, legs([2, 4])), :unload([food])], day(6))
  expect emptied.journey(first_box).legs.map(leg => leg.state) == [:missed, :carried, :carried]
  expect emptied.cutoff_of(first_box) == day(11)
}

test "a booking can only be canceled once its first sailing has closed without the container" {
  late =
    loaded_register().after([:save_shipment(ShipmentId(1), shipment_for("Ada", 6, 35))], day(1))
  expect refusal_of(late, :unbook(first_box), day(4)) == :not_stuck_at_origin
  expect refusal_of(late, :unbook(first_box), day(5)) is none

  // The second of these sails, and is stuck in Singapore.
  for register in [loaded_register(), delayed(loaded_register(), 1, 2)] {
    expect refusal_of(register, :unbook(first_box), day(each(1, 7, 20, 40))) == :not_stuck_at_origin
  }
}

test "a removed shipment's number isn't used again" {
  expect loaded_register().after([:remove_shipment(ShipmentId(2))], day(1)).new_shipment_id()
    == ShipmentId(3)
}

test "late news of a late arrival shows that the next ship left without the container" {
  register =
    loaded_register().after([:save_voyage(feeder, sailing(shanghai, 5, singapore, 12))], day(14))
  expect register.journey(first_box).broken_leg()?.id == VoyageId(3)
  rebooked = register.after([:rebook(first_box, legs([4]))], day(14))
  expect rebooked.containers[first_box].route.legs == legs([1, 3, 4])
  expect rebooked.containers_on(VoyageId(3)).is_empty()
}

test "the register moves on at each booked cutoff and departure" {
  spans = [(day(1), day(4)), (day(4), day(4) + 1s), (day(5) - 1s, day(5)), (day(13), day(30))]
  expect spans.map(((since, now)) => booked_register().has_moved_on(since, now))
    == [false, true, true, false]
}

type Step =
  | wait(Pick)
  | slip(Pick, Pick)
  | cancel(Pick)
  | cutoff(Pick, Pick)
  | ready(Pick, Pick)
  | load(Pick)
  | unload(Pick)
  | rebook(Pick)
  | unbook(Pick)

// What the page offers is always accepted, so those two steps apply it with no `catch`.
fn take_step(edit register: Register, edit now: Moment, step: Step) {
  change: Change = match step {
    :wait(pick) => {
      now += pick * 7h
      return
    }
    :load(pick) => {
      fit = fits.fits(register, [one_of(register.packages.keys(), pick) else return], now)[0]
      if fit.is_suitable() { register.apply(:load(fit.fitting, fit.container), now) }
      return
    }
    :rebook(pick) => {
      id = one_of(register.containers.keys(), pick) else return
      if forecasts.proposals(register, id, now).first() is some(it) {
        register.apply(:rebook(id, it.legs), now)
      }

      return
    }
    :slip(pick, days) => {
      id = one_of(register.voyages.keys(), pick) else return
      (was, by) = (register.voyages[id], (days - 4) * 24h)
      :save_voyage(id, Voyage { ..was, departs: was.departs + by, arrives: was.arrives + by })
    }
    :cancel(pick) => {
      id = one_of(register.voyages.keys(), pick) else return
      :save_voyage(id, Voyage {
        ..register.voyages[id],
        is_canceled: not register.voyages[id].is_canceled,
      })
    }
    :cutoff(pick, days) => {
      code = one_of(register.ports.keys(), pick) else return
      :save_port(code, Port { name: "Port", cutoff_hours: days * 24 })
    }
    :ready(pick, days) => {
      id = one_of(register.shipments.keys(), pick) else return
      :save_shipment(id, Shipment { ..register.shipments[id], ready: day(days) })
    }
    :unbook(pick) => :unbook(one_of(register.containers.keys(), pick) else return)
    :unload(pick) => :unload([one_of(register.packages.keys(), pick) else return])
  }

  register.apply(change, now) catch _ {}
}

test "nothing that an operator does changes what has sailed, or what was aboard" (
  steps: [Step; 20],
) {
  set_time_limit(120s)
  var now = day(1), register = sample(day(1))
  for step in steps {
    before = copy register
    take_step(edit register, edit now, step)
    for id, container in register.containers {
      sailed = sailed_on(before.journey(id), now)
      if sailed.find_where(leg => register.voyages[leg].arrives != before.voyages[leg].arrives)
          is some(corrected) {
        // News of when a ship really got in may show that the connection after it was missed.
        expect sailed_on(register.journey(id), now).starts_with(sailed[..corrected + 1])
      } else if before.journey(id).broken_leg() is some(leg)
          and leg.voyage.has_departed(now)
          and register.voyages[leg.id] != leg.voyage {
        // And news that a ship left late may show that it was caught after all.
        expect sailed_on(register.journey(id), now).starts_with(sailed)
      } else {
        expect sailed_on(register.journey(id), now) == sailed
      }

      expect sailed.is_empty() or register.packages_in(id) == before.packages_in(id)
      expect register.packages_in(id)
        .all(it => register.shipment_of(it).lane() == container.details.lane())
    }
  }
}
