import ./cargo { PackageId }
import ./fixtures {
  Sketch, SomeDay, adding, colombo, day, delayed, first_box, goods, legs, loaded_register,
  rotterdam, sailing, second_box, shanghai, shipment_for, singapore, small_box, timetable_of,
}
import ./register { Change }
import ./voyages { Port, Voyage, VoyageId }

const ada = ShipmentId(1)
const bo = ShipmentId(2)

test "a container goes from loading to arrived as time passes" {
  moments = [day(4), day(4) + 1m, day(5), day(10), day(12), day(32)]
  expect moments.map(now => progress(loaded_register(), first_box, now))
    == [:loading, :closed, :at_sea, :in_port, :at_sea, :arrived]
}

test "a promise holds until the end of its day" {
  expect not shipment_for("Ada", 2, 35).is_late_at(day(36) - 1s)
  expect forecast(delayed(loaded_register(), 3, 3), ada, day(1)).outlook == :on_time
  expect forecast(delayed(loaded_register(), 3, 4), ada, day(1)).outlook == :late
  expect forecast(loaded_register(), ada, day(32)).outlook == :arrived
}

test "after a broken connection, the forecast goes by the best proposal" {
  register = delayed(loaded_register(), 1, 2)
  expect progress(register, first_box, day(1)) == :broken
  expect forecast(register, ada, day(1))
    == Forecast { outlook: :late, arrival: day(39), is_firm: false }
  patient = register.after([:save_shipment(ada, shipment_for("Ada", 2, 39))], day(1))
  expect forecast(patient, ada, day(1)).outlook == :at_risk
  expect forecast(patient.after([:rebook(first_box, legs([1, 4]))], day(1)), ada, day(1)).outlook
    == :on_time
}

test "stranded cargo has lost its promise, and has no date" {
  expect forecast(delayed(loaded_register(), 1, 2), ada, day(20))
    == Forecast { outlook: :late, arrival: none, is_firm: false }
}

test "a split shipment arrives with its last package" {
  split = loaded_register().after([:load([PackageId(21)], first_box)], day(1))
  expect forecast(split, bo, day(1))
    == Forecast { outlook: :waiting, arrival: day(32), is_firm: false }
  placed = split.after([:load(split.unassigned(bo), second_box)], day(1))
  expect forecast(placed, bo, day(1))
    == Forecast { outlook: :late, arrival: day(41), is_firm: true }
}

// The last sailing that has been entered reaches Rotterdam on day 41.
test "unassigned cargo whose sailings may be still to come keeps its promise until the day has gone" {
  register = loaded_register().after([:save_shipment(bo, shipment_for("Bo", 3, 41))], day(1))
  expect forecast(register, bo, day(41)).outlook == :waiting
  expect forecast(register, bo, day(42)).outlook == :late
}

test "so does cargo in a port that has no sailings yet" {
  changes: List<Change> = [
    :save_port(colombo, Port { name: "Colombo", cutoff_hours: 24 }),
    :save_shipment(bo, Shipment { ..shipment_for("Bo", 3, 40), origin: colombo }),
  ]
  register = loaded_register().after(changes, day(1))
  expect forecast(register, bo, day(40)).outlook == :waiting
  expect forecast(register, bo, day(41)).outlook == :late
}

test "unassigned cargo loses its promise with its last cutoff, if the sailings go on past its day" {
  expect forecast(loaded_register(), bo, day(11)).outlook == :waiting
  expect forecast(loaded_register(), bo, day(11) + 1s).outlook == :late
}

// Shanghai's cutoffs are on days 4, 7 and 11, for arrivals on days 32, 41 and 39.
test "unassigned cargo's best date goes by when it's ready, or by now if that's later" {
  cases: List<(Int, Int, Moment?, Outlook)> = [
    (4, 1, day(32), :waiting),
    (5, 1, day(39), :late),
    (1, 5, day(39), :late),
    (12, 1, none, :late),
  ]
  for (ready, today, arrival, outlook) in cases {
    register = loaded_register().after([:save_shipment(bo, shipment_for("Bo", ready, 35))], day(1))
    expect forecast(register, bo, day(today)) == Forecast { outlook, arrival, is_firm: false }
  }
}

// The first box arrives at noon on day 32, and there's a direct sailing that it could take instead.
fn with_rival(arrives: Moment, promised: Int) -> Register {
  booked = Voyage { ..loaded_register().voyages[VoyageId(3)], arrives: day(32) + 12h }
  rival = Voyage { ..sailing(shanghai, 6, rotterdam, 32), arrives }
  changes: List<Change> = [
    :save_voyage(VoyageId(3), booked),
    :save_voyage(VoyageId(6), rival),
    :save_shipment(ada, shipment_for("Ada", 2, promised)),
  ]
  loaded_register().after(changes, day(1))
}

test "a late container is listed to rebook only if it could arrive on an earlier day" {
  arrivals = [day(32) - 1s, day(32), day(32) + 12h, day(33) - 1s, day(33)]
  expect arrivals.map(at => should_rebook(with_rival(at, 30), first_box, day(1)))
    == [true, false, false, false, false]
}

test "a container that's in time isn't listed to rebook, unless a connection is broken" {
  expect not should_rebook(with_rival(day(20), 32), first_box, day(1))
  expect should_rebook(delayed(with_rival(day(20), 99), 1, 2), first_box, day(1))
}

test "one late customer is enough for a shared container to be listed to rebook" {
  shared = with_rival(day(20), 31).after([:load([PackageId(21)], first_box)], day(1))
  expect should_rebook(shared, first_box, day(1))
}

test "a split shipment has no date while one part has no sailing" {
  split = loaded_register().after([:load([PackageId(21)], first_box)], day(1))
  expect forecast(split, bo, day(12)) == Forecast { outlook: :late, arrival: none, is_firm: false }
}

test "a shipment with no packages is neither on time nor late" {
  empty = loaded_register().after([:remove_package(PackageId(10))], day(1))
  expect forecast(empty, ada, day(each(1, 99)))
    == Forecast { outlook: :waiting, arrival: none, is_firm: false }
}

test "the next container to close is the open one whose cutoff is first" {
  expect next_to_close(loaded_register(), day(4)) == (first_box, day(4))
  expect next_to_close(loaded_register(), day(5)) == (second_box, day(7))
  expect next_to_close(loaded_register(), day(8)) is none
}

type Setback = canceled(SomeDay) | arrives_later(SomeDay) | ready_later | longer_cutoff | day_passes

test "no setback gives back a promise that unbooked cargo has lost" (
  sketches: [Sketch; 16],
  promised: SomeDay,
  is_loaded: Bool,
  setbacks: [Setback; 20],
) {
  var changes = [shanghai, singapore, colombo, rotterdam].map(code => Change.save_port(code, Port {
    name: "Port",
    cutoff_hours: 24,
  }))

  changes += timetable_of(sketches.map(it => it.voyage()))
    .map((id, it) => Change.save_voyage(id, it))
  changes += adding(1, shipment_for("Ada", 0, promised), [goods(:food, 1, 1)])
  if is_loaded {
    changes += [:save_container(first_box, small_box(1)), :load([PackageId(10)], first_box)]
  }

  var now = day(0), register = Register().after(changes, day(0))
  for setback in setbacks {
    was_lost = forecast(register, ada, now).outlook == :late
    suffer(edit register, edit now, setback)
    expect not was_lost or forecast(register, ada, now).outlook == :late
  }
}

fn suffer(edit register: Register, edit now: Moment, setback: Setback) {
  change: Change = match setback {
    :canceled(number) => {
      (id, was) = (VoyageId(number), register.voyages[VoyageId(number)])
      canceled = Voyage { ..was, is_canceled: true }
      if was.has_departed(now) { :recall(id, canceled) } else { :save_voyage(id, canceled) }
    }
    :arrives_later(number) => {
      was = register.voyages[VoyageId(number)]
      :save_voyage(VoyageId(number), Voyage { ..was, arrives: was.arrives + 72h })
    }
    :ready_later => :save_shipment(ada, Shipment {
      ..register.shipments[ada],
      ready: register.shipments[ada].ready + 48h,
    })
    :longer_cutoff => :save_port(shanghai, Port {
      name: "Port",
      cutoff_hours: register.ports[shanghai].cutoff_hours + 24,
    })
    :day_passes => {
      now += 24h
      return
    }
  }

  register.apply(change, now)
}
