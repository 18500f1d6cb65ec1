import time
import ./cargo {
  Cargo, ContainerDetails, ContainerId, Goods, PackageId, Shipment, ShipmentId, Volume, Weight,
}
import ./journeys { Journey, Timetable }
import ./refusals { Refusal }
import ./register { Change, Register }
import ./voyages { CutoffHours, Port, PortCode, Position, Voyage, VoyageId }

pub const shanghai: PortCode = "CNSHA"
pub const singapore: PortCode = "SGSIN"
pub const colombo: PortCode = "LKCMB"
pub const rotterdam: PortCode = "NLRTM"

// Day 1 begins on Monday 1 March 2027.
pub fn day(number: Int) -> Moment { Moment.from_seconds(1_803_859_200) + (number - 1) * 24h }

pub fn at(port: PortCode, day_number: Int) -> Position { Position { port, time: day(day_number) } }

// Its cutoff is a day before it departs.
pub fn sailing(from: PortCode, departs: Int, to: PortCode, arrives: Int) -> Voyage {
  Voyage {
    vessel: "Tern",
    from,
    to,
    departs: day(departs),
    arrives: day(arrives),
    cutoff_hours: 24,
  }
}

pub fn legs(numbers: [Int]) -> List<VoyageId> { numbers.map(number => VoyageId(number)) }

// The voyages are numbered from 1.
pub fn timetable_of(voyages: [Voyage]) -> Timetable {
  var timetable = Timetable()
  for index, voyage in voyages { timetable[VoyageId(index + 1)] = voyage }

  timetable
}

// Voyages 1 and 2 feed Singapore, 3 and 4 go on from there, and 5 is slow but direct.
pub fn usual_voyages() -> List<Voyage> {
  [
    sailing(shanghai, 5, singapore, 10),
    sailing(shanghai, 12, singapore, 17),
    sailing(singapore, 12, rotterdam, 32),
    sailing(singapore, 19, rotterdam, 39),
    sailing(shanghai, 8, rotterdam, 41),
  ]
}

pub const feeder = VoyageId(1)
pub const spare = VoyageId(2)
pub const liner = VoyageId(3)
pub const direct = VoyageId(5)

// Generated voyages share four ports and a few weeks, so that they often connect.
pub data Sketch { from: Quarter, ports_on: Hops, departs: SomeDay, days: Hops, is_canceled: Bool }
pub type Quarter = Int where 0 <= it <= 3
pub type Hops = Int where 1 <= it <= 3
pub type SomeDay = Int where 1 <= it <= 16

pub fn Sketch.voyage(self) -> Voyage {
  ports = [shanghai, singapore, colombo, rotterdam]
  voyage = sailing(ports[@from], @departs, ports[(@from + @ports_on) % 4], @departs + @days)
  Voyage { ..voyage, is_canceled: @is_canceled and @days == 3 }
}

pub fn goods(cargo: Cargo, weight: Weight, volume: Volume) -> Goods {
  Goods { description: "Crate", cargo, weight, volume }
}

// It takes 1,000 kg and 10 cubic meters.
pub fn small_box(number: Int) -> ContainerDetails {
  ContainerDetails {
    number: "BOX {number}",
    origin: shanghai,
    destination: rotterdam,
    max_weight: 1000,
    max_volume: 10,
  }
}

pub const first_box = ContainerId(1)
pub const second_box = ContainerId(2)

// It has the usual voyages. The first box is booked on the feeder and the liner, and the second on
// the direct ship. Nothing is booked on the spare.
pub fn booked_register() -> Register {
  var changes = List<Change>()
  for (code, name) in [(shanghai, "Shanghai"), (singapore, "Singapore"), (rotterdam, "Rotterdam")] {
    changes.push(:save_port(code, Port { name, cutoff_hours: 24 }))
  }

  for id, voyage in timetable_of(usual_voyages()) { changes.push(:save_voyage(id, voyage)) }

  changes += [
    :save_container(first_box, small_box(1)),
    :rebook(first_box, legs([1, 3])),
    :save_container(second_box, small_box(2)),
    :rebook(second_box, legs([5])),
  ]
  Register().after(changes, day(1))
}

pub fn shipment_for(customer: Str, ready: Int, promised: Int) -> Shipment {
  Shipment {
    customer,
    origin: shanghai,
    destination: rotterdam,
    ready: day(ready),
    promised: time.date(day(promised)),
  }
}

// Shipment 1's packages are numbered from 10, shipment 2's from 20, and so on.
pub fn adding(number: Int, shipment: Shipment, contents: [Goods]) -> List<Change> {
  var changes: List<Change> = [:save_shipment(ShipmentId(number), shipment)]
  for index, item in contents {
    changes.push(:save_package(PackageId(number * 10 + index), ShipmentId(number), item))
  }

  changes
}

pub const food = PackageId(10)
pub const poison = PackageId(20)
pub const heavy = PackageId(21)
pub const bulky = PackageId(22)

// The first box has Ada's 600 kg of food. Bo has a toxic package and two general ones waiting.
pub fn loaded_register() -> Register {
  var changes = adding(1, shipment_for("Ada", 2, 35), [goods(:food, 600, 4)])
  changes += adding(2, shipment_for("Bo", 3, 40), [
    goods(:toxic, 100, 1), goods(:general, 400, 2), goods(:general, 50, 6),
  ])
  changes.push(:load([PackageId(10)], first_box))
  booked_register().after(changes, day(1))
}

pub fn delayed(register: Register, number: Int, days: Int) -> Register {
  was = register.voyages[VoyageId(number)]
  later = Voyage { ..was, departs: was.departs + days * 24h, arrives: was.arrives + days * 24h }
  register.after([:save_voyage(VoyageId(number), later)], day(1))
}

pub fn shanghai_closing(hours: CutoffHours) -> Change {
  :save_port(shanghai, Port { name: "Shanghai", cutoff_hours: hours })
}

// Returns none if the change is accepted.
pub fn refusal_of(register: Register, change: Change, now: Moment) -> Refusal? {
  _ = register.after([change], now) catch refusal { return refusal }
  none
}

pub fn sailed_on(journey: Journey, now: Moment) -> List<VoyageId> {
  journey.legs.filter(leg => leg.state == :carried and leg.voyage.departs <= now).map(leg => leg.id)
}

pub type Pick = Int where 0 <= it <= 20

pub fn one_of<T: Copy + Owned>(items: [T], pick: Pick) -> T? {
  if items.is_empty() { none } else { items[pick % items.size] }
}
