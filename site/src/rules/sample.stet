// An invented forwarder's book, for a first visit. Its days are counted from today, and one of its
// ships is already late.
import time
import ./cargo {
  Build, Cargo, Clash, ContainerDetails, ContainerId, Goods, PackageId, ShipmentId, Shipment,
  Volume, Weight,
}
import ./register { Change, Register }
import ./voyages { CutoffHours, Name, Port, PortCode, Voyage, VoyageId }

table Harbor | code: PortCode | title: Name  | cutoff_hours: CutoffHours {
  shanghai   | "CNSHA"        | "Shanghai"   | 48
  haiphong   | "VNHPH"        | "Haiphong"   | 36
  singapore  | "SGSIN"        | "Singapore"  | 24
  rotterdam  | "NLRTM"        | "Rotterdam"  | 24
  gothenburg | "SEGOT"        | "Gothenburg" | 12
  sydney     | "AUSYD"        | "Sydney"     | 48
}

const clashes: List<(Cargo, Cargo)> = [
  (:food, :odorous), (:food, :toxic), (:food, :flammable), (:flammable, :oxidizer),
  (:flammable, :batteries),
]

// Each has its vessel, the port and day that it leaves, and the port and day that it arrives.
const sailings: List<(Name, Harbor, Int, Harbor, Int)> = [
  ("Silk Dawn 70W", :shanghai, -9, :rotterdam, 21),
  ("Coral Trader 114S", :shanghai, -5, :singapore, 1),
  ("Atlas Crown 31W", :singapore, 3, :rotterdam, 25),
  ("Jade Meridian 208S", :shanghai, 5, :singapore, 11),
  ("Straits Voyager 05W", :singapore, 6, :rotterdam, 34),
  ("Red River 61S", :haiphong, 6, :singapore, 10),
  ("Northern Petrel 09W", :singapore, 8, :rotterdam, 30),
  ("Silk Horizon 73W", :shanghai, 9, :rotterdam, 39),
  ("Coral Trader 115S", :shanghai, 12, :singapore, 18),
  ("Southern Cross 18S", :singapore, 13, :sydney, 25),
  ("Red River 62S", :haiphong, 14, :singapore, 18),
  ("Atlas Regent 47W", :singapore, 14, :rotterdam, 36),
  ("Tasman Light 40S", :singapore, 20, :sydney, 32),
  ("Northern Fulmar 22W", :singapore, 21, :rotterdam, 43),
  ("Skagen 402N", :rotterdam, 28, :gothenburg, 31),
  ("Skagen 403N", :rotterdam, 33, :gothenburg, 36),
  ("Skagen 404N", :rotterdam, 39, :gothenburg, 42),
]

const boxes: List<(Name, Build, Harbor, Harbor, List<Text>)> = [
  (
    "TERU 481220-6",
    :forty_foot,
    :shanghai,
    :gothenburg,
    ["Coral Trader 114S", "Atlas Crown 31W", "Skagen 402N"],
  ),
  ("TERU 530718-2", :high_cube, :shanghai, :rotterdam, ["Silk Dawn 70W"]),
  ("KELU 207745-1", :forty_foot, :shanghai, :rotterdam, ["Jade Meridian 208S", "Atlas Regent 47W"]),
  ("KELU 119034-8", :twenty_foot, :shanghai, :rotterdam, ["Silk Horizon 73W"]),
  ("ORCU 662901-4", :twenty_foot, :haiphong, :sydney, ["Red River 61S", "Southern Cross 18S"]),
  ("ORCU 774310-9", :twenty_foot, :haiphong, :rotterdam, ["Red River 61S", "Atlas Regent 47W"]),
  (
    "KELU 345562-0",
    :forty_foot,
    :shanghai,
    :rotterdam,
    ["Coral Trader 115S", "Northern Fulmar 22W"],
  ),
]

// Each has its customer, the port and day that it's ready, and the port and day that are promised.
const orders: List<(Name, Harbor, Int, Harbor, Int)> = [
  ("Nordlys Hem", :shanghai, -10, :gothenburg, 33),
  ("Vinga Cykel", :shanghai, -9, :gothenburg, 38),
  ("Delft Lighting", :shanghai, -14, :rotterdam, 25),
  ("Van Oord Tea", :shanghai, -1, :rotterdam, 38),
  ("Delft Lighting", :shanghai, 1, :rotterdam, 44),
  ("Maas Machinery", :shanghai, 2, :rotterdam, 41),
  ("Bondi Roasters", :haiphong, 0, :sydney, 28),
  ("Zeeland Tires", :haiphong, 2, :rotterdam, 40),
  ("Polder Paints", :shanghai, 6, :rotterdam, 46),
  ("Brabant Toys", :shanghai, 2, :rotterdam, 40),
  ("Maas Machinery", :shanghai, 5, :rotterdam, 45),
  ("Paddington Home", :haiphong, 3, :sydney, 30),
]

// Each begins with its place in `orders` and ends with its place in `boxes`, counting from 1.
const packages: List<(Int, Name, Cargo, Weight, Volume, Int?)> = [
  (1, "Oak dining chairs", :general, 5200, 26, 1),
  (1, "Wool rugs", :general, 3100, 11.5, 1),
  (2, "Bicycle frames", :general, 2400, 16, 1),
  (2, "E-bike batteries", :batteries, 3800, 6.4, 1),
  (3, "Pendant lamps", :general, 6100, 41, 2),
  (3, "Emergency light packs", :batteries, 7400, 27.5, 2),
  (4, "Jasmine tea", :food, 4200, 14, 3),
  (4, "Oolong tea", :food, 3300, 11, 3),
  (5, "LED panels", :general, 4800, 18.5, 3),
  (6, "Cast iron pump housings", :general, 17_500, 12, 4),
  (6, "Forklift batteries", :batteries, 6200, 5.5, 4),
  (7, "Green coffee", :food, 9600, 16, 5),
  (7, "Cashews", :food, 2200, 4.2, 5),
  (8, "Smoked rubber sheets", :odorous, 16_800, 22, 6),
  (9, "Marine varnish", :flammable, 8400, 13, 7),
  (9, "Antifouling pigment", :toxic, 3100, 4.5, 7),
  (10, "Wooden train sets", :general, 2600, 9.5, none),
  (10, "Building blocks", :general, 2900, 8, none),
  (11, "Lithium tool packs", :batteries, 1800, 3.2, none),
  (12, "Rattan armchairs", :general, 900, 8.5, none),
  (12, "Incense sticks", :odorous, 400, 1.5, none),
]

pub fn sample(now: Moment) -> Register {
  today = time.date(now).start_of_day()
  changes = rules() + schedule(today) + bookings() + shipments(today)
  planned = Register().after(changes, today - 30 * 24h) catch _ { panic("the sample was refused") }
  id = voyage_of("Coral Trader 114S")
  late = Voyage { ..planned.voyages[id], arrives: today + 3 * 24h + 12h }
  planned.after([:save_voyage(id, late)], now) catch _ { panic("the sample's delay was refused") }
}

fn voyage_of(vessel: Str) -> VoyageId {
  VoyageId(1 + (sailings.find_where(it => it.0 == vessel) else panic("no such vessel")))
}

fn rules() -> List<Change> {
  Harbor.all.map(it => Change.save_port(it.code, Port {
    name: it.title,
    cutoff_hours: it.cutoff_hours,
  })) + clashes.map(((one, other)) => Change.forbid(Clash { one, other }))
}

fn schedule(today: Moment) -> List<Change> {
  sailings.map(((vessel, from, leaves, to, lands)) => {
    (departs, arrives) = (today + leaves * 24h + 18h, today + lands * 24h + 6h)
    Change.save_voyage(voyage_of(vessel), Voyage {
      vessel,
      from: from.code,
      to: to.code,
      departs,
      arrives,
    })
  })
}

fn bookings() -> List<Change> {
  var changes = List<Change>()
  for index, (number, build, from, to, vessels) in boxes {
    details = ContainerDetails {
      number,
      origin: from.code,
      destination: to.code,
      max_weight: build.max_weight,
      max_volume: build.max_volume,
    }

    changes.push(:save_container(ContainerId(index + 1), details))
    changes.push(:rebook(ContainerId(index + 1), vessels.map(vessel => voyage_of(vessel))))
  }

  changes
}

fn shipments(today: Moment) -> List<Change> {
  var changes = List<Change>()
  for index, (customer, from, ready, to, promised) in orders {
    shipment = Shipment {
      customer,
      email: "imports@{customer.lower_ascii().replace(" ", "")}.example",
      origin: from.code,
      destination: to.code,
      ready: today + ready * 24h + 9h,
      promised: time.date(today + promised * 24h),
    }

    changes.push(:save_shipment(ShipmentId(index + 1), shipment))
  }

  for index, (order, description, kind, weight, volume, place) in packages {
    id = PackageId(index + 1)
    changes.push(:save_package(id, ShipmentId(order), Goods {
      description,
      cargo: kind,
      weight,
      volume,
    }))

    if place is some(box) { changes.push(:load([id], ContainerId(box))) }
  }

  changes
}
