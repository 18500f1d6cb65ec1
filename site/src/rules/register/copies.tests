import ../fixtures {
  colombo, day, goods, legs, loaded_register, rotterdam, sailing, shanghai, shipment_for, singapore,
  small_box,
}
import ../notices
import ../sample { sample }

test "a saved register reads back, unless it has been edited to break a rule" {
  saved = json.encode(sample(day(1)))
  expect json.try_decode<Register>(saved) == sample(day(1))
  for (good, bad) in [
    (`"weight":17500`, `"weight":27500`),
    (`"volume":41.00`, `"volume":61.00`),
    (`"Cashews","cargo":"food"`, `"Cashews","cargo":"toxic"`),
    (`"container":7`, `"container":8`),
    (`"shipment":12`, `"shipment":13`),
    (`"legs":[1]`, `"legs":[99]`),
  ] {
    expect saved.contains(good)
    expect json.try_decode<Register>(saved.replace(good, bad)) is none
  }
}

// Whether "Open a copy" takes the sample's copy, with one thing in it altered.
fn opens_with(good: Str, altered: Str) -> Bool {
  saved = json.encode(sample(day(1)))
  (head, some(tail)) = saved.cut_text(good) else panic("the copy doesn't have that")
  read_copy(head + altered + tail) is not none
}

test "a copy is refused if its next shipment would overwrite another" {
  expect [9, 11, 12, 13].map(
    last => opens_with(`"last_shipment":12`, `"last_shipment":` + "{last}")
  ) == [false, false, true, true]
  expect not opens_with(`,"last_shipment":12`, "")
}

test "a copy is refused if a package is in a container that goes between other ports" {
  // These go from Shanghai to Rotterdam, as container 3 does.
  trains = `"weight":2600,"volume":9.50}`
  expect [1, 3, 5, 6].map(box => opens_with(trains, trains + `,"container":` + "{box}"))
    == [false, true, false, false]
}

test "a copy is refused if it uses a port that it doesn't have" {
  for field in [
    `"Skagen 404N","from":"NLRTM`,
    `"Skagen 404N","from":"NLRTM","to":"SEGOT`,
    `brabanttoys.example","origin":"CNSHA`,
    `brabanttoys.example","origin":"CNSHA","destination":"NLRTM`,
  ] {
    start = field.first_bytes(field.size - 5)
    expect opens_with(field, start + "SGSIN") and not opens_with(field, start + "LKCMB")
  }
}

test "a copy is refused if a route has a leg twice, or missed one that isn't on it" {
  route = `"legs":[4,12],"missed":[]`
  expect opens_with(route, `"legs":[2,4,12],"missed":[2]`)
  for altered in [
    `"legs":[4,4,12],"missed":[]`,
    `"legs":[4,12,4],"missed":[]`,
    `"legs":[2,2,4,12],"missed":[2]`,
    `"legs":[4,12],"missed":[2]`,
  ] {
    expect not opens_with(route, altered)
  }
}

// Voyages 4 and 9 go from Shanghai to Singapore, 12 on to Rotterdam, and 17 on to Gothenburg.
test "a copy is refused if a route doesn't join its container's ports, but it may be late" {
  routes = ["", "8", "9,12", "4", "12", "12,4", "4,9,12", "4,12,17"]
  expect routes.filter(it => opens_with(`"legs":[4,12]`, `"legs":` + "[{it}]")) == ["", "8", "9,12"]
  expect ["4", "12", "4,12"].filter(
    it => opens_with(`[4,12],"missed":[]`, `[4,12],"missed":` + "[{it}]")
  ) == ["4,12"]
}

test "a copy is refused if two records have one number" {
  expect opens_with("KELU 119034-8", "kelu2077452")
    and not opens_with("KELU 119034-8", "kelu2077451")
  expect opens_with(`[21,{"shipment"`, `[22,{"shipment"`)
  expect not opens_with(`[21,{"shipment"`, `[20,{"shipment"`)
}

test "a copy is refused if it has an id that the page can't have counted to" {
  for id in ["-1", "{Int.max_value()}"] {
    expect not opens_with(`[21,{"shipment"`, "[{id}" + `,{"shipment"`)
    expect not opens_with(`[17,{"vessel"`, "[{id}" + `,{"vessel"`)
    expect not opens_with(`"last_shipment":12`, `"last_shipment":` + id)
  }
}

test "a copy is refused if it has a notice about a shipment that's still to come" {
  head = `"notices":[{"customer":"Cy","sent":"2027-03-01T00:00:00Z","body":"","news":[{"shipment":`
  expect opens_with(`"notices":[]`, head + `12}]}]`)
  expect not opens_with(`"notices":[]`, head + `13}]}]`)
}

// Without its "clashes", say, it would open with no cargo marked as incompatible.
test "a copy is refused if any part of the register is left out of it" {
  parts = json.decode<Map<Text, json.Tree>>(json.encode(each(Register(), loaded_register())))
  expect read_copy(json.encode(parts)) is not none
  for left_out, _ in parts {
    expect read_copy(json.encode(parts.filter((name, _) => name != left_out))) is none
  }
}

type Few = Int where 1 <= it <= 4

// With so few ids and ports, edits often meet each other's records.
fn some_changes(one: Few, other: Few, today: Int) -> List<Change> {
  ports = [shanghai, singapore, colombo, rotterdam]
  (from, to) = if one == other { (shanghai, rotterdam) } else { (ports[one - 1], ports[other - 1]) }
  (box, order, package) = (ContainerId(one), ShipmentId(other), PackageId(other * 10))
  clash = Clash { one: :toxic, other: Cargo.all[one] }
  [
    :save_port(from, Port { name: "Port", cutoff_hours: other * 12 }),
    :remove_port(to),
    :save_voyage(VoyageId(one + other), sailing(from, today + 2, to, today + 5)),
    :set_cutoff(VoyageId(one), if one == other { none } else { some(other * 12) }),
    :remove_voyage(VoyageId(one)),
    :board(box, VoyageId(one + other)),
    :mark(box, VoyageId(other), if today % 2 == 0 { :aboard } else { :left_behind }),
    :recall(VoyageId(one), sailing(from, today + other, to, today + 5)),
    :confirm(VoyageId(one + other - 1), day(today - other + 1)),
    :save_container(box, ContainerDetails { ..small_box(other), origin: from, destination: to }),
    :remove_container(box),
    :rebook(box, legs([one, other])),
    :rebook(box, legs([one + other])),
    :unbook(box),
    :save_shipment(order, Shipment {
      ..shipment_for("Cy", today, 30),
      origin: from,
      destination: to,
    }),
    :remove_shipment(order),
    :save_package(package, order, goods(Cargo.all[one], 300, 3)),
    :remove_package(package),
    :load([package], box),
    :unload([package]),
    :forbid(clash),
    :allow(clash),
  ]
}

test "whatever edits are made, the register's copy opens as it was" (steps: [(u8, Few, Few); 30]) {
  var register = loaded_register()
  for step, (pick, one, other) in steps {
    (today, now) = (1 + step / 3, day(1 + step / 3))
    changes = some_changes(one, other, today)
      + notices.drafts(register, now).map(it => Change.record_notice(SentNotice {
        customer: it.customer,
        sent: now,
        body: it.body,
        news: it.news,
      }))

    register.apply(changes[pick % changes.size], now) catch _ { continue }
    expect read_copy(json.encode(register)) == register
  }
}
