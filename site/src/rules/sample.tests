import json
import ./fits
import ./fixtures { Pick, day, one_of, sailed_on }
import ./forecasts
import ./notices

test "at any time of day, the sample has one broken connection and one notice to send" {
  now = day(1) + each(0s, 12h, 24h - 1s)
  register = sample(now)
  expect register.containers.count((id, _) => forecasts.progress(register, id, now) == :broken) == 1
  expect notices.drafts(register, now).map(it => it.customer) == ["Nordlys Hem"]
}

test "a saved register reads back, unless it has been edited to break a rule" {
  saved = json.encode(sample(day(1)))
  expect json.try_decode<Register>(saved) == sample(day(1))
  for (good, bad) in [
    (`"weight":17500`, `"weight":27500`),
    (`"volume":41.00`, `"volume":61.00`),
    (`"Cashews","cargo":"food"`, `"Cashews","cargo":"toxic"`),
    (`"container":7`, `"container":8`),
    (`"shipment":12`, `"shipment":13`),
    (`"legs":[1]`, `"legs":[99]`),
  ] {
    expect saved.contains(good)
    expect json.try_decode<Register>(saved.replace(good, bad)) is none
  }
}

// Whether "Open a copy" takes the sample's copy, with one thing in it altered.
fn opens_with(good: Str, altered: Str) -> Bool {
  saved = json.encode(sample(day(1)))
  (head, some(tail)) = saved.cut_text(good) else panic("the copy doesn't have that")
  register.read_copy(head + altered + tail) is not none
}

test "a copy is refused if its next shipment would overwrite another" {
  expect [9, 11, 12, 13].map(
    last => opens_with(`"last_shipment":12`, `"last_shipment":` + "{last}")
  ) == [false, false, true, true]
  expect not opens_with(`,"last_shipment":12`, "")
}

test "a copy is refused if a package is in a container that goes between other ports" {
  // These go from Shanghai to Rotterdam, as container 3 does.
  trains = `"weight":2600,"volume":9.50}`
  expect [1, 3, 5, 6].map(box => opens_with(trains, trains + `,"container":` + "{box}"))
    == [false, true, false, false]
}

test "a copy is refused if it uses a port that it doesn't have" {
  for field in [
    `"Skagen 404N","from":"NLRTM`,
    `"Skagen 404N","from":"NLRTM","to":"SEGOT`,
    `brabanttoys.example","origin":"CNSHA`,
    `brabanttoys.example","origin":"CNSHA","destination":"NLRTM`,
  ] {
    start = field.first_bytes(field.size - 5)
    expect opens_with(field, start + "SGSIN") and not opens_with(field, start + "LKCMB")
  }
}

test "a copy is refused if a route has a leg twice, or missed one that isn't on it" {
  route = `"legs":[4,12],"missed":[]`
  expect opens_with(route, `"legs":[2,4,12],"missed":[2]`)
  for altered in [
    `"legs":[4,4,12],"missed":[]`,
    `"legs":[4,12,4],"missed":[]`,
    `"legs":[2,2,4,12],"missed":[2]`,
    `"legs":[4,12],"missed":[2]`,
  ] {
    expect not opens_with(route, altered)
  }
}

// Voyages 4 and 9 go from Shanghai to Singapore, 12 on to Rotterdam, and 17 on to Gothenburg.
test "a copy is refused if a route doesn't join its container's ports, but it may be late" {
  routes = ["", "8", "9,12", "4", "12", "12,4", "4,9,12", "4,12,17"]
  expect routes.filter(it => opens_with(`"legs":[4,12]`, `"legs":` + "[{it}]")) == ["", "8", "9,12"]
  expect ["4", "12", "4,12"].filter(
    it => opens_with(`[4,12],"missed":[]`, `[4,12],"missed":` + "[{it}]")
  ) == ["4,12"]
}

test "a copy is refused if two records have one number" {
  expect opens_with("KELU 119034-8", "kelu2077452")
    and not opens_with("KELU 119034-8", "kelu2077451")
  expect opens_with(`[21,{"shipment"`, `[22,{"shipment"`)
  expect not opens_with(`[21,{"shipment"`, `[20,{"shipment"`)
}

test "a copy is refused if it has an id that the page can't have counted to" {
  for id in ["-1", "{Int.max_value()}"] {
    expect not opens_with(`[21,{"shipment"`, "[{id}" + `,{"shipment"`)
    expect not opens_with(`[17,{"vessel"`, "[{id}" + `,{"vessel"`)
    expect not opens_with(`"last_shipment":12`, `"last_shipment":` + id)
  }
}

test "a copy is refused if it has a notice about a shipment that's still to come" {
  head = `"notices":[{"customer":"Cy","sent":"2027-03-01T00:00:00Z","body":"","news":[{"shipment":`
  expect opens_with(`"notices":[]`, head + `12}]}]`)
  expect not opens_with(`"notices":[]`, head + `13}]}]`)
}

type Step =
  | wait(Pick)
  | slip(Pick, Pick)
  | cancel(Pick)
  | cutoff(Pick, Pick)
  | ready(Pick, Pick)
  | load(Pick)
  | unload(Pick)
  | rebook(Pick)
  | unbook(Pick)

// What the page offers is always accepted, so those two steps apply it with no `catch`.
fn take_step(edit register: Register, edit now: Moment, step: Step) {
  change: Change = match step {
    :wait(pick) => {
      now += pick * 7h
      return
    }
    :load(pick) => {
      fit = fits.fits(register, [one_of(register.packages.keys(), pick) else return], now)[0]
      if fit.is_suitable() { register.apply(:load(fit.fitting, fit.container), now) }
      return
    }
    :rebook(pick) => {
      id = one_of(register.containers.keys(), pick) else return
      if forecasts.proposals(register, id, now).first() is some(it) {
        register.apply(:rebook(id, it.legs), now)
      }

      return
    }
    :slip(pick, days) => {
      id = one_of(register.voyages.keys(), pick) else return
      (was, by) = (register.voyages[id], (days - 4) * 24h)
      :save_voyage(id, Voyage { ..was, departs: was.departs + by, arrives: was.arrives + by })
    }
    :cancel(pick) => {
      id = one_of(register.voyages.keys(), pick) else return
      :save_voyage(id, Voyage {
        ..register.voyages[id],
        is_canceled: not register.voyages[id].is_canceled,
      })
    }
    :cutoff(pick, days) => {
      code = one_of(register.ports.keys(), pick) else return
      :save_port(code, Port { name: "Port", cutoff_hours: days * 24 })
    }
    :ready(pick, days) => {
      id = one_of(register.shipments.keys(), pick) else return
      :save_shipment(id, Shipment { ..register.shipments[id], ready: day(days) })
    }
    :unbook(pick) => :unbook(one_of(register.containers.keys(), pick) else return)
    :unload(pick) => :unload([one_of(register.packages.keys(), pick) else return])
  }

  register.apply(change, now) catch _ {}
}

test "nothing that an operator does changes what has sailed, or what was aboard" (
  steps: [Step; 20],
) {
  set_time_limit(120s)
  var now = day(1), register = sample(day(1))
  for step in steps {
    before = copy register
    take_step(edit register, edit now, step)
    for id, container in register.containers {
      sailed = sailed_on(before.journey(id), now)
      if sailed.find_where(leg => register.voyages[leg].arrives != before.voyages[leg].arrives)
          is some(corrected) {
        // News of when a ship really got in may show that the connection after it was missed.
        expect sailed_on(register.journey(id), now).starts_with(sailed[..corrected + 1])
      } else if before.journey(id).broken_leg() is some(leg)
          and leg.voyage.has_departed(now)
          and register.voyages[leg.id] != leg.voyage {
        // And news that a ship left late may show that it was caught after all.
        expect sailed_on(register.journey(id), now).starts_with(sailed)
      } else {
        expect sailed_on(register.journey(id), now) == sailed
      }

      expect sailed.is_empty() or register.packages_in(id) == before.packages_in(id)
      expect register.packages_in(id)
        .all(it => register.shipment_of(it).lane() == container.details.lane())
    }
  }
}
