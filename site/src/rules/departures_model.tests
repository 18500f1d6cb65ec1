// Compares the departures and marks that can be recorded, and what follows from them, with a plain
// model of the rules.
import json
import ./cargo { ContainerId, Shipment }
import ./fixtures { Pick, day, one_of, refusal_of }
import ./forecasts
import ./register { Change, Register, read_copy }
import ./sample { sample }
import ./voyages { PortCode, Voyage, VoyageId }

// A container is at `port` from `since`, and `ships` took it there.
data Whereabouts { port: PortCode, since: Moment, ships: List<VoyageId> }

// Walks a container along its booked ships, for as long as it gets aboard and `counts` agrees.
fn walk(register: Register, id: ContainerId, counts: fn(VoyageId) -> Bool) -> Whereabouts {
  container = register.containers[id]
  route = container.route
  var at = Whereabouts { port: container.details.origin, since: day(-1000), ships: [] }
  for _, package in register.packages {
    if package.container == id {
      at.since = max(at.since, register.shipments[package.shipment].ready)
    }
  }

  for leg in route.legs {
    if route.missed.has(leg) { continue }
    ship = register.voyages[leg]
    makes_cutoff = not ship.is_canceled and at.since <= ship.departs - ship.cutoff_hours * 1h
    is_aboard =
      route.marks.aboard.has(leg) or (makes_cutoff and not route.marks.left_behind.has(leg))
    if not is_aboard or not counts(leg) { break }
    at = Whereabouts { port: ship.to, since: ship.arrives, ships: at.ships + [leg] }
  }

  at
}

fn expect_like_the_model(register: Register, id: ContainerId, now: Moment) {
  (route, destination) =
    (register.containers[id].route, register.containers[id].details.destination)
  booked = route.legs.filter(leg => not route.missed.has(leg))
  marked = walk(register, id, leg => route.marks.aboard.has(leg))
  sailed = walk(register, id, leg => register.voyages[leg].departs <= now)
  end = walk(register, id, _ => true)
  expect marked.ships == route.marks.aboard
  expect register.arrival_of(id) == if end.port == destination { some(end.since) } else { none }
  expect (forecasts.progress(register, id, now) == :broken)
    == (end.port != destination and not booked.is_empty())

  offered = register.ships_to_board(id, now)
  for ship, voyage in register.voyages {
    if not voyage.is_confirmed { continue }
    was_there = voyage.from == marked.port and marked.since <= voyage.departs
    is_waiting = sailed.ships == marked.ships and marked.port != destination
    can_board = was_there and is_waiting and not route.legs.has(ship)
    expect offered.has(ship) == can_board
    expect (refusal_of(register, :board(id, ship), now) is none) == can_board
    if not booked.has(ship) { continue }
    is_unmarked = not (route.marks.aboard + route.marks.left_behind).has(ship)
    is_next = booked.starts_with(marked.ships + [ship])
    expect (refusal_of(register, :mark(id, ship, :left_behind), now) is none) == is_unmarked
    expect (refusal_of(register, :mark(id, ship, :aboard), now) is none)
      == (is_unmarked and is_next and was_there)
  }

  expect offered.all(ship => register.voyages[ship].is_confirmed)
}

type Kind =
  | wait
  | confirm
  | aboard
  | left_behind
  | board
  | recall
  | cancel
  | arrive
  | cutoff
  | ready
  | rebook
  | unbook

// Most steps are about one container's ships, so that they build on each other.
fn change_for(
  register: Register,
  kind: Kind,
  box: ContainerId,
  pick: Pick,
  now: Moment,
) -> Change? {
  ship = try one_of(register.containers[box].route.legs, pick)
  was = register.voyages[ship]
  shift = (pick - 8) * 6h
  match kind {
    :wait => none
    :confirm => :confirm(ship, was.departs + shift)
    :aboard => :mark(box, ship, :aboard)
    :left_behind => :mark(box, ship, :left_behind)
    :board => :board(box, try one_of(register.ships_to_board(box, now), pick))
    :recall =>
      :recall(ship, Voyage { ..was, departs: now + pick * 6h, arrives: now + (pick + 20) * 6h })
    :cancel => :recall(ship, Voyage { ..was, is_canceled: true })
    :arrive =>
      :save_voyage(ship, Voyage { ..was, arrives: max(was.arrives + shift, was.departs + 1h) })
    :cutoff => :set_cutoff(ship, if pick == 20 { none } else { some(pick * 6) })
    :ready => {
      id = try forecasts.shipments_in(register, box).first()
      :save_shipment(id, Shipment { ..register.shipments[id], ready: day(pick - 8) })
    }
    :rebook => :rebook(box, (try one_of(forecasts.proposals(register, box, now), pick)).legs)
    :unbook => :unbook(box)
  }
}

test "whatever is recorded, the register agrees with a plain model, and its copy opens" (
  first: Pick,
  steps: [(Kind, Pick); 30],
) {
  set_time_limit(120s)
  var now = day(first + 1), register = sample(day(1))
  box = ContainerId(1 + steps[0].1 % 7)
  for (kind, pick) in steps {
    if kind == :wait {
      // Some other ship is confirmed meanwhile, which gives the container one to board.
      now += pick * 3h
      others = register.voyages.filter((_, it) => it.is_presumed(now))
      if one_of(others.keys(), pick) is some(id) {
        register.apply(:confirm(id, others[id].departs), now)
      }
    }

    before = copy register
    if change_for(register, kind, box, pick, now) is some(change) {
      // What the page offers is always accepted.
      register.apply(change, now) catch _ { expect kind is not (:board | :rebook) }
    }

    for id, _ in register.containers { expect_like_the_model(register, id, now) }
    if kind is :rebook | :unbook | :cutoff {
      expect walk(register, box, leg => register.voyages[leg].departs <= now)
        == walk(before, box, leg => before.voyages[leg].departs <= now)
    }

    if register != before { expect read_copy(json.encode(register)) == register }
  }
}
