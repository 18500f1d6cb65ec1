// What becomes of a container on the sailings that it's booked on.
import ./voyages { PortCode, Position, Voyage, VoyageId }

pub type Timetable = Map<VoyageId, Voyage>

pub type Mark = aboard | left_behind

// What the operator has recorded of a container, on ships that are confirmed to have left. `aboard`
// is in the order that it sailed.
pub data Marks { aboard: List<VoyageId> = [], left_behind: List<VoyageId> = [] }

pub const no_marks = Marks {}

pub fn Marks.on(self, id: VoyageId) -> Mark? {
  if @left_behind.has(id) { :left_behind } else if @aboard.has(id) { :aboard } else { none }
}

pub fn Marks.adding(self, id: VoyageId, mark: Mark) -> Marks {
  match mark {
    :aboard => Marks { ..self, aboard: @aboard + [id] }
    :left_behind => Marks { ..self, left_behind: @left_behind + [id] }
  }
}

// A leg that has departed stays in `legs`. `missed` has those that left without the container, and
// that it has since been rebooked from.
pub data Route { legs: List<VoyageId> = [], missed: List<VoyageId> = [], marks: Marks = Marks {} }

pub type LegState =
  | carried  // The container is, was or will be aboard.
  | broken   // This is the first leg that it can't board.
  | cut_off  // This comes after a broken leg.
  | missed   // This left without it, and it has been rebooked since.

// `cargo` is where the container is when this leg's turn comes.
pub data Leg { key id: VoyageId, voyage: Voyage, cargo: Position, state: LegState, mark: Mark? }

// `end` is as far as the container gets.
pub data Journey { start: Position, legs: List<Leg>, end: Position }

pub fn Route.is_in(self, timetable: Timetable) -> Bool { @legs.all(id => timetable.has(id)) }

pub fn has_no_repeats(legs: [VoyageId]) -> Bool {
  every later in 0..legs.size {
    every earlier in 0..later { legs[earlier] != legs[later] }
  }
}

// Whether these legs join up from one port to the other, whatever their dates.
pub fn is_chain(legs: [VoyageId], from: PortCode, to: PortCode, timetable: Timetable) -> Bool {
  not legs.is_empty()
    and legs.all(id => timetable.has(id))
    and timetable[legs[0]].from == from
    and timetable[legs[legs.size - 1]].to == to
    and every i in 1..legs.size { timetable[legs[i]].from == timetable[legs[i - 1]].to }
}

// Its booked legs, if it has any, lead from one port to the other. They may only stop short with a
// ship that it's marked aboard.
pub fn Route.is_joined(self, from: PortCode, to: PortCode, timetable: Timetable) -> Bool {
  booked = @booked()
  last = booked.last() else return true
  is_chain(booked, from, to, timetable)
    or (@marks.aboard.has(last)
      and timetable.has(last)
      and is_chain(booked, from, timetable[last].to, timetable))
}

pub fn Marks.are_on_confirmed_ships(self, timetable: Timetable) -> Bool {
  (@aboard.all(id => timetable.get(id) is some(it) and it.is_confirmed))
    and @left_behind.all(id => timetable.get(id) is some(it) and it.is_confirmed)
}

// Each ship that it's marked aboard had got in by the time that the next one left.
pub fn Marks.are_in_turn(self, timetable: Timetable) -> Bool {
  every i in 1..@aboard.size {
    timetable.get(@aboard[i - 1]) is some(one)
      and timetable.get(@aboard[i]) is some(next)
      and one.arrives <= next.departs
  }
}

// It isn't marked aboard any ship that leaves from there.
pub fn Marks.stop_at(self, port: PortCode, timetable: Timetable) -> Bool {
  @aboard.all(id => timetable.get(id) is some(it) and it.from != port)
}

// It's marked aboard the first few of its booked legs, and only left behind by other legs.
pub fn Route.bears_out_marks(self) -> Bool {
  claim if result {
    every id in @marks.aboard { @legs.has(id) }
  }

  @booked().starts_with(@marks.aboard)
    and @marks.left_behind.all(id => @legs.has(id) and not @marks.aboard.has(id))
}

// The legs that the container is meant to be aboard.
pub fn Route.booked(self) -> List<VoyageId> { @legs.filter(id => not @missed.has(id)) }

pub fn Route.unmarked(self) -> List<VoyageId> { @booked().filter(id => @marks.on(id) is none) }

pub fn Route.follow(self, start: Position, timetable: Timetable) -> Journey {
  require @is_in(timetable)
  claim result.legs.map(leg => leg.id) == @legs
  claim identical(result.start, start)
  claim are_from(result.legs, timetable)
  claim carried_ids(result.legs) == boarded(@booked(), start, timetable, @marks)
  claim result.end == reached(boarded(@booked(), start, timetable, @marks), start, timetable)
  claim (any leg in result.legs { leg.state == :broken })
    == (boarded(@booked(), start, timetable, @marks).size < @booked().size)
  claim every leg in result.legs {
    leg.mark == @marks.on(leg.id) and match leg.state {
      :carried => takes(leg.voyage, leg.cargo, leg.mark)
      :broken => not takes(leg.voyage, leg.cargo, leg.mark)
      :cut_off | :missed => true
    }
  }

  var legs = List<Leg>(), cargo = start, is_stuck = false
  for at, id in @legs {
    invariant cargo == reached(carried_ids(legs), start, timetable)
    invariant is_stuck == any leg in legs { leg.state == :broken }
    invariant carried_ids(legs).size <= @legs[..at].filter(it => not @missed.has(it)).size
    invariant is_stuck
      == (carried_ids(legs).size < @legs[..at].filter(it => not @missed.has(it)).size)
    invariant boarded(@booked(), start, timetable, @marks)
      == carried_ids(legs)
        + if is_stuck {
          []
        } else {
          boarded(@legs[at..].filter(it => not @missed.has(it)), cargo, timetable, @marks)
        }

    voyage = timetable[id]
    mark = @marks.on(id)
    state = leg_state(@missed.has(id), is_stuck, takes(voyage, cargo, mark))
    legs.push(Leg { id, voyage, cargo, state, mark })
    if state == :carried { cargo = voyage.arrival() }
    if state == :broken { is_stuck = true }
  }

  Journey { start, legs, end: cargo }
}

fn takes(voyage: Voyage, cargo: Position, mark: Mark?) -> Bool {
  match mark {
    none => voyage.accepts(cargo)
    some(:aboard) => voyage.is_reached_by(cargo)
    some(:left_behind) => false
  }
}

table leg_state(was_missed: Bool, is_stuck: Bool, is_accepted: Bool) -> LegState {
  true | _    | _     => :missed
  _    | true | _     => :cut_off
  _    | _    | true  => :carried
  _    | _    | false => :broken
}

pub fn Journey.broken_leg(self) -> Leg? { @legs.first_where(leg => leg.state == :broken) }

pub fn Journey.carried_legs(self) -> List<Leg> { @legs.filter(leg => leg.state == :carried) }

// Returns none if the container doesn't get there.
pub fn Journey.arrival_at(self, destination: PortCode) -> Moment? {
  if @end.port == destination { @end.time } else { none }
}

// The rest of this file defines a connection for the claims, apart from the code that finds one.

pub spec fn can_board(id: VoyageId, cargo: Position, timetable: Timetable, marks: Marks) -> Bool {
  timetable.get(id) is some(voyage)
    and not voyage.is_canceled
    and voyage.from == cargo.port
    and not marks.left_behind.has(id)
    and cargo.time
      <= if marks.aboard.has(id) {
        voyage.departs
      } else {
        voyage.departs - voyage.cutoff_hours * 1h
      }
}

pub spec fn landing(voyage: Voyage) -> Position {
  Position { port: voyage.to, time: voyage.arrives }
}

// Cargo that's at `start` makes every one of these legs in turn.
pub spec fn is_workable(
  legs: [VoyageId],
  start: Position,
  timetable: Timetable,
  marks: Marks,
) -> Bool {
  (every id in legs { timetable.has(id) }) and every i in 0..legs.size {
    can_board(
      legs[i],
      if i == 0 { start } else { landing(timetable[legs[i - 1]]) },
      timetable,
      marks,
    )
  }
}

// The legs that cargo gets aboard, which are those before the first that it can't.
pub spec fn boarded(
  legs: [VoyageId],
  start: Position,
  timetable: Timetable,
  marks: Marks,
) -> [VoyageId] {
  claim result.is_prefix_of(legs)
  claim is_workable(result, start, timetable, marks)

  id = legs.first() else return []
  if not can_board(id, start, timetable, marks) { return [] }
  [id] + boarded(legs[1..], landing(timetable[id]), timetable, marks)
}

// Where cargo is after these legs.
pub spec fn reached(legs: [VoyageId], start: Position, timetable: Timetable) -> Position {
  if legs.last() is some(id) and timetable.get(id) is some(voyage) {
    landing(voyage)
  } else {
    start
  }
}

pub spec fn carried_ids(legs: [Leg]) -> [VoyageId] {
  legs.filter(leg => leg.state == :carried).map(leg => leg.id)
}

pub spec fn are_from(legs: [Leg], timetable: Timetable) -> Bool {
  every leg in legs {
    timetable.has(leg.id) and identical(timetable[leg.id], leg.voyage)
  }
}
