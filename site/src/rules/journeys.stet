// What becomes of a container on the sailings that it's booked on.
import ./voyages { PortCode, Position, Voyage, VoyageId }

pub type Timetable = Map<VoyageId, Voyage>

// A leg that has departed stays in `legs` for good. `missed` has those that left without the
// container, and that it has since been rebooked from.
pub data Route { legs: List<VoyageId> = [], missed: List<VoyageId> = [] }

pub type LegState =
  | carried  // The container is, was or will be aboard.
  | broken   // This is the first leg that it can't board.
  | cut_off  // This comes after a broken leg.
  | missed   // This left without it, and it has been rebooked since.

// `cargo` is where the container is when this leg's turn comes.
pub data Leg { key id: VoyageId, voyage: Voyage, cargo: Position, state: LegState }

// `end` is as far as the container gets.
pub data Journey { start: Position, legs: List<Leg>, end: Position }

pub fn Route.is_in(self, timetable: Timetable) -> Bool { @legs.all(id => timetable.has(id)) }

pub fn Route.follow(self, start: Position, timetable: Timetable) -> Journey {
  require @is_in(timetable)
  claim result.legs.map(leg => leg.id) == @legs
  claim every leg in result.legs {
    match leg.state {
      :carried => leg.voyage.accepts(leg.cargo)
      :broken => not leg.voyage.accepts(leg.cargo)
      :cut_off | :missed => true
    }
  }

  var legs = List<Leg>(), cargo = start, is_stuck = false
  for id in @legs {
    voyage = timetable[id]
    state = leg_state(@missed.has(id), is_stuck, voyage.accepts(cargo))
    legs.push(Leg { id, voyage, cargo, state })
    if state == :carried { cargo = voyage.arrival() }
    if state == :broken { is_stuck = true }
  }

  Journey { start, legs, end: cargo }
}

table leg_state(was_missed: Bool, is_stuck: Bool, is_accepted: Bool) -> LegState {
  true | _    | _     => :missed
  _    | true | _     => :cut_off
  _    | _    | true  => :carried
  _    | _    | false => :broken
}

pub fn Journey.broken_leg(self) -> Leg? { @legs.first_where(leg => leg.state == :broken) }

pub fn Journey.carried_legs(self) -> List<Leg> { @legs.filter(leg => leg.state == :carried) }

// Returns none if the container doesn't get there.
pub fn Journey.arrival_at(self, destination: PortCode) -> Moment? {
  if @end.port == destination { @end.time } else { none }
}
