// Finds chains of sailings from one port to another. It only proposes them, and rebooking.stet
// checks the one that's chosen.
import ./journeys { Timetable, is_workable, no_marks, reached }
import ./voyages { PortCode, Position, Voyage, VoyageId }

pub data Itinerary { legs: List<VoyageId>, arrives: Moment }

fn Itinerary.rank(self) -> (Moment, Int) { (@arrives, @legs.size) }

// Cargo that's at `start` makes every connection, and gets to `port` when this says that it does.
pub spec fn Itinerary.works(self, start: Position, port: PortCode, timetable: Timetable) -> Bool {
  not @legs.is_empty()
    and is_workable(@legs, start, timetable, no_marks)
    and reached(@legs, start, timetable) == Position { port, time: @arrives }
}

// For each sailing that the cargo can start on, this has the way on that arrives first. The
// earliest of those comes first, and of two that arrive together, the one with fewer legs.
pub fn itineraries(
  timetable: Timetable,
  start: Position,
  destination: PortCode,
) -> List<Itinerary> {
  claim every it in result { it.works(start, destination, timetable) }

  if start.port == destination { return [] }
  by_departure = timetable.keys().sorted_by(id => timetable[id].departs)
  outward = by_departure.filter(id => timetable[id].to != start.port)
  outward
    .filter(id => timetable[id].accepts(start))
    .filter_map(first => fastest_from(first, outward, timetable, destination))
    .sorted_by(itinerary => itinerary.rank())
}

// A voyage can only feed those that depart after it, so one pass in that order is enough.
fn fastest_from(
  first: VoyageId,
  by_departure: [VoyageId],
  timetable: Timetable,
  destination: PortCode,
) -> Itinerary? {
  claim every start: Position {
    if result is some(it) and journeys.can_board(first, start, timetable, no_marks) {
      it.works(start, destination, timetable)
    }
  }

  var fastest = Map<PortCode, Itinerary>()
  fastest[timetable[first].to] = Itinerary { legs: [first], arrives: timetable[first].arrives }
  for id in by_departure {
    invariant every start: Position {
      if journeys.can_board(first, start, timetable, no_marks) {
        every port, it in fastest { it.works(start, port, timetable) }
      }
    }

    voyage = timetable[id]
    so_far = fastest.get(voyage.from) else continue
    if not voyage.accepts(Position { port: voyage.from, time: so_far.arrives }) { continue }
    longer = Itinerary { legs: so_far.legs + [id], arrives: voyage.arrives }
    if fastest.get(voyage.to) is some(known) and known.rank() <= longer.rank() { continue }
    fastest[voyage.to] = longer
  }

  fastest.get(destination)
}
