// The reasons for which the register turns a change down.
import ./stowage { Hazard }

pub type Refusal =
  | gone
  | port_in_use
  | voyage_in_use
  | voyage_has_departed
  | voyage_has_not_departed
  | voyage_is_confirmed
  | cutoff_is_fixed
  | not_presumed
  | departure_has_passed
  | departure_to_come
  | departure_after_arrival
  | not_confirmed
  | not_booked(container: Text)
  | already_marked(container: Text)
  | earlier_leg_unmarked(container: Text)
  | not_reached(container: Text)
  | not_waiting(container: Text)
  | on_route(container: Text)
  | belies_mark(container: Text)
  | number_taken
  | container_in_use
  | unworkable_route
  | not_stuck_at_origin
  | shipment_in_use
  | wrong_lane
  | sealed
  | closed
  | not_ready
  | unsafe_load(Hazard)
  | already_mixed(container: Text)

pub fn Refusal.message(self) -> Text {
  match self {
    :gone => "That's no longer in the register."
    :port_in_use => "A sailing, a container or a shipment still uses this port."
    :voyage_in_use =>
      "A container is booked on this sailing, so it has to stay, between the same ports."
    :voyage_has_departed => "This ship is presumed to have left. If it left earlier than planned, confirm it with that time."
    :voyage_has_not_departed =>
      "A container is booked on this sailing, so it can't be moved into the past."
    :voyage_is_confirmed => "This ship's departure is confirmed, so that and its ports are fixed, and it can't be canceled."
    :cutoff_is_fixed => "This ship has left, so its cutoff can't change. A container that it took late can be marked aboard."
    :not_presumed => "This ship isn't presumed to have left."
    :departure_has_passed => "A ship that hasn't left needs a departure that's still to come."
    :departure_to_come => "A real departure has to be at a time that has passed."
    :departure_after_arrival =>
      "It has to have left before it arrives. If its arrival is wrong, correct that first."
    :not_confirmed => "This ship's departure has to be confirmed first."
    :not_booked(container) => "{container} isn't booked on this ship."
    :already_marked(container) => "{container} is already marked for this ship, and that's final."
    :earlier_leg_unmarked(container) => "{container} isn't marked aboard its earlier ships."
    :not_reached(container) =>
      "{container} wasn't ready at the port by the time that this ship left."
    :not_waiting(container) => "{container} is presumed to have sailed on another ship."
    :on_route(container) => "This ship is already on the route of {container}."
    :belies_mark(container) => "{container} is marked aboard a ship that would then have left before it was ready at the port."
    :number_taken => "Another container has that number."
    :container_in_use => "This container has cargo or sailings, so its ports can't change."
    :unworkable_route => "Those sailings no longer work for this container."
    :not_stuck_at_origin => "This container hasn't missed its first sailing, so it stays booked."
    :shipment_in_use => "Unload this shipment before you change its ports."
    :wrong_lane => "The container goes between other ports."
    :sealed => "That would change cargo in a container whose cutoff has passed."
    :closed => "The container's cutoff has passed."
    :not_ready => "The cargo isn't ready until after the cutoff."
    :unsafe_load(:overweight(by)) =>
      "The container would be {by.with_commas()} kg over its weight limit."
    :unsafe_load(:overfull(by)) => "The container would be {by} m³ over its volume limit."
    :unsafe_load(:mixed(clash)) =>
      "{clash.one.label} and {clash.other.label} cargo can't share a container."
    :already_mixed(container) =>
      "{container} holds both kinds of cargo, so they can't be marked as incompatible."
  }
}
