// The reasons for which the register turns a change down.

pub type Refusal =
  | gone
  | port_in_use
  | voyage_in_use
  | voyage_has_departed
  | voyage_has_not_departed
  | number_taken
  | container_in_use
  | unworkable_route

pub fn Refusal.message(self) -> Text {
  match self {
    :gone => "That's no longer in the register."
    :port_in_use => "A sailing, a container or a shipment still uses this port."
    :voyage_in_use =>
      "A container is booked on this sailing, so it has to stay, between the same ports."
    :voyage_has_departed =>
      "This ship has left, so its departure can only be corrected to a later time that has passed."
    :voyage_has_not_departed =>
      "A container is booked on this sailing, so it can't be moved into the past."
    :number_taken => "Another container has that number."
    :container_in_use => "This container has cargo or sailings, so its ports can't change."
    :unworkable_route => "Those sailings no longer work for this container."
  }
}
