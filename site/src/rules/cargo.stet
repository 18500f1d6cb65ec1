// Shipments, their packages, and the containers that those share.
import time
import ./journeys { Route }
import ./voyages { Name, PortCode }

pub type ShipmentId = distinct Int
pub type PackageId = distinct Int
pub type ContainerId = distinct Int

pub type CubicMeters = Decimal(2)
pub type Weight = Int where 1 <= it <= 1_000_000, "Enter whole kilograms, from 1 to 1,000,000."
pub type Volume = CubicMeters where 0.01 <= it <= 1000, "Enter from 0.01 to 1,000 cubic meters."

pub table Cargo | label: Str {
  general       | "General"
  food          | "Food"
  odorous       | "Strong odor"
  batteries     | "Batteries"
  flammable     | "Flammable"
  oxidizer      | "Oxidizer"
  toxic         | "Toxic"
}

// Two kinds of cargo that mustn't share a container. Their order doesn't matter.
pub data Clash { one: Cargo, other: Cargo } where one != other

pub data Shipment {
  customer: Name,
  email: Text = "",
  origin: PortCode,
  destination: PortCode,
  ready: Moment,
  promised: time.Date,
} where origin != destination

pub data Goods { description: Name, cargo: Cargo, weight: Weight, volume: Volume }

// This is the only record of where a package is, so it can't be in two containers.
pub data Package { shipment: ShipmentId, goods: Goods, container: ContainerId? = none }

pub data ContainerDetails {
  number: Name,
  origin: PortCode,
  destination: PortCode,
  max_weight: Weight,
  max_volume: Volume,
} where origin != destination

pub data Container { details: ContainerDetails, route: Route = Route {} }

// A lane is an origin and a destination.
pub fn ContainerDetails.lane(self) -> (PortCode, PortCode) { (@origin, @destination) }

pub fn ContainerDetails.has_number(self, number: Str) -> Bool {
  bare_number(@number) == bare_number(number)
}

// People write a container's number with and without its spaces and hyphen.
pub fn bare_number(number: Str) -> Text { number.replace(" ", "").replace("-", "").upper_ascii() }

pub fn Shipment.lane(self) -> (PortCode, PortCode) { (@origin, @destination) }

pub fn ShipmentId.reference(self) -> Text { "S-{Int(self) + 1000}" }

pub fn Clash.is_between(self, a: Cargo, b: Cargo) -> Bool {
  (@one, @other) == (a, b) or (@one, @other) == (b, a)
}

// A promise is kept by an arrival at any time on its day.
pub fn Shipment.is_late_at(self, arrival: Moment) -> Bool { time.date(arrival) > @promised }

// The usual limits of the usual containers.
pub table Build | label: Str        | max_weight: Weight | max_volume: Volume {
  twenty_foot   | "20 ft"           | 28_200             | 33.2
  forty_foot    | "40 ft"           | 26_700             | 67.7
  high_cube     | "40 ft high cube" | 26_500             | 76.3
}
