// Ports, and the voyages between them. Every time in the register is in UTC.

pub type Name = Text where not it.is_blank(), "This can't be left blank."

pub type PortCode = Text
  where it.size == 5 and it.bytes.all(c => c is 'A'..='Z' | '0'..='9'), "Choose a port."

// How long before a departure a port stops accepting cargo for it.
pub type CutoffHours = Int where 0 <= it <= 720, "Enter from 0 to 720 hours."

pub type VoyageId = distinct Int

pub data Port { name: Name, cutoff_hours: CutoffHours }

// Where some cargo is, and from when.
pub data Position { port: PortCode, time: Moment }

// One ship's sailing from one port to the next. It has a copy of its port's cutoff, so that a later
// change to the port can't alter what it had accepted when it closed. If it `has_own_cutoff`, those
// hours were set for it alone. Once it `is_confirmed`, `departs` is when it really left.
pub data Voyage {
  vessel: Name,
  from: PortCode,
  to: PortCode,
  departs: Moment,
  arrives: Moment,
  cutoff_hours: CutoffHours = 0,
  is_canceled: Bool = false,
  is_confirmed: Bool = false,
  has_own_cutoff: Bool = false,
} where from != to and departs < arrives

// The last time at which cargo is accepted.
pub fn Voyage.cutoff(self) -> Moment {
  claim result <= @departs

  @departs - @cutoff_hours * 1h
}

// A confirmation outranks the clock, which may be behind on another device.
pub fn Voyage.has_departed(self, now: Moment) -> Bool {
  not @is_canceled and (@is_confirmed or @departs <= now)
}

// Only the clock says that it has left.
pub fn Voyage.is_presumed(self, now: Moment) -> Bool { @has_departed(now) and not @is_confirmed }

pub fn Voyage.is_closed(self, now: Moment) -> Bool {
  claim if @has_departed(now) { result }

  not @is_canceled and @is_past_cutoff(now)
}

fn Voyage.is_past_cutoff(self, now: Moment) -> Bool {
  @is_confirmed or @cutoff() < now or @departs <= now
}

// It keeps its hours if they're its own, if it has closed under them, or if it would have under the
// new ones. A canceled voyage goes by its dates too, since it may be put back on.
pub fn Voyage.following(self, cutoff_hours: CutoffHours, now: Moment) -> Voyage {
  if @has_own_cutoff { return self }
  changed = Voyage { ..self, cutoff_hours }
  if @is_past_cutoff(now) or changed.is_past_cutoff(now) { self } else { changed }
}

pub fn Voyage.accepts(self, cargo: Position) -> Bool {
  // Cargo never leaves a port before it has got there.
  claim if result { cargo.port == @from and cargo.time <= @departs }

  not @is_canceled and cargo.port == @from and cargo.time <= @cutoff()
}

// Ships do wait, so this is all that it takes to be marked aboard.
pub fn Voyage.is_reached_by(self, cargo: Position) -> Bool {
  not @is_canceled and cargo.port == @from and cargo.time <= @departs
}

pub fn Voyage.arrival(self) -> Position { Position { port: @to, time: @arrives } }

pub table Stage | label: Str {
  open          | "Open"
  closed        | "Closed"
  at_sea        | "At sea"
  arrived       | "Arrived"
  canceled      | "Canceled"
}

pub fn Voyage.stage(self, now: Moment) -> Stage {
  if @is_canceled { return :canceled }
  if @arrives <= now { return :arrived }
  if @has_departed(now) { :at_sea } else if @is_closed(now) { :closed } else { :open }
}
