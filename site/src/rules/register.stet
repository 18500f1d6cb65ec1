// The whole register, as one value. Other modules can only change it through `apply`.
import ./cargo { Container, ContainerDetails, ContainerId }
import ./journeys { Journey, Route, Timetable }
import ./rebooking { departed_legs }
import ./refusals { Refusal }
import ./voyages { CutoffHours, Port, PortCode, Position, Voyage, VoyageId }

part register/schedule, register/containers

pub type Register {
  pub readonly ports: Map<PortCode, Port> = Map(),
  pub readonly voyages: Timetable = Map(),
  pub readonly containers: Map<ContainerId, Container> = Map(),
}
  claim every _, container in @containers { container.route.is_in(@voyages) }

// Saving under an id that isn't in use adds a record.
pub type Change =
  | save_port(PortCode, Port)
  | remove_port(PortCode)
  | save_voyage(VoyageId, Voyage)
  | remove_voyage(VoyageId)
  | save_container(ContainerId, ContainerDetails)
  | remove_container(ContainerId)
  | rebook(ContainerId, List<VoyageId>)

pub fn Register.new() -> Register { Register {} }

pub fn Register.apply(edit self, change: Change, now: Moment) fails Refusal {
  claim if fails { identical(self, old self) }

  match change {
    :save_port(code, port) => @save_port(code, port, now)
    :remove_port(code) => @remove_port(code)
    :save_voyage(id, voyage) => @save_voyage(id, voyage, now)
    :remove_voyage(id) => @remove_voyage(id)
    :save_container(id, details) => @save_container(id, details)
    :remove_container(id) => @remove_container(id)
    :rebook(id, onward) => @rebook(id, onward, now)
  }
}

// The register as it would be after all of these changes.
pub fn Register.after(self, changes: [Change], now: Moment) -> Register fails Refusal {
  var changed = self
  for change in changes { changed.apply(change, now) }

  changed
}
