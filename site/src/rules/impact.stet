// Who is affected by a change to a voyage.
import ./cargo { ContainerId, ShipmentId }
import ./forecasts { Forecast, forecast, progress }
import ./register { Register }
import ./voyages { VoyageId }

pub data Affected { key shipment: ShipmentId, before: Forecast, after: Forecast }

// `shipments` has those on the voyage, and any others whose prospects change, with the worst first.
pub data Impact {
  containers: List<ContainerId>,
  broken: List<ContainerId>,
  shipments: List<Affected>,
}

pub fn Impact.new(voyage: VoyageId, before: Register, after: Register, now: Moment) -> Impact {
  containers = after.containers_on(voyage)
  aboard = containers.flat_map(id => forecasts.shipments_in(after, id))
  shipments = after.shipments
    .map((id, _) => Affected {
      shipment: id,
      before: forecast(before, id, now),
      after: forecast(after, id, now),
    })
    .filter(it => aboard.has(it.shipment) or it.before != it.after)
    .sorted_by(it => Int(it.after.outlook))
  Impact {
    containers,
    broken: containers.filter(id => progress(after, id, now) == :broken),
    shipments,
  }
}

pub fn Impact.lost_promises(self) -> Int { @shipments.count(it => it.after.outlook == :late) }
