// Which containers some packages could go in.
import ./cargo { ContainerDetails, ContainerId, PackageId }
import ./refusals { Refusal }
import ./register { Register }
import ./stowage

// `incoming` has the packages that aren't in this container yet, and `fitting` as many of those as
// it can take, first come first served.
pub data Fit {
  key container: ContainerId,
  incoming: List<PackageId>,
  fitting: List<PackageId>,
  obstacles: List<Refusal>,
  arrival: Moment?,
}

pub fn Fit.is_suitable(self) -> Bool { @obstacles.is_empty() }

// Whether the container is open and going the right way, so that it's worth saying what's wrong.
pub fn Fit.is_candidate(self) -> Bool { not @obstacles.any(it => it is :wrong_lane | :closed) }

// Containers that take everything come first, then those that take some, each by their arrival.
pub fn fits(register: Register, chosen: [PackageId], now: Moment) -> List<Fit> {
  claim every it in result { is_honest(it, register, chosen, now) }

  // Only a container that has all of them already is left out.
  claim every container, _ in register.containers {
    if any id in chosen {
      register.packages.get(id) is some(it) and it.container != container
    } {
      any it in result { it.container == container }
    }
  }

  register.containers
    .map((id, _) => fit(register, chosen, id, now))
    .filter(it => not it.incoming.is_empty())
    .sorted_by(
      it => (not it.is_suitable(), it.fitting.is_empty(), it.arrival is none, it.arrival else now)
    )
}

fn fit(register: Register, chosen: [PackageId], container: ContainerId, now: Moment) -> Fit {
  claim result.is_suitable() == register.obstacles(result.incoming, container, now).is_empty()
  claim is_honest(result, register, chosen, now)
  claim result.container == container
  claim every id in chosen {
    if register.packages.get(id) is some(it) and it.container != container {
      result.incoming.has(id)
    }
  }

  incoming = chosen.filter(id => register.packages[id].container != container)
  obstacles = register.obstacles(incoming, container, now)
  fitting = if obstacles.is_empty() {
    incoming
  } else {
    those_that_fit(register, incoming, container, now)
  }

  Fit { container, incoming, fitting, obstacles, arrival: register.arrival_of(container) }
}

fn those_that_fit(
  register: Register,
  incoming: [PackageId],
  container: ContainerId,
  now: Moment,
) -> List<PackageId> {
  claim every id in result { incoming.has(id) and register.suits(id, container) }
  claim result.is_empty() or register.obstacles(result, container, now).is_empty()

  if register.is_closed(container, now) { return [] }
  (limits, cutoff) = (register.containers[container].details, register.cutoff_of(container))
  candidates = incoming.filter(id => can_go(register, id, limits, cutoff, now))
  stowage.those_with_room(register.packages, candidates, container, limits, register.clashes)
}

// These are the tests of `Register.obstacles` that one package passes or fails by itself. Calling
// that would add up the container's load afresh for each of what may be thousands of packages. The
// claims of `those_that_fit` keep this from offering any that it would refuse.
fn can_go(
  register: Register,
  id: PackageId,
  box: ContainerDetails,
  cutoff: Moment?,
  now: Moment,
) -> Bool {
  shipment = register.shipment_of(id)
  shipment.lane() == box.lane()
    and not register.is_sealed(register.packages[id], now)
    and not (cutoff is some(at) and shipment.ready > at)
}

// Whatever is offered was chosen, suits the container and would be accepted. A container that's
// called suitable takes every chosen package that isn't in it already.
spec fn is_honest(offer: Fit, register: Register, chosen: [PackageId], now: Moment) -> Bool {
  (every id in offer.fitting { chosen.has(id) and register.suits(id, offer.container) })
    and (offer.fitting.is_empty()
      or register.obstacles(offer.fitting, offer.container, now).is_empty())
    and if offer.is_suitable() {
      every id in chosen {
        offer.fitting.has(id)
          or (register.packages.get(id) is some(it) and it.container == offer.container)
      }
    }
}
