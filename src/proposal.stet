// Turns a fit into a route for the rider to confirm, going round any path that's closed.
import ./explore
import ./fit { Visit }
import ./network { JunctionId, Network }
import ./route { Route }

// Each detour is the part of the route that stands in for a closed path.
pub data Proposal { visits: List<Visit>, detours: List<Route>, route: Route }

pub spec fn Proposal.is_on(self, network: Network) -> Bool {
  @route.is_on(network) and every detour in @detours { detour.is_on(network) }
}

// A closed path that has no way round.
pub data Blocked { from: JunctionId, to: JunctionId }

pub fn propose(network: Frozen<Network>, visits: [Visit]) -> Proposal {
  require not visits.is_empty()
  claim if succeeds { result.is_on(network) }

  var junctions: List<JunctionId> = [visits[0].junction], detours = List<Route>()
  for i in 1..visits.size {
    (from, to) = (visits[i - 1].junction, visits[i].junction)
    if network.open_link(from, to) is none {
      detour = explore.shortest_route(network, from, to) else fail Blocked { from, to }
      junctions.extend(detour.junctions[1..])
      detours.push(detour)
    } else {
      junctions.push(to)
    }
  }

  route = Route.along(network, junctions) else panic("each closed path has a detour")
  Proposal { visits, detours, route }
}
