// Turns a fit into a route for the rider to confirm, going round any path that's closed.
import ./explore
import ./fit { Visit }
import ./network { JunctionId, Network }
import ./route { Route }

// Each detour is the part of the route that stands in for a closed path.
pub data Proposal { visits: List<Visit>, detours: List<Route>, route: Route }

pub spec fn Proposal.is_on(self, network: Network) -> Bool {
  @route.is_on(network) and every detour in @detours { detour.is_on(network) }
}

// A closed path that has no way round.
pub data Blocked { from: JunctionId, to: JunctionId }

// The visits' junctions, with a detour put in for each step that no open path makes. It's none
// unless the detours are for exactly those steps, in order.
pub spec fn spliced(network: Network, visits: [Visit], detours: [Route]) -> [JunctionId]? {
  to = (try visits.last()).junction
  earlier = visits[..visits.size - 1]
  if earlier.is_empty() {
    return if detours.is_empty() { [to] } else { none }
  }

  from = earlier[earlier.size - 1].junction
  if network.paths.any(path => path.is_open and path.joins(from, to)) {
    return (try spliced(network, earlier, detours)) + [to]
  }

  detour = try detours.last()
  if detour.start() != from or detour.finish() != to { return none }
  (try spliced(network, earlier, detours[..detours.size - 1])) + detour.junctions[1..]
}

pub fn propose(network: Frozen<Network>, visits: [Visit]) -> Proposal {
  require not visits.is_empty()
  claim if succeeds { result.is_on(network) }

  // The route is the fit's own, apart from the detours that are listed.
  claim if succeeds {
    result.visits == visits and spliced(network, visits, result.detours) == result.route.junctions
  }

  var junctions: List<JunctionId> = [visits[0].junction], detours = List<Route>()
  for i in 1..visits.size {
    invariant spliced(network, visits[..i], detours) == junctions

    (from, to) = (visits[i - 1].junction, visits[i].junction)
    if network.open_link(from, to) is none {
      detour = explore.shortest_route(network, from, to) else fail Blocked { from, to }
      junctions.extend(detour.junctions[1..])
      detours.push(detour)
    } else {
      junctions.push(to)
    }
  }

  route = Route.along(network, junctions) else panic("each closed path has a detour")
  Proposal { visits, detours, route }
}
