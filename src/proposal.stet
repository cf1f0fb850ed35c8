// Turns a fit into a route for the rider to confirm, going round any path that's closed.
import ./detour { Detour }
import ./fit { Visit }
import ./network { Network, Reports }
import ./route { Route }

pub data Proposal { visits: List<Visit>, detours: List<Detour>, route: Route }

pub spec fn Proposal.is_on(self, network: Network) -> Bool {
  @route.is_on(network) and every each in @detours { each.way.is_on(network) }
}

pub fn propose(network: Frozen<Network>, reports: Reports, visits: [Visit]) -> Proposal {
  require not visits.is_empty()
  spec fitted = visits.map(visit => visit.junction)
  claim if succeeds {
    result.is_on(network) and reports.allow(result.route.junctions)
  }

  // The route is the fit's own, apart from the detours that are listed.
  claim if succeeds {
    result.visits == visits
      and detour.are_for(network, reports, fitted, result.detours)
      and detour.spliced(fitted, 0, fitted.size, result.detours) == result.route.junctions
  }

  // Trimming moves neither end, owns up to all that it leaves out, and spares a round trip.
  claim if succeeds {
    result.route.start() == fitted.first()
      and result.route.finish() == fitted.last()
      and detour.accounts_for(fitted, result.route.junctions, result.detours)
  }

  claim if succeeds and fitted.first() == fitted.last() {
    every each in result.detours { each.bypassed.is_empty() }
  }

  walk = visits.map(visit => visit.junction)
  detours = detour.find(network, reports, walk, is_round_trip: walk.first() == walk.last())
  route = detour.splice(network, reports, walk, 0, walk.size - 1, detours)
  Proposal { visits, detours, route }
}
