// Takes a walk round its closed paths, for an offer or for a ride that's under way.
import ./explore
import ./network { Crossing, JunctionId, Network, Reports }
import ./route { Route }

// `way` stands in for a stretch of a walk, which begins `leaves_at` links along it. The stretch
// crosses `closed`, and has the junctions in `bypassed` between its ends.
pub data Detour { closed: Crossing, way: Route, leaves_at: Size, bypassed: List<JunctionId> }

// How many links along the walk the stretch ends.
pub fn Detour.returns_at(self) -> Size { @leaves_at + @bypassed.size + 1 }

// A closed path that has no way round.
pub data Blocked { from: JunctionId, to: JunctionId }

// The stretch has the detour's own ends, and just the junctions that it owns up to bypassing.
spec fn Detour.fits(self, walk: [JunctionId]) -> Bool {
  end = @leaves_at + @bypassed.size + 1
  end < walk.size
    and walk[@leaves_at] == @way.start()
    and walk[@leaves_at + 1..end] == @bypassed
    and walk[end] == @way.finish()
}

// Each detour stands in for a stretch of its own, which crosses the closed path that it names.
pub spec fn are_for(
  network: Network,
  reports: Reports,
  walk: [JunctionId],
  detours: [Detour],
) -> Bool {
  every index, detour in detours {
    detour.fits(walk)
      and (network.open_link(detour.closed.from, detour.closed.to) is none
        or reports.close(detour.closed.from, detour.closed.to))
      and (any at in detour.leaves_at..detour.returns_at() {
        walk[at] == detour.closed.from and walk[at + 1] == detour.closed.to
      })
      and every later in index + 1..detours.size { detour.returns_at() <= detours[later].leaves_at }
  }
}

// `walk[first..end]`, with each detour's way in place of its stretch.
pub spec fn spliced(walk: [JunctionId], first: Int, end: Int, detours: [Detour]) -> [JunctionId]? {
  detour = detours.last()
    else return if 0 <= first <= end <= walk.size { walk[first..end] } else { none }
  returns_at = detour.leaves_at + detour.bypassed.size + 1
  if not returns_at <= end <= walk.size { return none }
  (try spliced(walk, first, detour.leaves_at, detours[..detours.size - 1]))
    + detour.way.junctions[..detour.way.links.size]
    + walk[returns_at..end]
}

// A detour for each time that a walk crosses a closed path, in riding order.
pub fn find(
  network: Frozen<Network>,
  reports: Reports,
  walk: [JunctionId],
  is_round_trip: Bool,
) -> List<Detour> {
  // A walk may cross one path hundreds of times, and each search may cover the whole network.
  var ways = Map<Crossing, Route>()
  var detours = List<Detour>(), at = 0, last_return = 0
  while at + 1 < walk.size {
    (from, to) = (walk[at], walk[at + 1])
    if network.open_link(from, to) is not none and not reports.close(from, to) {
      at += 1
      continue
    }

    closed = Crossing { from, to }
    if not ways.has(closed) {
      ways[closed] = explore.shortest_route(network, reports, from, to)
        else fail Blocked { from, to }
    }

    whole = Detour { closed, way: ways[closed], leaves_at: at, bypassed: [] }
    detour = if is_round_trip { whole } else { whole.trimmed(walk, last_return) }
    last_return = detour.returns_at()
    at = last_return
    detours.push(detour)
  }

  detours
}

// Drops the links that double back on the walk, but none of the walk's first `last_return`. A later
// detour needs no such care, since an open link can't retrace a closed one.
fn Detour.trimmed(self, walk: [JunctionId], last_return: Size) -> Detour {
  way = @way.junctions
  var first = 0, leaves_at = @leaves_at
  var last = way.size - 1, returns_at = @returns_at()
  while last - first > 1 and leaves_at > last_return and walk[leaves_at - 1] == way[first + 1] {
    first += 1
    leaves_at -= 1
  }

  while last - first > 1 and walk.get(returns_at + 1) == way[last - 1] {
    last -= 1
    returns_at += 1
  }

  bypassed = walk[leaves_at + 1..returns_at]
  Detour { closed: @closed, way: @way.between(first, last), leaves_at, bypassed }
}

// The walk from `first` to `last` links along it, by way of the detours of that stretch.
pub fn splice(
  network: Frozen<Network>,
  reports: Reports,
  walk: [JunctionId],
  first: Size,
  last: Size,
  detours: [Detour],
) -> Route {
  var junctions = List<JunctionId>(), at = first
  for detour in detours {
    junctions.extend(walk[at..detour.leaves_at])
    junctions.extend(detour.way.junctions[..detour.way.links.size])
    at = detour.returns_at()
  }

  junctions.extend(walk[at..=last])
  Route.avoiding(network, reports, junctions) else panic("each closed path has a detour")
}
