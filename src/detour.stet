// Takes a walk round its closed paths, for an offer or for a ride that's under way.
import ./explore
import ./network { Crossing, JunctionId, Network, Reports }
import ./route { Route }

// `way` stands in for a stretch of a walk, which begins `leaves_at` links along it. The stretch
// crosses `closed`, and has the junctions in `bypassed` between its ends.
pub data Detour { closed: Crossing, way: Route, leaves_at: Size, bypassed: List<JunctionId> }

// How many links along the walk the stretch ends.
pub fn Detour.returns_at(self) -> Size { @leaves_at + @bypassed.size + 1 }

// A closed path that has no way round.
pub data Blocked { closed: Crossing }

// The stretch has the detour's own ends, and just the junctions that it owns up to bypassing.
spec fn Detour.fits(self, walk: [JunctionId]) -> Bool {
  end = @leaves_at + @bypassed.size + 1
  end < walk.size
    and walk[@leaves_at] == @way.start()
    and walk[@leaves_at + 1..end] == @bypassed
    and walk[end] == @way.finish()
}

// The stretch crosses just one closed path, which is the one that the detour names.
spec fn Detour.is_for_closure(
  self,
  network: Network,
  reports: Reports,
  walk: [JunctionId],
) -> Bool {
  end = @leaves_at + @bypassed.size + 1
  end < walk.size and any at in @leaves_at..end {
    walk[at] == @closed.from and walk[at + 1] == @closed.to and every i in @leaves_at..end {
      is_closed(network, reports, walk[i], walk[i + 1]) == (i == at)
    }
  }
}

spec fn is_closed(network: Network, reports: Reports, from: JunctionId, to: JunctionId) -> Bool {
  reports.has_closed(from, to)
    or not network.paths.any(path => path.is_open and path.joins(from, to))
}

// Each detour takes a stretch of its own round a closure, and they're in riding order.
pub spec fn are_for(
  network: Network,
  reports: Reports,
  walk: [JunctionId],
  detours: [Detour],
) -> Bool {
  every index, detour in detours {
    detour.fits(walk)
      and detour.is_for_closure(network, reports, walk)
      and every later in index + 1..detours.size { detour.returns_at() <= detours[later].leaves_at }
  }
}

// `walk[first..end]`, with each detour's way in place of its stretch.
pub spec fn spliced(walk: [JunctionId], first: Int, end: Int, detours: [Detour]) -> [JunctionId]? {
  detour = detours.last()
    else return if 0 <= first <= end <= walk.size { walk[first..end] } else { none }
  returns_at = detour.leaves_at + detour.bypassed.size + 1
  if not returns_at <= end <= walk.size { return none }
  (try spliced(walk, first, detour.leaves_at, detours[..detours.size - 1]))
    + detour.way.junctions[..detour.way.links.size]
    + walk[returns_at..end]
}

// A walk can be spliced in two parts, as a way back and the rest of its route are.
pub proof fn parts_join(walk: [JunctionId], meeting: Int, end: Int, detours: [Detour], split: Int) {
  require 0 <= split <= detours.size
  claim if spliced(walk, 0, meeting + 1, detours[..split]) is some(head)
      and (split == 0 or detours[split - 1].leaves_at + detours[split - 1].bypassed.size < meeting)
      and spliced(walk, meeting, end, detours[split..]) is some(tail) {
    head.size > 0 and spliced(walk, 0, end, detours) == head[..head.size - 1] + tail
  }

  if detours[split..].last() is some(last) {
    parts_join(walk, meeting, last.leaves_at, detours[..detours.size - 1], split)
  }
}

// Each junction of `walk` is still in `diverted`, or is listed as bypassed.
pub spec fn accounts_for(walk: [JunctionId], diverted: [JunctionId], detours: [Detour]) -> Bool {
  every id in walk {
    diverted.has(id) or any detour in detours { detour.bypassed.has(id) }
  }
}

// A detour for each time that a walk crosses a closed path, in riding order.
pub fn find(
  network: Frozen<Network>,
  reports: Reports,
  walk: [JunctionId],
  is_round_trip: Bool,
) -> List<Detour> {
  claim if succeeds { are_for(network, reports, walk, result) }
  claim if succeeds {
    every detour in result { detour.way.is_on(network) }
  }

  // A round trip loses none of its junctions.
  claim if succeeds and is_round_trip {
    every detour in result { detour.bypassed.is_empty() }
  }

  // A walk may cross one path hundreds of times, and each search may cover the whole network.
  var ways = Map<Crossing, Route>()
  var detours = List<Detour>(), at = 0, last_return = 0
  while at + 1 < walk.size {
    invariant every crossing, way in ways {
      way.is_on(network)
        and way.start() == crossing.from
        and way.finish() == crossing.to
        and reports.allow(way.junctions)
    }

    invariant last_return <= at and every each in detours { each.returns_at() <= last_return }

    (from, to) = (walk[at], walk[at + 1])
    if network.open_link(from, to) is not none and not reports.has_closed(from, to) {
      at += 1
      continue
    }

    closed = Crossing { from, to }
    if not ways.has(closed) {
      ways[closed] = explore.shortest_route(network, reports, from, to) else fail Blocked { closed }
    }

    whole = Detour { closed, way: ways[closed], leaves_at: at, bypassed: [] }
    detour = if is_round_trip { whole } else { whole.trimmed(walk, last_return) }
    prove every i in detour.leaves_at..at { not is_closed(network, reports, walk[i], walk[i + 1]) }
    prove every i in at + 1..detour.returns_at() {
      not is_closed(network, reports, walk[i], walk[i + 1])
    }

    prove detour.is_for_closure(network, reports, walk)
    last_return = detour.returns_at()
    at = last_return
    detours.push(detour)
  }

  detours
}

// Drops the links that double back on the walk, but none of the walk's first `last_return`. A later
// detour needs no such care, since an open link can't retrace a closed one.
fn Detour.trimmed(self, walk: [JunctionId], last_return: Size) -> Detour {
  proved require @fits(walk) and last_return <= @leaves_at
  claim result.fits(walk) and result.closed == @closed and result.way.is_on(@way.network)
  claim last_return <= result.leaves_at <= @leaves_at and result.returns_at() >= @returns_at()

  // Each link that the walk loses is one that the way retraced.
  claim (@leaves_at - result.leaves_at) + (result.returns_at() - @returns_at()) <= @way.links.size
  claim every at in result.leaves_at..=@leaves_at { walk[at] == @way.junctions[@leaves_at - at] }
  claim every at in @returns_at()..=result.returns_at() {
    walk[at] == @way.junctions[@way.links.size - (at - @returns_at())]
  }

  way = @way.junctions
  var first = 0, leaves_at = @leaves_at
  var last = way.size - 1, returns_at = @returns_at()
  while last - first > 1 and leaves_at > last_return and walk[leaves_at - 1] == way[first + 1] {
    first += 1
    leaves_at -= 1
  }

  while last - first > 1 and walk.get(returns_at + 1) == way[last - 1] {
    last -= 1
    returns_at += 1
  }

  bypassed = walk[leaves_at + 1..returns_at]
  Detour { closed: @closed, way: @way.between(first, last), leaves_at, bypassed }
}

// The walk from `first` to `last` links along it, by way of the detours of that stretch.
pub fn splice(
  network: Frozen<Network>,
  reports: Reports,
  walk: [JunctionId],
  first: Size,
  last: Size,
  detours: [Detour],
) -> Route {
  proved require first <= last
  proved require every detour in detours { detour.fits(walk) and detour.returns_at() <= last }
  claim result.is_on(network) and reports.allow(result.junctions)
  claim spliced(walk, first, last + 1, detours) == result.junctions

  // The ends stay put, and no junction is lost without a detour owning up to it.
  claim result.start() == walk[first] and result.finish() == walk[last]
  claim accounts_for(walk[first..=last], result.junctions, detours)

  var junctions = List<JunctionId>(), at = first
  for index, detour in detours {
    invariant first <= at <= last
    invariant if at < walk.size {
      spliced(walk, first, at, detours[..index]) == junctions
        and (junctions.first() else walk[at]) == walk[first]
        and accounts_for(walk[first..at], junctions + [walk[at]], detours)
    }

    junctions.extend(walk[at..detour.leaves_at])
    junctions.extend(detour.way.junctions[..detour.way.links.size])
    at = detour.returns_at()
  }

  junctions.extend(walk[at..=last])
  Route.avoiding(network, reports, junctions) else panic("each closed path has a detour")
}
