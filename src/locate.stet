// Works out where a rider is from the number on a sign.
import ./explore
import ./network { JunctionId, Number }
import ./ride { Position, Ride }

// Returns each position that the rider could well be in, which is none if no path leads to such a
// sign. They may have gone wrong where they were last seen, or ridden on without reporting first.
pub fn locate(ride: Ride, sign: Number) -> List<Position> {
  claim every position in result { explains(ride, sign, position) }
  claim every links, junction in ride.ahead.junctions {
    if is_shown_further_on(ride, sign, links) {
      result.has(Position { junction, links_followed: links, links_strayed: 0 })
    }
  }

  // A number that the rider was told to expect is believed, wherever else it's shown.
  if ride.links_to_expected(sign) is some(links_followed) {
    return [
      Position { junction: ride.ahead.junctions[links_followed], links_followed, links_strayed: 0 },
    ]
  }

  // Any other is looked for twice: from where they were last seen, and from the whole route ahead.
  // If the route itself shows it, the second search need go no further.
  near_last_seen = positions_near(ride, ride.ahead.junctions[..1], sign)
  on_route = positions_on_route(ride, sign)
  if not on_route.is_empty() { return merge_with_passes(ride, near_last_seen, on_route) }

  further_on =
    positions_near(ride, ride.ahead.junctions, sign).filter(position => position.links_followed > 0)
  merge_with_later_turns(ride, near_last_seen, further_on)
}

pub spec fn explains(ride: Ride, sign: Number, position: Position) -> Bool {
  position.belongs_to(ride) and ride.ahead.network.shows(position.junction, sign)
}

// The sign is this many links ahead, and is neither the last one reported nor among the next three.
pub spec fn is_shown_further_on(ride: Ride, sign: Number, links: Int) -> Bool {
  ahead = ride.ahead
  ahead.junctions.get(links) is some(junction)
    and ahead.network.shows(junction, sign)
    and every i in 0..min(4, ahead.junctions.size) {
      not ahead.network.shows(ahead.junctions[i], sign)
    }
}

// ## Merging what the two searches found

// A junction on the route counts once for each time that the route passes it. It counts as a wrong
// turn too only if a way back couldn't rejoin there.
fn merge_with_passes(
  ride: Ride,
  near_last_seen: [Position],
  on_route: [Position],
) -> List<Position> {
  limits = rejoin_limits(ride, near_last_seen)
  within_reach = junctions_of(on_route.filter(pass => is_within_reach(pass, limits)))
  near_last_seen.filter(near => not within_reach.has(near.junction)) + on_route
}

// A junction off the route counts once, unless the rider may have turned off for it beyond where
// they could otherwise rejoin. They then have to say where, so every such turn is there to pick.
fn merge_with_later_turns(
  ride: Ride,
  near_last_seen: [Position],
  further_on: [Position],
) -> List<Position> {
  limits = rejoin_limits(ride, near_last_seen)
  beyond_reach = junctions_of(further_on.filter(turn => not is_within_reach(turn, limits)))
  near_last_seen + further_on.filter(turn => beyond_reach.has(turn.junction))
}

// For each junction, how many links ahead a rider who strayed straight to it could rejoin.
fn rejoin_limits(ride: Ride, near_last_seen: [Position]) -> Map<JunctionId, Size> {
  Map.of(near_last_seen, near => (near.junction, ride.rejoin_limit(near.links_strayed)))
}

// Whether a rider who strayed straight to this position's junction could rejoin as far along the
// route as this position followed it.
fn is_within_reach(position: Position, limits: Map<JunctionId, Size>) -> Bool {
  limits.get(position.junction) is some(limit) and position.links_followed <= limit
}

fn junctions_of(positions: [Position]) -> Set<JunctionId> {
  Set.of(positions.map(position => position.junction))
}

// ## The searches

fn positions_on_route(ride: Ride, sign: Number) -> List<Position> {
  var positions = List<Position>()
  for links_followed, junction in ride.ahead.junctions {
    if ride.ahead.network.number_of(junction) == sign {
      positions.push(Position { junction, links_followed, links_strayed: 0 })
    }
  }

  positions
}

// `stretch` is the first part of the route ahead.
fn positions_near(ride: Ride, stretch: [JunctionId], sign: Number) -> List<Position> {
  proved require stretch.is_prefix_of(ride.ahead.junctions)
  claim every position in result { explains(ride, sign, position) }

  network = ride.ahead.network

  // Closed paths count, since a lost rider may have got past the barrier.
  ways = explore.ways_to_near_goals(network, stretch, :all_paths, network.numbered(sign))
  passes = passes_of(stretch, Set.of(ways.map(way => way[0])))
  var positions = List<Position>()
  for way in ways {
    links_strayed = way.size - 1
    for links_followed in passes[way[0]] {
      positions.push(Position { junction: way[links_strayed], links_followed, links_strayed })
    }
  }

  positions
}

// How many links along a stretch it passes each of some junctions, in riding order.
fn passes_of(stretch: [JunctionId], wanted: Set<JunctionId>) -> Map<JunctionId, List<Size>> {
  claim every id, passes in result {
    every links in passes { stretch.get(links) == id }
  }

  var found = Map<JunctionId, List<Size>>()
  for links, id in stretch {
    if wanted.has(id) { found.get_or_insert(id, []).push(links) }
  }

  found
}
