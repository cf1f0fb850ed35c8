// Works out where a rider is from the number on a sign.
import ./explore
import ./network { JunctionId, Number }
import ./ride { Position, Ride }

// Returns each position that the rider could well be in, which is none if no path leads to such a
// sign. They may have gone wrong where they were last seen, or ridden on without reporting first.
pub fn locate(ride: Ride, sign: Number) -> List<Position> {
  claim every position in result { explains(ride, sign, position) }
  claim every links, junction in ride.ahead.junctions {
    if is_shown_further_on(ride, sign, links) {
      result.has(Position { junction, links_followed: links, links_strayed: 0 })
    }
  }

  if ride.links_to_expected(sign) is some(links_followed) {
    return [
      Position { junction: ride.ahead.junctions[links_followed], links_followed, links_strayed: 0 },
    ]
  }

  near_last_seen = positions_near(ride, ride.ahead.junctions[..1], sign)
  rejoin_limits =
    Map.of(near_last_seen, near => (near.junction, ride.rejoin_limit(near.links_strayed)))
  on_route = positions_on_route(ride, sign)
  if not on_route.is_empty() {
    settled = junctions_of(on_route.filter(on => is_covered(on, rejoin_limits)))
    return near_last_seen.filter(near => not settled.has(near.junction)) + on_route
  }

  further_on =
    positions_near(ride, ride.ahead.junctions, sign).filter(position => position.links_followed > 0)

  // If the rider has to say how they got to a junction, every answer has to be there to pick.
  in_doubt = junctions_of(further_on.filter(position => not is_covered(position, rejoin_limits)))
  near_last_seen + further_on.filter(position => in_doubt.has(position.junction))
}

pub spec fn explains(ride: Ride, sign: Number, position: Position) -> Bool {
  position.belongs_to(ride) and ride.ahead.network.shows(position.junction, sign)
}

// The sign is this many links ahead, and is neither the last one reported nor among the next three.
pub spec fn is_shown_further_on(ride: Ride, sign: Number, links: Int) -> Bool {
  ahead = ride.ahead
  ahead.junctions.get(links) is some(junction)
    and ahead.network.shows(junction, sign)
    and every i in 0..min(4, ahead.junctions.size) {
      not ahead.network.shows(ahead.junctions[i], sign)
    }
}

fn positions_on_route(ride: Ride, sign: Number) -> List<Position> {
  var positions = List<Position>()
  for links_followed, junction in ride.ahead.junctions {
    if ride.ahead.network.number_of(junction) == sign {
      positions.push(Position { junction, links_followed, links_strayed: 0 })
    }
  }

  positions
}

// `stretch` is the first part of the route ahead.
fn positions_near(ride: Ride, stretch: [JunctionId], sign: Number) -> List<Position> {
  proved require stretch.is_prefix_of(ride.ahead.junctions)
  claim every position in result { explains(ride, sign, position) }

  network = ride.ahead.network

  // Closed paths count, since a lost rider may have got past the barrier.
  ways = explore.ways_to_near_goals(network, stretch, :all_paths, network.numbered(sign))
  passes = passes_of(stretch, Set.of(ways.map(way => way[0])))
  var positions = List<Position>()
  for way in ways {
    links_strayed = way.size - 1
    for links_followed in passes[way[0]] {
      positions.push(Position { junction: way[links_strayed], links_followed, links_strayed })
    }
  }

  positions
}

// How many links along a stretch it passes each of some junctions, in riding order.
fn passes_of(stretch: [JunctionId], wanted: Set<JunctionId>) -> Map<JunctionId, List<Size>> {
  claim every id, passes in result {
    every links in passes { stretch.get(links) == id }
  }

  var found = Map<JunctionId, List<Size>>()
  for links, id in stretch {
    if wanted.has(id) { found.get_or_insert(id, []).push(links) }
  }

  found
}

// Whether a rider who got to the same junction from where they were last seen could rejoin where
// this position left the route, so that there's no need to ask.
fn is_covered(position: Position, rejoin_limits: Map<JunctionId, Size>) -> Bool {
  rejoin_limits.get(position.junction) is some(limit) and position.links_followed <= limit
}

fn junctions_of(positions: [Position]) -> Set<JunctionId> {
  Set.of(positions.map(position => position.junction))
}
