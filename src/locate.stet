// Works out where a rider is from the number on a sign.
import ./explore
import ./network { JunctionId, Number }
import ./ride { Position, Ride }

// Returns each position that the rider could well be in, which is none if no path leads to such a
// sign. They may have gone wrong where they were last seen, or ridden on without reporting first.
pub fn locate(ride: Ride, sign: Number) -> List<Position> {
  claim every position in result { explains(ride, sign, position) }
  claim every links, junction in ride.ahead.junctions {
    if is_shown_further_on(ride, sign, links) {
      result.has(Position { junction, links_followed: links, links_strayed: 0 })
    }
  }

  if ride.links_to_expected(sign) is some(links_followed) {
    return [
      Position { junction: ride.ahead.junctions[links_followed], links_followed, links_strayed: 0 },
    ]
  }

  near_last_seen = positions_near(ride, ride.ahead.junctions[..1], sign)
  on_route = positions_on_route(ride, sign)
  if not on_route.is_empty() {
    return near_last_seen.filter(near => { not on_route.any(on => covers(ride, near, on)) })
      + on_route
  }

  further_on =
    positions_near(ride, ride.ahead.junctions, sign).filter(position => position.links_followed > 0)

  // If the rider has to say how they got to a junction, every answer has to be there to pick.
  in_doubt = further_on
    .filter(position => { not near_last_seen.any(near => covers(ride, near, position)) })
    .map(position => position.junction)

  near_last_seen + further_on.filter(position => in_doubt.has(position.junction))
}

pub spec fn explains(ride: Ride, sign: Number, position: Position) -> Bool {
  position.belongs_to(ride) and ride.ahead.network.shows(position.junction, sign)
}

// The sign is this many links ahead, and is neither the last one reported nor among the next three.
pub spec fn is_shown_further_on(ride: Ride, sign: Number, links: Int) -> Bool {
  ahead = ride.ahead
  ahead.junctions.get(links) is some(junction)
    and ahead.network.shows(junction, sign)
    and every i in 0..min(4, ahead.junctions.size) {
      not ahead.network.shows(ahead.junctions[i], sign)
    }
}

fn positions_on_route(ride: Ride, sign: Number) -> List<Position> {
  var positions = List<Position>()
  for links_followed, junction in ride.ahead.junctions {
    if ride.ahead.network.number_of(junction) == sign {
      positions.push(Position { junction, links_followed, links_strayed: 0 })
    }
  }

  positions
}

// `stretch` is the first part of the route ahead.
fn positions_near(ride: Ride, stretch: [JunctionId], sign: Number) -> List<Position> {
  proved require stretch.is_prefix_of(ride.ahead.junctions)
  claim every position in result { explains(ride, sign, position) }

  network = ride.ahead.network
  var positions = List<Position>()

  // Closed paths count, since a lost rider may have got past the barrier.
  for way in explore.ways_to_near_goals(network, stretch, :all_paths, network.numbered(sign)) {
    links_strayed = way.size - 1
    for links_followed, id in stretch {
      if id == way[0] {
        positions.push(Position { junction: way[links_strayed], links_followed, links_strayed })
      }
    }
  }

  positions
}

// Whether the way back from `near` can rejoin where `other` left, so that there's no need to ask.
fn covers(ride: Ride, near: Position, other: Position) -> Bool {
  near.junction == other.junction and other.links_followed <= ride.rejoin_limit(near.links_strayed)
}
