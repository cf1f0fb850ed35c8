// A slow model of the rules on signs and ways back in README.md and NOTES.md. It tries every walk,
// and reads nothing of a network but its lists. It expects no two ways to be equally long.
import ./network { JunctionId, Network, Number }
import ./ride { Position }

pub data Way { walk: List<JunctionId>, metres: Int }

fn Way.end(self) -> JunctionId { @walk[@walk.size - 1] }

// This way, and every longer one that doesn't come back to a junction.
fn ways_on(world: Network, way: Way, is_open_only: Bool) -> List<Way> {
  var found: List<Way> = [way]
  for path in world.paths.filter(path => path.is_open or not is_open_only) {
    for (near, far) in [(path.a, path.b), (path.b, path.a)] {
      if near != way.end() or way.walk.has(far) { continue }
      longer = Way { walk: way.walk + [far], metres: way.metres + path.metres }
      found.append(ways_on(world, longer, is_open_only))
    }
  }

  found
}

// The shortest way to each goal that's at most twice as far as the nearest, nearest first.
pub fn near_ways(
  world: Network,
  starts: [JunctionId],
  is_open_only: Bool,
  is_goal: fn(JunctionId) -> Bool,
) -> List<Way> {
  all = Set.of(starts)
    .keys()
    .flat_map(start => ways_on(world, Way { walk: [start], metres: 0 }, is_open_only))
  to_goals = all.filter(way => is_goal(way.end())).sorted_by(way => way.metres)
  var near = List<Way>()
  for way in to_goals {
    if way.metres <= 2 * to_goals[0].metres and near.all(other => other.end() != way.end()) {
      near.push(way)
    }
  }

  near
}

// The length of each link of a walk.
pub fn links_of(world: Network, walk: [JunctionId]) -> List<Int> {
  List.filled_by(walk.size - 1, i => {
    ends = (walk[i], walk[i + 1])
    joining = world.paths.filter(p => p.is_open and ((p.a, p.b) == ends or (p.b, p.a) == ends))
    joining.map(path => Int(path.metres)).min() else panic("no open path joins them")
  })
}

pub data Trip {
  confirmed: List<JunctionId>,
  confirmed_metres: Int,
  ahead: List<JunctionId>,
  links_back: Int,
  metres_left_out: Int = 0,
}

pub fn Trip.new(world: Network, walk: [JunctionId]) -> Trip {
  Trip {
    confirmed: walk,
    confirmed_metres: links_of(world, walk).sum(),
    ahead: walk,
    links_back: 0,
  }
}

// What the ways back leave out in all, if the one from this position ends at a place in `ahead`.
fn Trip.total_to(self, world: Network, position: Position, at: Int) -> Int {
  earlier = if position.links_followed >= @links_back { 0 } else { @metres_left_out }
  earlier + links_of(world, @ahead[max(position.links_followed, @links_back)..=at]).sum()
}

// The places in `ahead` where a way back from this position may end.
fn Trip.rejoining_points(self, world: Network, position: Position) -> List<Int> {
  left_at = max(position.links_followed, @links_back)
  is_round_trip = @confirmed.first() == @confirmed.last()
  half = @confirmed_metres / 2
  List.filled_by(@ahead.size - left_at, i => left_at + i).filter(at => {
    cut = @ahead[left_at..=at]
    at <= left_at + position.links_strayed + 3
      and Set.of(cut).size == cut.size
      and (not is_round_trip or @total_to(world, position, at) <= half)
  })
}

pub fn Trip.moved_to(self, world: Network, position: Position) -> Trip? {
  followed = position.links_followed
  if position.links_strayed == 0 {
    ahead = @ahead[followed..]
    if followed >= @links_back {
      return Trip { ..self, ahead, links_back: 0, metres_left_out: 0 }
    }

    return Trip { ..self, ahead, links_back: @links_back - followed }
  }

  points = @rejoining_points(world, position)
  var trips = List<Trip>()
  for way in near_ways(world, [position.junction], true, id => points.any(at => @ahead[at] == id)) {
    off_route = way.walk[..way.walk.size - 1]
    if trips.is_empty() or off_route.all(id => not @ahead[points[0]..].has(id)) {
      meeting = points.filter(at => @ahead[at] == way.end())[0]
      trips.push(Trip {
        ..self,
        ahead: off_route + @ahead[meeting..],
        links_back: off_route.size,
        metres_left_out: @total_to(world, position, meeting),
      })
    }
  }

  trips.min_by(trip => links_of(world, trip.ahead).sum())
}

pub fn Trip.positions(self, world: Network, sign: Number) -> List<Position> {
  for links_followed in [1, 0, 2, 3] {
    if @ahead.get(links_followed) is some(junction) and world.junctions[junction].number == sign {
      return [Position { junction, links_followed, links_strayed: 0 }]
    }
  }

  near = positions_from(world, @ahead[..1], sign)
  far = positions_from(world, @ahead, sign)
  Set.of(near + far).keys().filter(position => {
    first = near.first_where(other => other.junction == position.junction) else return true
    second = far.filter(other => other.junction == position.junction)
    points = @rejoining_points(world, first)
    in_reach = second.count(other => points.any(at => at >= other.links_followed))
    if @ahead.has(position.junction) {
      position != first or in_reach == 0
    } else {
      position == first or in_reach < second.size
    }
  })
}

fn positions_from(world: Network, starts: [JunctionId], sign: Number) -> List<Position> {
  var found = List<Position>()
  for way in near_ways(world, starts, false, id => world.junctions[id].number == sign) {
    for links_followed, start in starts {
      if start == way.walk[0] {
        found.push(Position {
          junction: way.end(),
          links_followed,
          links_strayed: way.walk.size - 1,
        })
      }
    }
  }

  found
}
