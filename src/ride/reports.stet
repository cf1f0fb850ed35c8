// Finds the path that a rider reports closed, and takes their ride round it.
part of ride

// How a rider says which path is closed.
pub type PathName = in_front | between(Number, Number)

// Whether a name fits the path that starts this many links ahead.
pub spec fn Ride.is_named(self, name: PathName, links: Int) -> Bool {
  if not 0 <= links < @ahead.links.size { return false }
  (network, from, to) = (@ahead.network, @ahead.junctions[links], @ahead.junctions[links + 1])
  :between(a, b) = name else return links == 0
  (network.shows(from, a) and network.shows(to, b))
    or (network.shows(from, b) and network.shows(to, a))
}

pub spec fn Ride.crosses_at(self, path: Crossing, links: Int) -> Bool {
  0 <= links < @ahead.links.size
    and path.joins(@ahead.junctions[links], @ahead.junctions[links + 1])
}

pub spec fn Ride.crosses(self, path: Crossing) -> Bool {
  any links in 0..@ahead.links.size { @crosses_at(path, links) }
}

// These are all the paths ahead that the name fits, and no others.
pub spec fn Ride.are_named(self, name: PathName, paths: [Crossing]) -> Bool {
  (every path in paths {
    any links in 0..@ahead.links.size { @is_named(name, links) and @crosses_at(path, links) }
  })
    and every links in 0..@ahead.links.size {
      if @is_named(name, links) {
        any path in paths { @crosses_at(path, links) }
      }
    }
}

// The paths ahead that a name may mean, in the order and direction that they'd first be ridden.
pub fn Ride.paths_named(self, name: PathName) -> List<Crossing> {
  claim @are_named(name, result)

  var paths = Set<Crossing>()
  for links in 0..@ahead.links.size {
    invariant every earlier in 0..links {
      if @is_named(name, earlier) {
        any path in paths.keys() { @crosses_at(path, earlier) }
      }
    }

    (from, to) = (@ahead.junctions[links], @ahead.junctions[links + 1])
    signs = (@ahead.network.number_of(from), @ahead.network.number_of(to))
    is_named = match name {
      :in_front => links == 0
      :between(a, b) => signs == (a, b) or signs == (b, a)
    }

    if is_named and not paths.has(Crossing { from: to, to: from }) {
      paths.add(Crossing { from, to })
    }
  }

  paths.keys()
}

// A report closes one more path, moves neither the rider nor their finish, and leaves out only the
// junctions that its detours list, of which a round trip has none.
pub spec fn Ride.is_diverted_to(self, after: Ride, closed: Crossing, detours: [Detour]) -> Bool {
  after.reports.paths == @reports.paths + [closed]
    and after.ahead.start() == @ahead.start()
    and after.ahead.finish() == @ahead.finish()
    and after.metres_left_out == @metres_left_out
    and detour.accounts_for(@ahead.junctions, after.ahead.junctions, detours)
    and if @is_round_trip() {
      every each in detours { each.bypassed.is_empty() }
    }
}

// The ride as it goes on once a path is reported closed, and the detours that it then takes.
pub fn Ride.diverted(self, closed: Crossing) -> (Ride, List<Detour>) {
  claim if succeeds { @is_diverted_to(result.0, closed, result.1) }
  claim if succeeds {
    result.0.ahead.is_on(@ahead.network) and identical(result.0.confirmed, @confirmed)
  }

  // It's the same ride, apart from a detour for each crossing.
  claim if succeeds {
    (after, taken) = result
    detour.are_for(@ahead.network, after.reports, @ahead.junctions, taken)
      and detour.spliced(@ahead.junctions, 0, @ahead.junctions.size, taken) == after.ahead.junctions
  }

  network = @ahead.network
  walk = @ahead.junctions
  reports = Reports { paths: @reports.paths + [closed] }
  detours = detour.find(network, reports, walk, is_round_trip: @round_trip_metres is not none)

  // A detour that leaves the way back is part of it, even if it returns past the way back's end.
  split = detours.find_where(each => each.leaves_at >= @links_back) else detours.size
  meeting = if split == 0 { @links_back } else { max(@links_back, detours[split - 1].returns_at()) }
  way_back = detour.splice(network, reports, walk, 0, meeting, detours[..split])
  rest = detour.splice(network, reports, walk, meeting, walk.size - 1, detours[split..])
  proof detour.parts_join(walk, meeting, walk.size, detours, split)
  ride = Ride {
    ..self,
    ahead: way_back.followed_by(rest),
    links_back: way_back.links.size,
    reports,
  }

  (ride, detours)
}
