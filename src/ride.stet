// A rider's progress along a confirmed route.
import ./detour { Detour }
import ./explore
import ./network { Crossing, JunctionId, Number, Reports }
import ./route { Route }

// How many junctions a rider is told about at a time. It's also how far on a lost rider may rejoin,
// past where they'd have been by now. The claims say 3, so that they catch a change to it.
const lookahead = 3

// `ahead` starts where the rider was last seen. If that's off the confirmed route, its first
// `links_back` links are the way back. Detours can make it millions of links long, so nothing
// should go through all of it once for each option or way.
pub type Ride {
  pub readonly ahead: Route,
  pub readonly links_back: Size = 0,
  pub readonly metres_left_out: Size = 0,  // by ways back, since the rider was last on the route
  pub readonly reports: Reports,           // from this ride and the connection's earlier ones
  pub readonly confirmed: ProofOnly<Route>,

  // The length of `confirmed`, if it's a round trip. Only proofs can read `confirmed`, which saves
  // copying a second route at every sign, and this is all that the running code needs of it.
  round_trip_metres: Int?,
}
  claim @links_back <= @ahead.links.size
  claim @round_trip_metres == if @is_round_trip() { @confirmed.links.sum() } else { none }

  // However many wrong turns a rider takes before they rejoin, they keep half of a round trip.
  claim if @is_round_trip() { 2 * @metres_left_out <= @confirmed.links.sum() }

  // Whatever its ways back and detours, it ends where the confirmed route does.
  claim @ahead.finish() == @confirmed.finish()

  // The rider is never sent along a path that they've reported.
  claim @reports.allow(@ahead.junctions)

// What's left to ride of the confirmed route, with the detours that reports have put in it.
pub spec fn Ride.on_route(self) -> [JunctionId] { @ahead.junctions[@links_back..] }

pub spec fn Ride.is_round_trip(self) -> Bool { @confirmed.start() == @confirmed.finish() }

// Whether this is still the trip that `earlier` was, on the same network and with the same reports.
pub spec fn Ride.carries_on(self, earlier: Ride) -> Bool {
  @ahead.finish() == earlier.ahead.finish()
    and @ahead.is_on(earlier.ahead.network)
    and identical(@confirmed, earlier.confirmed)
    and @reports == earlier.reports
}

pub spec fn is_tail(tail: [JunctionId], whole: [JunctionId]) -> Bool {
  tail.size <= whole.size and tail == whole[whole.size - tail.size..]
}

// A rider got to `junction` by following `ahead` for some links, and then straying for some more.
pub data Position { junction: JunctionId, links_followed: Size, links_strayed: Size }

// A rider who hasn't strayed is at the junction that they've followed the ride to.
pub spec fn Position.belongs_to(self, ride: Ride) -> Bool {
  @links_followed <= ride.ahead.links.size
    and (@links_strayed > 0 or @junction == ride.ahead.junctions[@links_followed])
}

pub fn Ride.new(take route: Route, take reports: Reports) -> Ride {
  proved require reports.allow(route.junctions)

  round_trip_metres = if route.start() == route.finish() { route.metres() } else { none }
  Ride { confirmed: proof_only(route), round_trip_metres, reports, ahead: route }
}

pub fn Ride.has_arrived(self) -> Bool { @ahead.links.is_empty() }

pub fn Ride.upcoming(self) -> [JunctionId] { @ahead.junctions[1..].first_items(lookahead) }

// How many links ahead a sign is, if it's one that the rider has been told about.
pub fn Ride.links_to_expected(self, sign: Number) -> Size? {
  claim if result is some(links) {
    links <= @ahead.links.size and @ahead.network.shows(@ahead.junctions[links], sign)
  }

  index = @upcoming().find_where(id => @ahead.network.number_of(id) == sign)

  // Repeating a report mustn't carry the rider round a short loop.
  if index != 0 and @ahead.network.number_of(@ahead.start()) == sign { return 0 }
  (try index) + 1
}

pub fn Ride.advanced(self, links: Size) -> Ride {
  require links <= @ahead.links.size
  claim result.carries_on(self)

  Ride {
    ..self,
    ahead: @ahead.after(links),
    links_back: max(@links_back - links, 0),
    metres_left_out: if links < @links_back { @metres_left_out } else { 0 },
  }
}

// The ride as it goes on from a position. Returns none if no open path leads back to the route.
pub fn Ride.moved_to(self, position: Position) -> Ride? {
  require position.links_followed <= @ahead.links.size
  proved require position.belongs_to(self)
  claim if result is some(moved) {
    moved.ahead.start() == position.junction and moved.carries_on(self)
  }

  // A rider who hasn't strayed just carries on.
  claim if position.links_strayed == 0 {
    result is some(moved) and moved.ahead.junctions == @ahead.junctions[position.links_followed..]
  }

  claim if result is some(moved) {
    left_at = max(position.links_followed, @links_back)
    may_rejoin(@ahead.junctions[left_at..], position.links_strayed, moved.on_route())
  }

  // The total, which Ride's own claim limits to half of a round trip, misses nothing that a way
  // back leaves out. It starts afresh if the rider got as far as the route.
  claim if result is some(moved) {
    rejoined_at = @ahead.junctions.size - moved.on_route().size
    if position.links_followed < @links_back {
      moved.metres_left_out == @total_left_out(rejoined_at)
    } else {
      moved.metres_left_out == @ahead.links[position.links_followed..rejoined_at].sum()
    }
  }

  left = @advanced(position.links_followed)
  if position.links_strayed == 0 {
    left
  } else {
    left.rejoined(position.junction, position.links_strayed)
  }
}

// Someone who strayed from the start of `route` rejoins it there, or up to three junctions past
// where they'd have been by now, and no loop of it is left out.
pub spec fn may_rejoin(route: [JunctionId], links_strayed: Int, rest: [JunctionId]) -> Bool {
  links_left_out = route.size - rest.size
  rest.size > 0
    and is_tail(rest, route)
    and links_left_out <= links_strayed + 3
    and has_no_loop(route[..=links_left_out])
}

spec fn has_no_loop(walk: [JunctionId]) -> Bool {
  every later in 0..walk.size {
    every earlier in 0..later { walk[earlier] != walk[later] }
  }
}

// What the ways back will have left out in all, if the next ends this many links along `ahead`.
spec fn Ride.total_left_out(self, rejoined_at: Int) -> Int {
  @metres_left_out + @ahead.links[@links_back..rejoined_at].sum()
}

// The rule of half: on a round trip, that total is at most half of the confirmed distance.
spec fn Ride.may_leave_out_to(self, rejoined_at: Int) -> Bool {
  not @is_round_trip() or 2 * @total_left_out(rejoined_at) <= @confirmed.links.sum()
}

// Of the short ways back, takes the one that leaves the least to ride.
fn Ride.rejoined(self, from: JunctionId, links_strayed: Size) -> Ride? {
  claim if result is some(moved) { moved.ahead.start() == from and moved.carries_on(self) }
  claim if result is some(moved) { may_rejoin(@on_route(), links_strayed, moved.on_route()) }
  claim if result is some(moved) {
    rejoined_at = @ahead.junctions.size - moved.on_route().size
    @may_leave_out_to(rejoined_at) and moved.metres_left_out == @total_left_out(rejoined_at)
  }

  goals = @ahead.junctions[@links_back..=@rejoin_limit(links_strayed)]

  // A way that has already met the route would be cutting across it, or riding it backward.
  on_route = Set.of(@ahead.junctions[@links_back..])
  ways = explore.ways_to_near_goals(
    @ahead.network,
    [from],
    :open_paths(@reports),
    goals,
    not_through: on_route,
  )
  @with_way_back(try ways.min_by(way => @metres_added_by(way)))
}

// A way back's own length, less that of the route that it leaves out.
fn Ride.metres_added_by(self, way: [JunctionId]) -> Int {
  way_back = Route.along(@ahead.network, way) else panic("only open paths were explored")
  way_back.metres() - @ahead.links[@links_back..@links_to_meet(way_back)].sum()
}

// How many links along `ahead` a way back ends.
fn Ride.links_to_meet(self, way_back: Route) -> Size {
  @links_back
    + (@ahead.junctions[@links_back..].find(way_back.finish())
      else panic("the way ends on the route"))
}

fn Ride.with_way_back(self, way: [JunctionId]) -> Ride {
  proved require way.size > 0
    and @on_route().find(way[way.size - 1]) is some(at)
    and @may_leave_out_to(@links_back + at)
  claim way.first() == result.ahead.start() and result.carries_on(self)
  claim @on_route().find(way[way.size - 1]) is some(at) and result.on_route() == @on_route()[at..]
  claim result.metres_left_out == @total_left_out(@ahead.junctions.size - result.on_route().size)

  way_back =
    Route.avoiding(@ahead.network, @reports, way) else panic("only open paths were explored")
  meeting = @links_to_meet(way_back)
  Ride {
    ..self,
    ahead: way_back.followed_by(@ahead.after(meeting)),
    links_back: way_back.links.size,
    metres_left_out: @metres_left_out + @ahead.links[@links_back..meeting].sum(),
  }
}

// How many links along `ahead` a rider who strayed from its start may rejoin it. A round trip
// passes near its own finish, so with no limit a way back could leave out the whole trip. Hence
// it's a little past where the rider would have been by now, or before the route revisits a
// junction or more than half of a round trip is left out in all.
pub fn Ride.rejoin_limit(self, links_strayed: Size) -> Size {
  claim @links_back <= result <= min(@links_back + links_strayed + 3, @ahead.links.size)
  claim has_no_loop(@ahead.junctions[@links_back..=result])
  claim every links in @links_back..=result { @may_leave_out_to(links) }

  // Only the finish, a loop or half of a round trip makes it any less.
  claim result == min(@links_back + links_strayed + 3, @ahead.links.size)
    or @ahead.junctions[@links_back..=result].has(@ahead.junctions[result + 1])
    or not @may_leave_out_to(result + 1)

  furthest = min(@links_back + links_strayed + lookahead, @ahead.links.size)
  var limit = @links_back, left_out: Int = @metres_left_out
  var passed = Set.of([@ahead.junctions[@links_back]])
  while limit < furthest and passed.add(@ahead.junctions[limit + 1]) {
    invariant left_out == @total_left_out(limit)
    invariant every id: JunctionId {
      passed.has(id) == @ahead.junctions[@links_back..=limit].has(id)
    }

    left_out += @ahead.links[limit]
    if @round_trip_metres is some(whole) and 2 * left_out > whole { break }
    limit += 1
  }

  limit
}

// ## Reported closures

// How a rider says which path is closed.
pub type PathName = in_front | between(Number, Number)

// Whether a name fits the path that starts this many links ahead.
pub spec fn Ride.is_named(self, name: PathName, links: Int) -> Bool {
  if not 0 <= links < @ahead.links.size { return false }
  (network, from, to) = (@ahead.network, @ahead.junctions[links], @ahead.junctions[links + 1])
  :between(a, b) = name else return links == 0
  (network.shows(from, a) and network.shows(to, b))
    or (network.shows(from, b) and network.shows(to, a))
}

pub spec fn Ride.crosses_at(self, path: Crossing, links: Int) -> Bool {
  0 <= links < @ahead.links.size
    and path.joins(@ahead.junctions[links], @ahead.junctions[links + 1])
}

pub spec fn Ride.crosses(self, path: Crossing) -> Bool {
  any links in 0..@ahead.links.size { @crosses_at(path, links) }
}

// These are all the paths ahead that the name fits, and no others.
pub spec fn Ride.are_named(self, name: PathName, paths: [Crossing]) -> Bool {
  (every path in paths {
    any links in 0..@ahead.links.size { @is_named(name, links) and @crosses_at(path, links) }
  })
    and every links in 0..@ahead.links.size {
      if @is_named(name, links) {
        any path in paths { @crosses_at(path, links) }
      }
    }
}

// The paths ahead that a name may mean, in the order and direction that they'd first be ridden.
pub fn Ride.paths_named(self, name: PathName) -> List<Crossing> {
  claim @are_named(name, result)

  var paths = Set<Crossing>()
  for links in 0..@ahead.links.size {
    invariant every earlier in 0..links {
      if @is_named(name, earlier) {
        any path in paths.keys() { @crosses_at(path, earlier) }
      }
    }

    (from, to) = (@ahead.junctions[links], @ahead.junctions[links + 1])
    signs = (@ahead.network.number_of(from), @ahead.network.number_of(to))
    is_named = match name {
      :in_front => links == 0
      :between(a, b) => signs == (a, b) or signs == (b, a)
    }

    if is_named and not paths.has(Crossing { from: to, to: from }) {
      paths.add(Crossing { from, to })
    }
  }

  paths.keys()
}

// A report closes one more path, moves neither the rider nor their finish, and leaves out only the
// junctions that its detours list, of which a round trip has none.
pub spec fn Ride.is_diverted_to(self, after: Ride, closed: Crossing, detours: [Detour]) -> Bool {
  after.reports.paths == @reports.paths + [closed]
    and after.ahead.start() == @ahead.start()
    and after.ahead.finish() == @ahead.finish()
    and after.metres_left_out == @metres_left_out
    and detour.accounts_for(@ahead.junctions, after.ahead.junctions, detours)
    and if @is_round_trip() {
      every each in detours { each.bypassed.is_empty() }
    }
}

// The ride as it goes on once a path is reported closed, and the detours that it then takes.
pub fn Ride.diverted(self, closed: Crossing) -> (Ride, List<Detour>) {
  claim if succeeds { @is_diverted_to(result.0, closed, result.1) }
  claim if succeeds {
    result.0.ahead.is_on(@ahead.network) and identical(result.0.confirmed, @confirmed)
  }

  // It's the same ride, apart from a detour for each crossing.
  claim if succeeds {
    (after, taken) = result
    detour.are_for(@ahead.network, after.reports, @ahead.junctions, taken)
      and detour.spliced(@ahead.junctions, 0, @ahead.junctions.size, taken) == after.ahead.junctions
  }

  network = @ahead.network
  walk = @ahead.junctions
  reports = Reports { paths: @reports.paths + [closed] }
  detours = detour.find(network, reports, walk, is_round_trip: @round_trip_metres is not none)

  // A detour that leaves the way back is part of it, even if it returns past the way back's end.
  split = detours.find_where(each => each.leaves_at >= @links_back) else detours.size
  meeting = if split == 0 { @links_back } else { max(@links_back, detours[split - 1].returns_at()) }
  way_back = detour.splice(network, reports, walk, 0, meeting, detours[..split])
  rest = detour.splice(network, reports, walk, meeting, walk.size - 1, detours[split..])
  proof detour.parts_join(walk, meeting, walk.size, detours, split)
  ride = Ride {
    ..self,
    ahead: way_back.followed_by(rest),
    links_back: way_back.links.size,
    reports,
  }

  (ride, detours)
}
