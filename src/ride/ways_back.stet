// Leads a rider who has strayed back to their route.
part of ride

// Someone who strayed from the start of `route` rejoins it there, or up to three junctions past
// where they'd have been by now, and no loop of it is left out.
pub spec fn may_rejoin(route: [JunctionId], links_strayed: Int, rest: [JunctionId]) -> Bool {
  links_left_out = route.size - rest.size
  rest.size > 0
    and is_tail(rest, route)
    and links_left_out <= links_strayed + 3
    and has_no_loop(route[..=links_left_out])
}

spec fn has_no_loop(walk: [JunctionId]) -> Bool {
  every later in 0..walk.size {
    every earlier in 0..later { walk[earlier] != walk[later] }
  }
}

// What the ways back will have left out in all, if the next ends this many links along `ahead`.
spec fn Ride.total_left_out(self, rejoined_at: Int) -> Int {
  @metres_left_out + @ahead.links[@links_back..rejoined_at].sum()
}

// The rule of half: on a round trip, that total is at most half of the confirmed distance.
spec fn Ride.may_leave_out_to(self, rejoined_at: Int) -> Bool {
  not @is_round_trip() or 2 * @total_left_out(rejoined_at) <= @confirmed.links.sum()
}

// Of the short ways back, takes the one that leaves the least to ride.
fn Ride.rejoined(self, from: JunctionId, links_strayed: Size) -> Ride? {
  claim if result is some(moved) { moved.ahead.start() == from and moved.carries_on(self) }
  claim if result is some(moved) { may_rejoin(@on_route(), links_strayed, moved.on_route()) }
  claim if result is some(moved) {
    rejoined_at = @ahead.junctions.size - moved.on_route().size
    @may_leave_out_to(rejoined_at) and moved.metres_left_out == @total_left_out(rejoined_at)
  }

  goals = @ahead.junctions[@links_back..=@rejoin_limit(links_strayed)]

  // A way that has already met the route would be cutting across it, or riding it backward.
  on_route = Set.of(@ahead.junctions[@links_back..])
  ways = explore.ways_to_near_goals(
    @ahead.network,
    [from],
    :open_paths(@reports),
    goals,
    not_through: on_route,
  )
  @with_way_back(try ways.min_by(way => @metres_added_by(way)))
}

// A way back's own length, less that of the route that it leaves out.
fn Ride.metres_added_by(self, way: [JunctionId]) -> Int {
  way_back = Route.along(@ahead.network, way) else panic("only open paths were explored")
  way_back.metres() - @ahead.links[@links_back..@links_to_meet(way_back)].sum()
}

// How many links along `ahead` a way back ends.
fn Ride.links_to_meet(self, way_back: Route) -> Size {
  @links_back
    + (@ahead.junctions[@links_back..].find(way_back.finish())
      else panic("the way ends on the route"))
}

fn Ride.with_way_back(self, way: [JunctionId]) -> Ride {
  proved require way.size > 0
    and @on_route().find(way[way.size - 1]) is some(at)
    and @may_leave_out_to(@links_back + at)
  claim way.first() == result.ahead.start() and result.carries_on(self)
  claim @on_route().find(way[way.size - 1]) is some(at) and result.on_route() == @on_route()[at..]
  claim result.metres_left_out == @total_left_out(@ahead.junctions.size - result.on_route().size)

  way_back =
    Route.avoiding(@ahead.network, @reports, way) else panic("only open paths were explored")
  meeting = @links_to_meet(way_back)
  Ride {
    ..self,
    ahead: way_back.followed_by(@ahead.after(meeting)),
    links_back: way_back.links.size,
    metres_left_out: @metres_left_out + @ahead.links[@links_back..meeting].sum(),
  }
}

// How many links along `ahead` a rider who strayed from its start may rejoin it. A round trip
// passes near its own finish, so with no limit a way back could leave out the whole trip. Hence
// it's a little past where the rider would have been by now, or before the route revisits a
// junction or more than half of a round trip is left out in all.
pub fn Ride.rejoin_limit(self, links_strayed: Size) -> Size {
  claim @links_back <= result <= min(@links_back + links_strayed + 3, @ahead.links.size)
  claim has_no_loop(@ahead.junctions[@links_back..=result])
  claim every links in @links_back..=result { @may_leave_out_to(links) }

  // Only the finish, a loop or half of a round trip makes it any less.
  claim result == min(@links_back + links_strayed + 3, @ahead.links.size)
    or @ahead.junctions[@links_back..=result].has(@ahead.junctions[result + 1])
    or not @may_leave_out_to(result + 1)

  furthest = min(@links_back + links_strayed + lookahead, @ahead.links.size)
  var limit = @links_back, left_out: Int = @metres_left_out
  var passed = Set.of([@ahead.junctions[@links_back]])
  while limit < furthest and passed.add(@ahead.junctions[limit + 1]) {
    invariant left_out == @total_left_out(limit)
    invariant every id: JunctionId {
      passed.has(id) == @ahead.junctions[@links_back..=limit].has(id)
    }

    left_out += @ahead.links[limit]
    if @round_trip_metres is some(whole) and 2 * left_out > whole { break }
    limit += 1
  }

  limit
}
