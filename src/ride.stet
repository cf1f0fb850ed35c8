// A rider's progress along a confirmed route.
part ride/ways_back, ride/reports

import ./detour { Detour }
import ./explore
import ./network { Crossing, JunctionId, Number, Reports }
import ./route { Route }

// How many junctions a rider is told about at a time. It's also how far on a lost rider may rejoin,
// past where they'd have been by now. The claims say 3, so that they catch a change to it.
const lookahead = 3

// `ahead` starts where the rider was last seen. If that's off the confirmed route, its first
// `links_back` links are the way back. Detours can make it millions of links long, so nothing
// should go through all of it once for each option or way.
pub type Ride {
  pub readonly ahead: Route,
  pub readonly links_back: Size = 0,
  pub readonly metres_left_out: Size = 0,  // by ways back, since the rider was last on the route
  pub readonly reports: Reports,           // from this ride and the connection's earlier ones
  pub readonly confirmed: ProofOnly<Route>,

  // The length of `confirmed`, if it's a round trip. Only proofs can read `confirmed`, which saves
  // copying a second route at every sign, and this is all that the running code needs of it.
  round_trip_metres: Int?,
}
  claim @links_back <= @ahead.links.size
  claim @round_trip_metres == if @is_round_trip() { @confirmed.links.sum() } else { none }

  // However many wrong turns a rider takes before they rejoin, they keep half of a round trip.
  claim if @is_round_trip() { 2 * @metres_left_out <= @confirmed.links.sum() }

  // Whatever its ways back and detours, it ends where the confirmed route does.
  claim @ahead.finish() == @confirmed.finish()

  // The rider is never sent along a path that they've reported.
  claim @reports.allow(@ahead.junctions)

// What's left to ride of the confirmed route, with the detours that reports have put in it.
pub spec fn Ride.on_route(self) -> [JunctionId] { @ahead.junctions[@links_back..] }

pub spec fn Ride.is_round_trip(self) -> Bool { @confirmed.start() == @confirmed.finish() }

// Whether this is still the trip that `earlier` was, on the same network and with the same reports.
pub spec fn Ride.carries_on(self, earlier: Ride) -> Bool {
  @ahead.finish() == earlier.ahead.finish()
    and @ahead.is_on(earlier.ahead.network)
    and identical(@confirmed, earlier.confirmed)
    and @reports == earlier.reports
}

pub spec fn is_tail(tail: [JunctionId], whole: [JunctionId]) -> Bool {
  tail.size <= whole.size and tail == whole[whole.size - tail.size..]
}

// A rider got to `junction` by following `ahead` for some links, and then straying for some more.
pub data Position { junction: JunctionId, links_followed: Size, links_strayed: Size }

// A rider who hasn't strayed is at the junction that they've followed the ride to.
pub spec fn Position.belongs_to(self, ride: Ride) -> Bool {
  @links_followed <= ride.ahead.links.size
    and (@links_strayed > 0 or @junction == ride.ahead.junctions[@links_followed])
}

pub fn Ride.new(take route: Route, take reports: Reports) -> Ride {
  proved require reports.allow(route.junctions)

  round_trip_metres = if route.start() == route.finish() { route.metres() } else { none }
  Ride { confirmed: proof_only(route), round_trip_metres, reports, ahead: route }
}

pub fn Ride.has_arrived(self) -> Bool { @ahead.links.is_empty() }

pub fn Ride.upcoming(self) -> [JunctionId] { @ahead.junctions[1..].first_items(lookahead) }

// How many links ahead a sign is, if it's one that the rider has been told about.
pub fn Ride.links_to_expected(self, sign: Number) -> Size? {
  claim if result is some(links) {
    links <= @ahead.links.size and @ahead.network.shows(@ahead.junctions[links], sign)
  }

  index = @upcoming().find_where(id => @ahead.network.number_of(id) == sign)

  // Repeating a report mustn't carry the rider round a short loop.
  if index != 0 and @ahead.network.number_of(@ahead.start()) == sign { return 0 }
  (try index) + 1
}

pub fn Ride.advanced(self, links: Size) -> Ride {
  require links <= @ahead.links.size
  claim result.carries_on(self)

  Ride {
    ..self,
    ahead: @ahead.after(links),
    links_back: max(@links_back - links, 0),
    metres_left_out: if links < @links_back { @metres_left_out } else { 0 },
  }
}

// The ride as it goes on from a position. Returns none if no open path leads back to the route.
pub fn Ride.moved_to(self, position: Position) -> Ride? {
  require position.links_followed <= @ahead.links.size
  proved require position.belongs_to(self)
  claim if result is some(moved) {
    moved.ahead.start() == position.junction and moved.carries_on(self)
  }

  // A rider who hasn't strayed just carries on.
  claim if position.links_strayed == 0 {
    result is some(moved) and moved.ahead.junctions == @ahead.junctions[position.links_followed..]
  }

  claim if result is some(moved) {
    left_at = max(position.links_followed, @links_back)
    may_rejoin(@ahead.junctions[left_at..], position.links_strayed, moved.on_route())
  }

  // The total, which Ride's own claim limits to half of a round trip, misses nothing that a way
  // back leaves out. It starts afresh if the rider got as far as the route.
  claim if result is some(moved) {
    rejoined_at = @ahead.junctions.size - moved.on_route().size
    if position.links_followed < @links_back {
      moved.metres_left_out == @total_left_out(rejoined_at)
    } else {
      moved.metres_left_out == @ahead.links[position.links_followed..rejoined_at].sum()
    }
  }

  left = @advanced(position.links_followed)
  if position.links_strayed == 0 {
    left
  } else {
    left.rejoined(position.junction, position.links_strayed)
  }
}
