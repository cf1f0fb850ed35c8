// A rider's progress along a confirmed route.
import ./network { JunctionId, Number }
import ./route { Route }

// How many junctions a rider is told about at a time.
const lookahead = 3

// `ahead` starts where the rider was last seen.
pub type Ride { pub readonly ahead: Route }

pub fn Ride.new(take route: Route) -> Ride { Ride { ahead: route } }

pub fn Ride.has_arrived(self) -> Bool { @ahead.links.is_empty() }

pub fn Ride.upcoming(self) -> [JunctionId] { @ahead.junctions[1..].first_items(lookahead) }

// How many links ahead a sign is, if it's one that the rider has been told about.
pub fn Ride.links_to_expected(self, sign: Number) -> Size? {
  index = @upcoming().find_where(id => @ahead.network.number_of(id) == sign)

  // Repeating a report mustn't carry the rider round a short loop.
  if index != 0 and @ahead.network.number_of(@ahead.start()) == sign { return 0 }
  (try index) + 1
}

pub fn Ride.advanced(self, links: Size) -> Ride {
  require links <= @ahead.links.size
  claim result.ahead.finish() == @ahead.finish()

  Ride { ahead: @ahead.after(links) }
}
