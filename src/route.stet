// A route that can really be ridden. Searches only propose junctions, and this module decides
// whether they make a route, and how long it is.
import ./network { JunctionId, Metres, Network, Reports }

// It holds its network so that the claims below cover every route, wherever it's kept.
pub type Route {
  pub readonly network: Frozen<Network>,
  pub readonly junctions: List<JunctionId>,
  pub readonly links: List<Metres>,
}
  claim @junctions.size == @links.size + 1

  // Each junction is joined to the next by an open path, whose length is that link's.
  claim every i in 0..@links.size {
    @network.has_open_path(@junctions[i], @junctions[i + 1], @links[i])
  }

pub spec fn Route.is_on(self, network: Network) -> Bool { identical(@network.value, network) }

// Returns none if there are no junctions, or no open path joins one of them to the next.
pub fn Route.along(network: Frozen<Network>, junctions: [JunctionId]) -> Route? {
  claim if result is some(route) { route.junctions == junctions and route.is_on(network) }

  if junctions.is_empty() { return none }
  var links = List<Metres>()
  for i in 0..junctions.size - 1 {
    links.push(try network.open_link(junctions[i], junctions[i + 1]))
  }

  Route { network, junctions, links }
}

// The same, but it's also none if the rider has reported one of its paths.
pub fn Route.avoiding(
  network: Frozen<Network>,
  reports: Reports,
  junctions: [JunctionId],
) -> Route? {
  claim if result is some(route) {
    route.junctions == junctions and route.is_on(network) and reports.allow(junctions)
  }

  for i in 1..junctions.size {
    if reports.has_closed(junctions[i - 1], junctions[i]) { return none }
  }

  Route.along(network, junctions)
}

pub fn Route.start(self) -> JunctionId { @junctions[0] }

pub fn Route.finish(self) -> JunctionId { @junctions[@links.size] }

pub fn Route.metres(self) -> Int {
  claim result == @links.sum()

  @links.sum(link => Int(link))
}

// How far each of its junctions is from the finish.
pub fn Route.metres_to_go(self) -> List<Int> {
  claim result.size == @junctions.size
  claim every count, metres in result { metres == @links[count..].sum() }

  var to_go = List.filled(@junctions.size, 0)
  for i in reverse 0..@links.size { to_go[i] = @links[i] + to_go[i + 1] }

  to_go
}

// The part that's left once `count` links have been ridden.
pub fn Route.after(self, count: Size) -> Route {
  require count <= @links.size
  claim result.junctions == @junctions[count..] and result.is_on(@network)
  claim result.links == @links[count..]
  claim result.links.sum() == @links.sum() - @links[..count].sum()

  Route { network: @network, junctions: @junctions[count..], links: @links[count..] }
}

// The part from `first` to `last` links along it.
pub fn Route.between(self, first: Size, last: Size) -> Route {
  require first <= last <= @links.size
  claim result.junctions == @junctions[first..=last] and result.is_on(@network)

  Route { network: @network, junctions: @junctions[first..=last], links: @links[first..last] }
}

// This route, and then one that starts where it finishes.
pub fn Route.followed_by(self, rest: Route) -> Route {
  require rest.start() == @finish()
  claim result.start() == @start() and result.finish() == rest.finish()
  claim result.junctions == @junctions + rest.junctions[1..] and result.is_on(@network)

  Route.along(@network, @junctions + rest.junctions[1..]) else panic("both are on one network")
}
