// Finds shortest ways through the network.
import graph
import ./network { CyclePath, JunctionId, Network, Reports }
import ./route { Route }

pub type Passage = open_paths(Reports) | all_paths

fn Passage.includes(self, path: CyclePath) -> Bool {
  match self {
    :open_paths(reports) => path.is_open and not reports.has_closed(path.a, path.b)
    :all_paths => true
  }
}

// Visits the junctions around some starting points, nearest first.
type Explorer {
  network: read Network,
  starts: [JunctionId],
  passage: Passage,
  search: graph.Search,
}

fn Explorer.new(network: Network, starts: [JunctionId], passage: Passage) -> Explorer {
  var search = graph.Search.new(network.junctions.size)

  // allow(slow-guard): it's one more pass over the starts, once for each search.
  search.start(starts.map(id => graph.Step { to: Int(id), cost: 0 }))
  Explorer { network, starts, passage, search }
}

// Returns the next junction and how many metres away it is. The starting points come first.
fn Explorer.next(edit self) -> (JunctionId, Int)? {
  (node, metres) = try @search.next()
  id = JunctionId(node)
  for path in @network.paths_at(id) {
    if @passage.includes(path) {
      _ = @search.relax(graph.Step { to: Int(path.other_end(id)), cost: u32(path.metres) })
    }
  }

  (id, metres)
}

// The shortest way from a start to a junction that `next` has returned, including both ends.
fn Explorer.way_to(self, id: JunctionId) -> List<JunctionId> {
  claim leads(result, @starts, [id])

  found = @search.paths.path(Int(id)) else panic("the junction has been visited")
  way = found.nodes.map(node => JunctionId(node))

  // The library doesn't claim where its paths begin and end.
  if not @starts.has(way[0]) or way.last() != id { panic("a way has the wrong ends") }
  way
}

// The last junction but one on that way, or none for a start.
fn Explorer.previous(self, id: JunctionId) -> JunctionId? {
  (node, _) = try @search.paths.last_step(Int(id))
  JunctionId(node)
}

pub spec fn leads(way: [JunctionId], starts: [JunctionId], goals: [JunctionId]) -> Bool {
  way.size > 0 and starts.has(way[0]) and goals.has(way[way.size - 1])
}

pub fn shortest_route(
  network: Frozen<Network>,
  reports: Reports,
  from: JunctionId,
  to: JunctionId,
) -> Route? {
  claim if result is some(route) {
    route.is_on(network)
      and route.start() == from
      and route.finish() == to
      and reports.allow(route.junctions)
  }

  var explorer = Explorer(network, [from], :open_paths(reports))
  while explorer.next() is some((id, _)) {
    if id == to {
      return Route.avoiding(network, reports, explorer.way_to(id))
        else panic("only open paths were explored")
    }
  }

  none
}

// The shortest way to the nearest goal, and then to each other that's at most twice as far. Of
// those others, it leaves out any that passes through a junction in `not_through` before its end.
pub fn ways_to_near_goals(
  network: Network,
  starts: [JunctionId],
  passage: Passage,
  goals: [JunctionId],
  not_through: Set<JunctionId> = Set(),
) -> List<List<JunctionId>> {
  claim every way in result { leads(way, starts, goals) }

  goal_set = Set.of(goals)
  var explorer = Explorer(network, starts, passage)
  var ways = List<List<JunctionId>>(), radius: Int? = none, goals_left = goal_set.size

  // The junctions whose ways pass through one. There may be thousands of such ways, each long, so
  // they're ruled out without being listed.
  var beyond = Set<JunctionId>()
  while goals_left > 0 and explorer.next() is some((id, metres)) {
    if radius is some(limit) and metres > limit { break }
    if explorer.previous(id) is some(before) and (not_through.has(before) or beyond.has(before)) {
      beyond.add(id)
    }

    if goal_set.has(id) {
      goals_left -= 1
      if radius is none { radius = 2 * metres }
      if ways.is_empty() or not beyond.has(id) { ways.push(explorer.way_to(id)) }
    }
  }

  ways
}
