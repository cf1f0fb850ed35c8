// Visits the junctions around a starting point, nearest first.
import graph
import ./network { JunctionId, Network }
import ./route { Route }

pub type Passage = open_paths | all_paths

pub type Explorer { network: read Network, passage: Passage, search: graph.Search }

pub fn Explorer.new(network: Network, from: JunctionId, passage: Passage) -> Explorer {
  var search = graph.Search.new(network.junctions.size)
  search.start([graph.Step { to: Int(from), cost: 0 }])
  Explorer { network, passage, search }
}

// Returns the next junction and how many metres away it is. The first is the starting point.
pub fn Explorer.next(edit self) -> (JunctionId, Int)? {
  (node, metres) = try @search.next()
  id = JunctionId(node)
  for path in @network.paths_at(id) {
    if path.is_open or @passage is :all_paths {
      _ = @search.relax(graph.Step { to: Int(path.other_end(id)), cost: u32(path.metres) })
    }
  }

  (id, metres)
}

// The shortest way to a junction that `next` has returned, including both ends.
pub fn Explorer.way_to(self, id: JunctionId) -> List<JunctionId> {
  way = @search.paths.path(Int(id)) else panic("the junction has been visited")
  way.nodes.map(node => JunctionId(node))
}

// The shortest route to any of the goals.
pub fn shortest_route(network: Frozen<Network>, from: JunctionId, goals: [JunctionId]) -> Route? {
  goal_set = Set.of(goals)
  var explorer = Explorer(network, from, :open_paths)
  while explorer.next() is some((id, _)) {
    if goal_set.has(id) {
      return Route.along(network, explorer.way_to(id)) else panic("only open paths were explored")
    }
  }

  none
}
