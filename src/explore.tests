import random
import ./small_world

// Each reachable junction's distance, found by trying every open path again and again.
fn distances_by_model(network: Network, from: JunctionId) -> Map<JunctionId, Int> {
  var known = Map.of_pairs([(from, 0)])
  for _ in network.junctions {
    for path in network.paths.filter(path => path.is_open) {
      for (near, far) in [(path.a, path.b), (path.b, path.a)] {
        total = (known.get(near) else continue) + path.metres
        known[far] = min(total, known.get(far) else total)
      }
    }
  }

  known
}

test "a route is found whenever there is one, and none is shorter" {
  var rng = random.new(2)
  for _ in 0..2000 {
    world = small_world.draw(edit rng)
    ids = List.filled_by(3, _ => JunctionId(rng.below(small_world.size)))
    (from, goals) = (ids[0], ids[1..])
    distances = distances_by_model(world, from)

    found = shortest_route(world, from, goals)
    expect found?.metres() == goals.filter_map(goal => distances.get(goal)).min()
    if found is some(route) { expect route.start() == from and goals.has(route.finish()) }
  }
}
