import random
import ./network { Crossing }
import ./small_world

// Each reachable junction's distance, found by trying every open path again and again.
fn distances_by_model(network: Network, from: JunctionId) -> Map<JunctionId, Int> {
  var known = Map.of_pairs([(from, 0)])
  for _ in network.junctions {
    for path in network.paths.filter(path => path.is_open) {
      for (near, far) in [(path.a, path.b), (path.b, path.a)] {
        total = (known.get(near) else continue) + path.metres
        known[far] = min(total, known.get(far) else total)
      }
    }
  }

  known
}

test "a route is found whenever there is one, and none is shorter" {
  var rng = random.new(2)
  for _ in 0..2000 {
    world = small_world.draw(edit rng)
    (from, to) = (JunctionId(0), JunctionId(rng.below(small_world.size)))
    found = shortest_route(world, Reports {}, from, to)
    expect found?.metres() == distances_by_model(world, from).get(to)
    if found is some(route) { expect route.start() == from and route.finish() == to }
  }
}

test "the near goals are those at most twice as far as the nearest, in order" {
  var rng = random.new(3)
  for _ in 0..2000 {
    world = small_world.draw(edit rng)
    (from, goals) = (JunctionId(rng.below(3)), List.filled_by(4, i => JunctionId(2 + i)))
    distances = distances_by_model(world, from)
    to_goals = goals.filter_map(goal => distances.get(goal)).sorted()

    ways = ways_to_near_goals(world, [from], :open_paths(Reports {}), goals)
    expect ways.all(way => way[0] == from and goals.has(way[way.size - 1]))
    expect ways.map(way => (Route.along(world, way) else panic("it isn't open")).metres())
      == to_goals.filter(metres => metres <= 2 * to_goals[0])
  }
}

test "a search treats a report just as it does the file's closures, even among ties" {
  var rng = random.new(10)
  for _ in 0..2000 {
    world = small_world.draw(edit rng)
    path = rng.choice(world.paths) else continue
    reports = Reports { paths: [Crossing { from: path.b, to: path.a }] }
    closed = small_world.closing(world, path.a, path.b)
    (from, to) = (JunctionId(0), JunctionId(rng.below(small_world.size)))
    expect shortest_route(world, reports, from, to)?.junctions
      == shortest_route(closed, Reports {}, from, to)?.junctions
  }
}
