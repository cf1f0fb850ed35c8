// Small generated networks, for other modules' tests. With few junctions and fewer numbers, they're
// full of ties, parallel paths, closures and neighbors that share a number.
import random
import ./network { CyclePath, Junction, JunctionId, Metres, Network }

pub const size = 6

pub fn draw(edit rng: random.Rng) -> Frozen<Network> {
  junctions = List.filled_by(size, i => {
    Junction {
      number: draw_number(edit rng),
      name: "J{i}",
      area: if i < 3 { "west" } else { "east" },
    }
  })

  var paths = List<CyclePath>()
  for _ in 0..rng.below(11) {
    (a, b) = (JunctionId(rng.below(size)), JunctionId(rng.below(size)))
    metres: Metres = 1 + rng.below(9)
    if a != b {
      paths.push(CyclePath { a, b, metres, is_open: rng.below(4) > 0 })
    }
  }

  Frozen.of(Network(junctions, paths))
}

// A ring of 12 junctions with a few paths across it, which has room for a long ride. Each path's
// length has a bit of its own, so no two ways are equally long.
pub fn draw_untied(edit rng: random.Rng) -> Frozen<Network> {
  (count, numbers) = (12, 5 + rng.below(15))
  junctions = List.filled_by(count, i => {
    Junction { number: rng.below(numbers), name: "J{i}", area: if i < 6 { "west" } else { "east" } }
  })

  paths = List.filled_by(count + rng.below(6), i => {
    a = if i < count and rng.below(8) > 0 { i } else { rng.below(count) }
    b = (a + (if i < count { 1 } else { 1 + rng.below(count - 1) })) % count
    metres: Metres = ((1 + rng.below(6)) << 17) + (1 << i)
    CyclePath { a: JunctionId(a), b: JunctionId(b), metres, is_open: rng.below(8) > 0 }
  })

  Frozen.of(Network(junctions, paths))
}

// A grid of 4 by 4, where most paths have several equally short ways round.
pub fn draw_grid(edit rng: random.Rng) -> Frozen<Network> {
  junctions =
    List.filled_by(16, i => Junction { number: rng.below(10), name: "J{i}", area: "grid" })
  var paths = List<CyclePath>()
  for i in 0..16 {
    for (other, is_inside) in [(i - 1, i % 4 > 0), (i - 4, i >= 4)] {
      if not is_inside { continue }
      (a, b) = (JunctionId(other), JunctionId(i))
      paths.push(CyclePath { a, b, metres: 100, is_open: rng.below(8) > 0 })
    }
  }

  Frozen.of(Network(junctions, paths))
}

pub fn draw_number(edit rng: random.Rng) -> network.Number { rng.below(5) }

// The network as it would be if its file closed every path that directly joins two junctions.
pub fn closing(world: Network, a: JunctionId, b: JunctionId) -> Frozen<Network> {
  paths = world.paths.map(path => {
    CyclePath { ..path, is_open: path.is_open and Set.of([path.a, path.b]) != Set.of([a, b]) }
  })

  Frozen.of(Network(world.junctions, paths))
}
