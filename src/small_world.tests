// Small generated networks, for other modules' tests. With few junctions and fewer numbers, they're
// full of ties, parallel paths, closures and neighbors that share a number.
import random
import ./network { CyclePath, Junction, JunctionId, Metres, Network }

pub const size = 6

pub fn draw(edit rng: random.Rng) -> Frozen<Network> {
  junctions = List.filled_by(size, i => {
    Junction {
      number: draw_number(edit rng),
      name: "J{i}",
      area: if i < 3 { "west" } else { "east" },
    }
  })

  var paths = List<CyclePath>()
  for _ in 0..rng.below(11) {
    (a, b) = (JunctionId(rng.below(size)), JunctionId(rng.below(size)))
    metres: Metres = 1 + rng.below(9)
    if a != b {
      paths.push(CyclePath { a, b, metres, is_open: rng.below(4) > 0 })
    }
  }

  Frozen.of(Network(junctions, paths))
}

pub fn draw_number(edit rng: random.Rng) -> network.Number { rng.below(5) }
