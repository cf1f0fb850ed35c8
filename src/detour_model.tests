// A slow model of the rules on detours in README.md and NOTES.md. It puts every detour in whole,
// and then trims them.
import ./network { JunctionId, Network }
import ./riding_model { near_ways }

// One link of a walk, or the detour round a `closed` path, with the junctions that it `was` before.
pub data Leg { was: List<JunctionId>, now: List<JunctionId>, closed: (JunctionId, JunctionId)? }

pub data Stuck { from: JunctionId, to: JunctionId }

pub fn divert(world: Network, walk: [JunctionId], is_round_trip: Bool) -> List<Leg> {
  var legs = List<Leg>()
  for i in 1..walk.size { legs.push(leg_for(world, walk[i - 1], walk[i])) }
  if is_round_trip { return legs }

  var done = List<Leg>()
  while not legs.is_empty() {
    var leg = legs.remove(0)
    while leg.may_shrink() and retraces(done.last(), leg.now.first_items(2)) {
      leg.was.insert(0, done.remove(done.size - 1).was[0])
      _ = leg.now.remove(0)
    }

    while leg.may_shrink() and retraces(legs.first(), leg.now.last_items(2)) {
      leg.was.push(legs.remove(0).was[1])
      _ = leg.now.pop()
    }

    done.push(leg)
  }

  done
}

fn leg_for(world: Network, from: JunctionId, to: JunctionId) -> Leg {
  if world.paths.any(path => path.is_open and Set.of([path.a, path.b]) == Set.of([from, to])) {
    return Leg { was: [from, to], now: [from, to], closed: none }
  }

  [way] = near_ways(world, [from], true, id => id == to) else fail Stuck { from, to }
  Leg { was: [from, to], now: way.walk, closed: (from, to) }
}

fn Leg.may_shrink(self) -> Bool { @closed is not none and @now.size > 2 }

fn retraces(neighbor: Leg?, link: [JunctionId]) -> Bool {
  neighbor is some(leg) and leg.closed is none and leg.now == link.reversed()
}

pub fn walk_of(legs: [Leg]) -> List<JunctionId> {
  legs[0].now[..1] + legs.flat_map(leg => copy leg.now[1..])
}
