import random
import ./network { Network, Reports }
import ./riding_model { Trip, near_ways }
import ./route { Route }
import ./small_world

// A ride of up to 12 links, which mostly heads for somewhere new.
fn draw_ride(edit rng: random.Rng, world: Frozen<Network>) -> Ride {
  var walk: List<JunctionId> = [JunctionId(rng.below(world.junctions.size))]
  for _ in 0..rng.below(13) {
    here = walk[walk.size - 1]
    open = world.paths_at(here).filter(path => path.is_open).map(path => path.other_end(here))
    unseen = open.filter(id => not walk.has(id) or rng.below(6) == 0)
    walk.push(rng.choice(if unseen.is_empty() { open } else { unseen }) else break)
  }

  Ride(Route.along(world, walk) else panic("it follows open paths"), Reports {})
}

// Such a ride, and then the shortest way home.
fn draw_round_trip(edit rng: random.Rng, world: Frozen<Network>) -> Ride {
  out = draw_ride(edit rng, world).ahead
  home = explore.shortest_route(world, Reports {}, out.finish(), out.start())
    else panic("they came that way")
  Ride(out.followed_by(home), Reports {})
}

fn Ride.trip(self, confirmed: [JunctionId]) -> Trip {
  Trip {
    ..Trip(@ahead.network, confirmed),
    ahead: @ahead.junctions,
    links_back: @links_back,
    metres_left_out: @metres_left_out,
  }
}

test "signs place a rider, and ways lead back, just as in the model" {
  is_round_trip = each(false, true)
  var rng = random.new(5), option_counts = Set<Int>(), way_back_sizes = Set<Int?>()
  for _ in 0..600 {
    world = small_world.draw_untied(edit rng)
    var rider = if is_round_trip {
      draw_round_trip(edit rng, world)
    } else {
      draw_ride(edit rng, world)
    }

    confirmed = copy rider.ahead.junctions
    for _ in 0..4 {
      sign = world.junctions[rng.below(world.junctions.size)].number
      (found, expected) = (locate(rider, sign), rider.trip(confirmed).positions(world, sign))
      expect Set.of(found) == Set.of(expected) and found.size == expected.size
      option_counts.add(found.size)

      moves = found.map(position => rider.moved_to(position))
      for i, moved in moves {
        expect moved?.trip(confirmed) == rider.trip(confirmed).moved_to(world, found[i])
        way_back_sizes.add(moved?.links_back)
      }

      if rng.choice(moves) is some(some(moved)) { rider = moved }
    }
  }

  expect option_counts.has_all(Set.of([0, 1, 2, 3, 4, 5]))
  expect way_back_sizes.has(none) and [0, 1, 2, 3, 4, 5].all(size => way_back_sizes.has(size))
}

test "a rider who is asked where they left the route can give the true answer" {
  var rng = random.new(7), questions = 0
  for _ in 0..300 {
    world = small_world.draw_untied(edit rng)
    rider = draw_ride(edit rng, world)
    for lost_at: JunctionId, junction in world.junctions {
      options = locate(rider, junction.number).filter(option => option.junction == lost_at)
      if options.size < 2 { continue }
      questions += 1

      // They left the route where it's nearest, on any of the times that it passes there.
      way = near_ways(world, rider.ahead.junctions, false, id => id == lost_at)[0]
      for links, id in rider.ahead.junctions {
        if id == way.walk[0] { expect options.any(option => option.links_followed == links) }
      }
    }
  }

  expect questions > 100
}

// What's left of the confirmed route, for a rider who has followed the ride for some links.
fn Ride.metres_on_route(self, links_followed: Size = 0) -> Int {
  @ahead.after(max(links_followed, @links_back)).metres()
}

test "no unexpected sign costs over half of a round trip, unless the rider says they rode it" {
  var rng = random.new(8), shortcuts = 0
  for _ in 0..1000 {
    world = small_world.draw_untied(edit rng)
    var rider = draw_round_trip(edit rng, world)
    whole = rider.ahead.metres()
    for _ in 0..4 {
      sign = world.junctions[rng.below(world.junctions.size)].number
      options = locate(rider, sign)
      position = rng.choice(options) else continue
      moved = rider.moved_to(position) else continue
      if rider.links_to_expected(sign) is none {
        said_to_be_ridden = if options.size > 1 { position.links_followed } else { 0 }
        left_out = rider.metres_on_route(said_to_be_ridden) - moved.metres_on_route()
        expect 2 * left_out <= whole
        if 3 * left_out > whole { shortcuts += 1 }
      }

      rider = moved
    }
  }

  expect shortcuts > 100
}

test "wrong turns never together cost over half of a round trip, before the rider rejoins it" {
  var rng = random.new(14), added_up = 0
  for _ in 0..1000 {
    world = small_world.draw_untied(edit rng)
    var rider = draw_round_trip(edit rng, world)
    whole = rider.ahead.metres()

    // How much of the trip there was to go when they were last on it.
    var to_go = whole
    for _ in 0..12 {
      options = locate(rider, world.junctions[rng.below(world.junctions.size)].number)
      position = rng.choice(options.filter(option => option.links_strayed > 0)) else continue
      moved = rider.moved_to(position) else continue
      if position.links_followed >= rider.links_back {
        to_go = rider.metres_on_route(position.links_followed)
      } else if to_go > rider.metres_on_route() > moved.metres_on_route() {
        added_up += 1
      }

      expect 2 * (to_go - moved.metres_on_route()) <= whole
      rider = moved
    }
  }

  expect added_up > 100
}
