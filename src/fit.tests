import random
import ./sample
import ./sketch { Area }
import ./small_world

// Each fit's first junction and its numbers. +34 was skipped, and 78/87 was mistyped as 87.
fn shown(network: Network, fits: [Fit]) -> List<Text> {
  fits.map(fit => {
    words = fit.visits.map(visit => {
      number = network.junctions[visit.junction].number
      match visit.origin {
        :typed => "{number}"
        :skipped => "+{number}"
        :mistyped_as(typed) => "{number}/{typed}"
      }
    })

    start = network.junctions[fit.visits[0].junction].name
    "{start}: {words.join(" ")}{if fit.is_whole { "" } else { " ..." }}"
  })
}

fn fits(numbers: Numbers, area: Text? = none, begun: [Str] = []) -> List<Text> {
  loaded = sample.load()
  shown(
    loaded,
    find(loaded, Scribble { numbers, area: area.map(name => AreaName(name)) }, sample.ids(begun)),
  )
}

test "later numbers settle which of two junctions was meant" {
  expect fits([12, 34, 56, 78]) == ["Utrecht: 12 34 56 78"]
  expect fits([12, 34, 56, 45]) == ["Doorn: 12 34 56 45"]
}

test "a string that fits two places gives both, unless an area is named" {
  expect fits([12, 34, 56]) == ["Utrecht: 12 34 56", "Doorn: 12 34 56"]
  expect fits([12, 34, 56], area: "HEUVELRUG") == ["Doorn: 12 34 56"]
}

test "a named area wins over a better fit somewhere else" {
  expect fits([12, 34, 56, 78], area: "Heuvelrug")
    == ["Doorn: 12 34 56 45/78", "Doorn: 12 34 56 34/78"]
}

test "skipped and mistyped numbers are repaired" {
  expect fits([12, 34, 78, 90]) == ["Utrecht: 12 34 +56 78 90"]
  expect fits([12, 34, 65, 78]) == ["Utrecht: 12 34 56/65 78"]
  expect fits([99, 46, 45]) == ["Wijk bij Duurstede: 45/99 46 45"]
  expect fits([79, 12, 45, 21]) == ["Driebergen: 79 12 +34 +56 45 21"]
  expect fits([12, 55, 77, 87, 79, 57])
    == ["Utrecht: 12 +34 55 77 78/87 79 57", "Utrecht: 12 +33 55 77 78/87 79 57"]
}

test "a skip is preferred to a mistyped number" {
  expect fits([12, 34, 78]) == ["Utrecht: 12 34 +56 78"]
}

test "a string that needs too many repairs doesn't fit" {
  expect fits([12, 99]) == []
  expect fits([12, 98, 99, 78]) == []
}

test "a closed path doesn't spoil a fit" { expect fits([78, 90, 21, 45]) == ["Odijk: 78 90 21 45"] }

test "ties are given one fork at a time" {
  numbers: Numbers = [33, 12, 56, 78, 56, 12]
  expect fits(numbers) == ["Lunetten: 33 12 +34 56 78 56 ...", "Lunetten: 33 12 +35 56 78 56 ..."]
  expect fits(numbers, begun: ["Lunetten", "Utrecht", "De Uithof"])
    == ["Lunetten: 33 12 +35 56 78 56 +34 12", "Lunetten: 33 12 +35 56 78 56 +35 12"]
}

// ## The longest strings, which are beyond the model

fn area_of(name: Str, numbers: [Int]) -> Area {
  Area { name, junctions: List.filled_by(numbers.size, i => "{numbers[i]}J{i}#{name}").join(" ") }
}

// A network where each area's junctions are a row of their own.
fn in_rows(areas: [Area]) -> Frozen<Network> {
  sketch.of_areas(areas, areas.flat_map(area => sketch.row(area.junctions, 100)))
}

// The real signs, for a rider who typed 0, 1, 2 and so on, and made these slips.
fn signs_for(size: Size, skips: Size, mistypes: Size) -> List<Int> {
  typed = List.filled_by(size, i => if i % 2 == 1 and i / 2 < mistypes { 900 } else { i })
  typed[..100] + List.filled(skips, 901) + typed[100..]
}

fn areas_that_fit(size: Size, areas: [Area]) -> List<Text> {
  world = in_rows(areas)
  found = find(world, Scribble { numbers: List.filled_by(size, i => Number(i)) }, [])
  found.map(fit => copy world.junctions[fit.visits[0].junction].area)
}

test "a long string gets all of its repairs, and no more" {
  (size, allowed) = each((197, 65), (198, 66), (200, 66))
  (skips, mistypes, count) = each(
    (0, allowed, 1),
    (0, allowed + 1, 0),
    (allowed + 1, 0, 1),
    (allowed + 2, 0, 0),
    (allowed - 1, 1, 1),
    (allowed, 1, 0),
  )
  expect areas_that_fit(size, [area_of("A", signs_for(size, skips, mistypes))]).size == count
}

test "in the longest strings too, fewer repairs win, and then fewer mistyped numbers" {
  mistyped = area_of("Mistyped", signs_for(200, skips: 0, mistypes: 66))
  (skips, mistypes, winner) = each((67, 0, "Mistyped"), (66, 0, "Other"), (1, 65, "Other"))
  other = area_of("Other", signs_for(200, skips, mistypes))
  expect areas_that_fit(200, [mistyped, other]) == [winner]
}

test "however many repeats there are, they never outweigh a mistyped number" {
  twins = List.filled(197, 5)
  world = in_rows([area_of("Twins", twins + [1, 2, 9]), area_of("Plain", [5, 1, 2, 9, 3])])
  scribble = Scribble { numbers: (twins + [1, 2, 3]).map(number => Number(number)) }
  expect shown(world, find(world, scribble, [])) == ["J0: 5 1 2 +9 3"]
}

// ## A slow model, which tries every walk and every way to read it

data Candidate { walk: List<JunctionId>, skips: Int, mistypes: Int, repeats: Int }

// `previous` is the number that was typed just before `rest`.
fn list_candidates(
  network: Network,
  previous: Number?,
  rest: [Number],
  allowance: Int,
  so_far: Candidate,
  edit found: List<Candidate>,
) {
  if so_far.skips + so_far.mistypes > allowance + (if so_far.mistypes == 0 { 1 } else { 0 }) {
    return
  }

  if rest.is_empty() { return found.push(so_far) }
  is_copy = previous == rest[0]
  if is_copy {
    dropping = Candidate { ..so_far, repeats: so_far.repeats + 1 }
    list_candidates(network, previous, rest[1..], allowance, dropping, edit found)
  }

  for id: JunctionId, junction in network.junctions {
    walk = so_far.walk + [id]
    if so_far.walk.last() is some(end) {
      if not network.paths.any(p => (p.a, p.b) == (end, id) or (p.b, p.a) == (end, id)) { continue }
      if is_copy {
        if network.junctions[end].number != rest[0] or junction.number != rest[0] { continue }
      } else {
        skipping = Candidate { ..so_far, walk, skips: so_far.skips + 1 }
        list_candidates(network, previous, rest, allowance, skipping, edit found)
      }
    }

    mistypes = so_far.mistypes + (if junction.number == rest[0] { 0 } else { 1 })
    list_candidates(
      network,
      rest[0],
      rest[1..],
      allowance,
      Candidate { ..so_far, walk, mistypes },
      edit found,
    )
  }
}

fn best_by_model(network: Network, scribble: Scribble) -> Set<Candidate> {
  var found = List<Candidate>(), shorter: List<Number> = copy scribble.numbers
  shorter.dedup()
  nothing_yet = Candidate { walk: [], skips: 0, mistypes: 0, repeats: 0 }
  list_candidates(network, none, scribble.numbers, shorter.size / 3, nothing_yet, edit found)
  if scribble.area is some(area) {
    found.retain(c => network.junctions[c.walk[0]].area == area.key)
  }

  least = found.map(c => (c.skips + c.mistypes, c.mistypes, c.repeats)).min()
  Set.of(found.filter(c => (c.skips + c.mistypes, c.mistypes, c.repeats) == least))
}

// Every whole fit that a rider can reach by picking.
fn reachable(network: Network, scribble: Scribble, begun: [JunctionId]) -> List<Fit> {
  options = find(network, scribble, begun)
  if options is [only] { expect only.is_whole }
  options.flat_map(fit => if fit.is_whole {
    List.filled(1, fit)
  } else {
    reachable(network, scribble, fit.junctions())
  })
}

// What the rider must have typed, going by the repairs that a fit owns up to.
fn as_typed(network: Network, fit: Fit) -> List<Number> {
  fit.visits.flat_map(visit => match visit.origin {
    :typed => List.filled(1 + visit.repeats, network.junctions[visit.junction].number)
    :skipped => List<Number>()
    :mistyped_as(typed) => List.filled(1 + visit.repeats, typed)
  })
}

test "the rider can reach exactly the best fits, each once, and every repair is reported" {
  var rng = random.new(1), seen_sizes = Set<Int>()
  for _ in 0..1500 {
    world = small_world.draw(edit rng)
    scribble = Scribble {
      numbers: List.filled_by(2 + rng.below(5), _ => small_world.draw_number(edit rng)),
      area: if rng.below(3) == 0 { AreaName("west") } else { none },
    }

    found = reachable(world, scribble, [])
    for fit in found { expect as_typed(world, fit) == scribble.numbers }

    candidates = found.map(fit => Candidate {
      walk: fit.junctions(),
      skips: fit.visits.count(visit => visit.origin is :skipped),
      mistypes: fit.visits.count(visit => visit.origin is :mistyped_as(_)),
      repeats: fit.visits.sum(visit => visit.repeats),
    })

    expected = best_by_model(world, scribble)
    expect Set.of(candidates) == expected
    expect candidates.size == expected.size
    seen_sizes.add(expected.size)
  }

  expect seen_sizes.has_all(Set.of([0, 1, 2, 3, 8]))
}
