// Whole conversations, drawn at random. The examples are in dialogue/, by subject.
import random
import ./dialogue_model { Model }
import ./sample
import ./small_world

// ## Talking, here and in the examples

fn Dialogue.say(edit self, line: Str) -> Text {
  said = @respond(request.parse(line)) catch reason { reply.refused(reason) }

  // A client reads up to the first line that begins in capitals.
  lines = said.lines()
  expect said.ends_with("\n") and lines.find_where(each => each[0] is 'A'..='Z') == lines.size - 1

  // No two options read alike.
  options = lines.filter(each => each.starts_with("pick ")).map(each => each.cut(':').1)
  expect Set.of(options).size == options.size
  said.trim_suffix("\n")
}

// Says lines that only set a test up, none of which may be refused.
fn Dialogue.say_all(edit self, lines: [Str]) {
  for line in lines { expect not @say(line).contains("ERR ") }
}

// A rider who has said these lines, on the sample unless another network is given.
fn after(lines: [Str], on: Frozen<Network>? = none) -> Dialogue {
  var rider = Dialogue(on else sample.load())
  rider.say_all(lines)
  rider
}

fn first_answer(line: Str) -> Text {
  var rider = after([])
  rider.say(line)
}

// ## Drawing lines

// Mostly a line that moves the conversation on, and sometimes any line at all.
fn draw_line(edit rng: random.Rng, last_reply: Str) -> Text {
  numbers = List.filled_by(2 + rng.below(7), _ => "{small_world.draw_number(edit rng)}")
  (string, sign, pick) = (numbers.join(" "), numbers[0], "pick {1 + rng.below(3)}")
  if rng.below(4) == 0 {
    lines: List<Text> = [
      string,
      sign,
      pick,
      "yes",
      "no",
      "next",
      "undo",
      "closed",
      "closed {sign} {numbers[1]}",
    ]
    return lines[rng.below(lines.size)]
  }

  if last_reply.contains("CHOOSE") { return pick }
  if last_reply.contains("CONFIRM") { return "yes" }
  if last_reply.starts_with("at ") { sign } else { string }
}

// Mostly a line that keeps a rider on the move among barriers, and sometimes any line at all.
fn Dialogue.draw_riding_line(self, edit rng: random.Rng, last_reply: Str) -> Text {
  if @question is not none { return draw_line(edit rng, last_reply) }
  ahead = (@ride else return draw_walk(edit rng, @network)).ahead.junctions
  pair = ahead[rng.below(ahead.size)..].first_items(2)
  match rng.below(10) {
    0 => draw_walk(edit rng, @network)
    1 | 2 => "undo"
    3 => "closed"
    4 => "closed {signs_on(@network, [pair[0], pair[pair.size - 1]])}"
    5 => "closed {signs_on(@network, [pair[pair.size - 1], pair[0]])}"
    6 => draw_line(edit rng, last_reply)
    else => "{@network.junctions[rng.below(@network.junctions.size)].number}"
  }
}

// The numbers of a walk over any paths, which is sometimes ridden there and back.
fn draw_walk(edit rng: random.Rng, world: Network) -> Text {
  path = rng.choice(world.paths) else return "1 2"
  var walk: List<JunctionId> = [path.a, path.b]
  for _ in 0..rng.below(9) {
    walk.push(rng.choice(world.neighbors(walk[walk.size - 1])) else panic("a path leads here"))
  }

  signs_on(world, if rng.below(4) == 0 { walk + walk.reversed()[1..] } else { walk })
}

// ## Checking replies

fn Dialogue.say_with(edit self, edit model: Model, line: Str) -> Text {
  said = @say(line)
  listed: [Position] = if @question is some(:which_position(options)) { options } else { [] }
  expected = model.respond(request.parse(line), listed) catch reason {
    "ERR {reason.name} {reason.message}\n"
  }

  expect "{said}\n" == expected
  said
}

// The length of a walk, taken from the supplied paths alone.
fn measure(world: Network, walk: [JunctionId]) -> Int {
  var total = 0
  for i in 1..walk.size {
    ends = (walk[i - 1], walk[i])
    joining = world.paths.filter(p => p.is_open and ((p.a, p.b) == ends or (p.b, p.a) == ends))
    total += joining.map(path => Int(path.metres)).min() else panic("no open path joins them")
  }

  total
}

fn signs_on(world: Network, walk: [JunctionId]) -> Text {
  walk.map(id => "{world.junctions[id].number}").join(" ")
}

// The junctions that a line names. In a generated network, a name is J and the id.
fn named_in(line: Str) -> Set<JunctionId> {
  Set.of(line.words().filter_map(word => JunctionId(try (try word.strip_prefix("J")).to_int())))
}

// ## Whole conversations in generated networks

test "whatever a rider types, they're told open routes and exact distances" {
  var rng = random.new(4), heard = Set<Text>()
  for _ in 0..1000 {
    world = small_world.draw(edit rng)
    var rider = Dialogue(world), said = ""
    for _ in 0..50 {
      line = draw_line(edit rng, said)
      said = rider.say(line)
      heard.extend(said.words().map(word => "{word}"))

      if said.contains("CONFIRM") {
        some(:confirm(offered)) = rider.question else panic("nothing is on offer")
        walk = offered.route.junctions
        expect said.starts_with("route {signs_on(world, walk)}\n")
        expect said.contains("\ndistance {measure(world, walk)} m = ")
      }

      if said.starts_with("at ") {
        walk = (rider.ride else panic("there's no ride")).ahead.junctions
        next = "NEXT {signs_on(world, walk[1..].first_items(3))} ({measure(world, walk)} m "
        expect said.contains(if walk.size == 1 { "ARRIVED" } else { next })
        if line.to_int() is some(sign) { expect said.starts_with("at {sign} J{Int(walk[0])} ") }
      }
    }
  }

  for word in ["detour", "blocked", "rejoin", "Where", "no_way_back", "ARRIVED"] {
    expect heard.has(word)
  }
}

test "whatever a rider types, the reply is the model's, word for word" {
  var rng = random.new(6), heard = Set<Text>()
  for _ in 0..400 {
    world = small_world.draw_untied(edit rng)
    var rider = Dialogue(world), model = Model(world), said = ""
    for _ in 0..50 {
      said = rider.say_with(edit model, draw_line(edit rng, said))
      heard.extend(said.words().map(word => "{word}"))
    }
  }

  for word in [
    "5:", "...,", "skipped", "typed", "detour", "blocked", "rejoin", "Where", "no_way_back",
    "answer_first", "nothing_to_undo", "ARRIVED", "bypass",
  ] {
    expect heard.has(word)
  }
}

test "however long a ride has been, undo goes back through it as the model does" {
  var rng = random.new(9), depths = Set<Int>()
  for _ in 0..200 {
    world = small_world.draw_untied(edit rng)
    var rider = Dialogue(world), model = Model(world), said = ""
    for _ in 0..50 {
      if rider.ride is none { said = rider.say_with(edit model, draw_line(edit rng, said)) }
    }

    for _ in 0..rng.below(30) {
      sign = world.junctions[rng.below(world.junctions.size)].number
      said = rider.say_with(edit model, if rng.below(8) == 0 { "undo" } else { "{sign}" })
      if said.contains("CHOOSE") {
        _ = rider.say_with(edit model, ["pick 1", "pick 2", "no"][rng.below(3)])
      }
    }

    _ = rider.say_with(edit model, "no")
    var depth = 0
    while rider.say_with(edit model, "undo").starts_with("at ") { depth += 1 }
    depths.add(depth)
  }

  expect depths == Set.of(List.filled_by(11, depth => depth))
}

test "a string with repeats is answered as the shorter one is, but for their lines" {
  var rng = random.new(13), heard = Set<Text>()
  for _ in 0..3000 {
    world = if rng.below(2) == 0 {
      small_world.draw(edit rng)
    } else {
      small_world.draw_grid(edit rng)
    }

    var shorter = List.filled_by(2 + rng.below(7), _ => small_world.draw_number(edit rng))
    shorter.dedup()
    if shorter.size == 1 { continue }

    // A number that neighbors share may be meant twice. The model in fit.tests covers those.
    var line = "", shorter_line = "", repeats = List<Text>()
    for number in shorter {
      is_shared = world.paths.any(path => signs_on(world, [path.a, path.b]) == "{number} {number}")
      copies = if is_shared { 0 } else { rng.below(3) }
      line.add("{number} ".repeat(1 + copies))
      shorter_line.add("{number} ")
      repeats.grow_by(copies, "repair you repeated {number}")
    }

    var rider = Dialogue(world), careful = Dialogue(world)
    loop {
      said = rider.say(line)
      heard.extend(said.words().map(word => "{word}"))
      told = said.lines().filter(each => each.contains(" repeated ")).join("\n")
      rest = said.lines().filter(each => not each.contains(" repeated ")).join("\n")
      expect rest == careful.say(shorter_line)
      expect if said.contains("CONFIRM") { told == repeats.join("\n") } else { told.is_empty() }

      if not said.contains("CHOOSE") { break }
      line = "pick {1 + rng.below(said.count("pick "))}"
      shorter_line = copy line
    }
  }

  for word in ["repeated", "skipped", "typed", "...,", "bypass", "blocked", "no_fit"] {
    expect heard.has(word)
  }
}

test "whatever a rider reports, the reply is the model's, word for word" {
  var rng = random.new(11), heard = Set<Text>(), trimmed_while_lost = 0
  for _ in 0..1000 {
    world = small_world.draw_untied(edit rng)
    var rider = Dialogue(world), model = Model(world), said = ""
    for _ in 0..50 {
      line = rider.draw_riding_line(edit rng, said)
      said = rider.say_with(edit model, line)
      if said.contains("bypass") and said.contains("rejoin") { trimmed_while_lost += 1 }
      if line.starts_with("closed") { heard.extend(said.words().map(word => "{word}")) }
    }
  }

  expect trimmed_while_lost > 100
  for word in ["detour", "bypass", "rejoin", "Which", "blocked", "not_ahead", "answer_first"] {
    expect heard.has(word)
  }
}

test "even among ties, no rider is sent along what they reported, or loses a junction untold" {
  var rng = random.new(12), reports = 0
  for _ in 0..1000 {
    world = small_world.draw_grid(edit rng)
    var rider = Dialogue(world), said = ""

    // What each sign or report closed, going by the replies.
    var closures = List<Set<JunctionId>>()
    for _ in 0..40 {
      line = rider.draw_riding_line(edit rng, said)
      before: List<JunctionId> = rider.ride?.ahead.junctions else []
      said = rider.say(line)
      now = rider.ride?.ahead.junctions else continue
      if said.starts_with("closed ") and not said.contains("ERR blocked") {
        reports += 1
        closures.push(named_in(said.lines()[0]))
        told = named_in(said.lines().filter(each => each.starts_with("bypass ")).join(" "))
        expect before.all(id => now.has(id) or told.has(id))
        expect now.first() == before.first() and now.last() == before.last()
      } else if now != before {
        if line == "undo" { _ = closures.pop() } else { closures.push(Set()) }
      }

      sent = if rider.question is some(:confirm(offered)) { offered.route.junctions } else { now }
      for i in 1..sent.size { expect not closures.has(Set.of(sent[i - 1..=i])) }
    }
  }

  expect reports > 1000
}
