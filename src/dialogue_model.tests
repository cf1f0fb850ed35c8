// A model of the conversation and of its exact words, from README.md and NOTES.md. It takes the
// fits from the real search, which has a model of its own in fit.tests.
import ./detour_model { Leg, divert, walk_of }
import ./fit { Fit, Scribble }
import ./network { JunctionId, Network }
import ./refusal { Refusal }
import ./request { Request }
import ./ride { PathName, Position }
import ./riding_model { Trip, links_of }
import ./small_world

type Asked =
  | nothing
  | fits(Scribble, List<Fit>)
  | offer(List<JunctionId>)
  | positions(List<Position>)
  | paths(List<(JunctionId, JunctionId)>)

type Earlier { world: Frozen<Network>, report_count: Int, trip: Trip }

// A report changes the model's own world, as if its file had closed the path.
pub type Model {
  world: Frozen<Network>,
  report_count: Int = 0,
  asked: Asked = :nothing,
  trip: Trip? = none,
  history: List<Earlier> = [],  // latest first
}

pub fn Model.new(world: Frozen<Network>) -> Model { Model { world } }

// No rule says in what order positions are listed, so they're put in the order of `listed`.
pub fn Model.respond(edit self, request: Request, listed: [Position]) -> Text {
  match (request, copy @asked) {
    (:plan(scribble), _) if @has_one_left(scribble) => fail Refusal.bad_count
    (:plan(scribble), _) => @search(scribble, [])
    (:pick(n), :fits(scribble, options)) => {
      picked = options.get(n - 1) else fail Refusal.no_such_option
      if picked.is_whole { @offer(picked) } else { @search(scribble, picked.junctions()) }
    }
    (:pick(n), :paths(options)) => @close(options.get(n - 1) else fail Refusal.no_such_option)
    (:pick(n), :positions(options)) => @move_to(options.get(n - 1) else fail Refusal.no_such_option)
    (:yes, :offer(walk)) => @ride(Trip(@world, walk), [])
    (:pick(_) | :yes, _) | (:no, :nothing) => fail Refusal.not_asked
    (:no, _) => {
      @asked = :nothing
      "OK\n"
    }
    (:sign(number), :nothing) => {
      options = @current().positions(@world, number)
      @ask_where(options.sorted_by(option => listed.find(option) else listed.size))
    }
    (:undo, :nothing) => {
      before = @history.first() else fail Refusal.nothing_to_undo
      @world = before.world
      @report_count = before.report_count
      @ride(before.trip, copy @history[1..])
    }
    (:closed(name), :nothing) => @ask_which(name)
    (:sign(_) | :closed(_) | :undo, _) => fail Refusal.answer_first
    (:next, _) => @progress(@current())
    (:places(_) | :help | :quit, _) => panic("these have no state to model")
  }
}

// ## Planning

fn Model.has_one_left(self, scribble: Scribble) -> Bool {
  [only] = Set.of(scribble.numbers).keys() else return false
  not @world.paths.any(path => @signs([path.a, path.b]) == "{only} {only}")
}

fn Model.search(edit self, scribble: Scribble, begun: [JunctionId]) -> Text {
  options = fit.find(@world, scribble, begun)
  if options.size < 2 { return @offer(options.first() else fail Refusal.no_fit) }
  @asked = :fits(scribble, options)

  var fork = 0, text = ""
  while options.all(option => option.junctions()[fork] == options[0].junctions()[fork]) {
    fork += 1
  }

  for i, option in options {
    text.add("pick {i + 1}:")
    for visit in option.visits {
      sign = @signs([visit.junction])
      text.add(if visit.origin is :typed { " {sign}" } else { " [{sign}]" })
    }

    if not option.is_whole { text.add(" ...") }
    text.add(", {if fork == 0 { "from" } else { "via" }} {@name(option.junctions()[fork])}\n")
  }

  text + "CHOOSE These fit equally well. Which do you mean?\n"
}

fn Model.offer(edit self, whole: Fit) -> Text {
  var repairs = ""
  for visit in whole.visits {
    to = visit.junction
    var number = @world.junctions[to].number
    if visit.origin is :skipped { repairs.add("repair you skipped {@name(to)}\n") }
    if visit.origin is :mistyped_as(typed) {
      repairs.add("repair you typed {typed} for {@name(to)}\n")
      number = typed
    }

    for _ in 0..visit.repeats { repairs.add("repair you repeated {number}\n") }
  }

  fitted = whole.junctions()
  legs = divert(@world, fitted, fitted.first() == fitted.last()) catch stuck {
    return @blocked(stuck.from, stuck.to)
  }

  (walk, detours) = (walk_of(legs), @detours(legs))
  @asked = :offer(walk)
  links = links_of(@world, walk)
  "route {@signs(walk)}\nfrom {@name(walk[0])}\nto {@name(walk[walk.size - 1])}\n{repairs}{detours}"
    + "distance {links.sum()} m = {links.map(link => "{link}").join(" + ")}\n"
    + "CONFIRM Ride this route? Type yes or no.\n"
}

fn Model.detours(self, legs: [Leg]) -> Text {
  var text = ""
  for leg in legs {
    (from, to) = leg.closed else continue
    text.add("closed {@name(from)} to {@name(to)}\ndetour {@signs(leg.now)}\n")
    for id in leg.was[1..leg.was.size - 1] { text.add("bypass {@name(id)}\n") }
  }

  text
}

fn Model.blocked(self, from: JunctionId, to: JunctionId) -> Text {
  "closed {@name(from)} to {@name(to)}\nERR blocked {Refusal.blocked.message}\n"
}

// ## Riding

fn Model.current(self) -> Trip { @trip else fail Refusal.not_riding }

fn Model.ask_where(edit self, options: [Position]) -> Text {
  if options.size < 2 {
    return @move_to(options.first() else fail Refusal.no_such_sign)
  }

  @asked = :positions(options)

  ahead = @current().ahead
  var text = ""
  for i, option in options {
    rest = ahead[option.links_followed..]
    how: Text = if option.links_strayed == 0 {
      "on your route"
    } else {
      "having left your route at {@signs(rest[..1])}"
    }

    text.add("pick {i + 1}: {@name(option.junction)}, {how} with {@metres(rest)} m to go\n")
  }

  text + "CHOOSE Where are you?\n"
}

fn Model.move_to(edit self, position: Position) -> Text {
  trip = @current()
  moved = trip.moved_to(@world, position) else fail Refusal.no_way_back
  @ride(moved, if moved == trip { @history } else { @longer_history() })
}

fn Model.longer_history(self) -> List<Earlier> {
  now = Earlier { world: @world, report_count: @report_count, trip: @current() }
  [now] + @history.first_items(9)
}

fn Model.ride(edit self, trip: Trip, history: [Earlier]) -> Text {
  self = Model { world: @world, report_count: @report_count, trip, history }
  @progress(trip)
}

fn Model.progress(self, trip: Trip) -> Text {
  Trip { ahead, links_back, .. } = trip
  var text = "at {@name(ahead[0])}\n"
  if links_back > 0 {
    text.add("back {@signs(ahead[..=links_back])}, ")
    text.add("to rejoin your route at {@name(ahead[links_back])}\n")
  }

  if ahead.size == 1 { return text + "ARRIVED\n" }
  text + "NEXT {@signs(ahead[1..min(4, ahead.size)])} ({@metres(ahead)} m to the finish)\n"
}

// ## Reports

fn Model.ask_which(edit self, name: PathName) -> Text {
  ahead = @current().ahead
  steps = List.filled_by(ahead.size - 1, i => (ahead[i], ahead[i + 1]))
  named: List<(JunctionId, JunctionId)> = match name {
    :in_front => steps.first_items(1)
    :between(a, b) => steps.filter(((from, to)) => {
      @signs([from, to]) == "{a} {b}" or @signs([to, from]) == "{a} {b}"
    })
  }

  var options = List<(JunctionId, JunctionId)>()
  for (from, to) in named {
    if not options.has((to, from)) { options.push_unique((from, to)) }
  }

  if options.is_empty() { fail Refusal.not_ahead }
  if @report_count == 10 { fail Refusal.too_many_closures }
  if options.size == 1 { return @close(options[0]) }
  @asked = :paths(options)

  var text = ""
  for i, (from, to) in options { text.add("pick {i + 1}: {@name(from)} to {@name(to)}\n") }

  text + "CHOOSE Which path is closed?\n"
}

fn Model.close(edit self, ends: (JunctionId, JunctionId)) -> Text {
  trip = @current()
  world = small_world.closing(@world, ends.0, ends.1)
  legs = divert(world, trip.ahead, trip.confirmed.first() == trip.confirmed.last()) catch stuck {
    return @blocked(stuck.from, stuck.to)
  }

  // The way back is as many whole legs as it takes to cover the old one.
  var covered = 0, links_back = 0
  for leg in legs {
    if covered < trip.links_back { links_back += leg.now.size - 1 }
    covered += leg.was.size - 1
  }

  history = @longer_history()
  @world = world
  @report_count += 1
  @detours(legs) + @ride(Trip { ..trip, ahead: walk_of(legs), links_back }, history)
}

// ## Words and numbers

fn Model.metres(self, walk: [JunctionId]) -> Int { links_of(@world, walk).sum() }

fn Model.signs(self, walk: [JunctionId]) -> Text {
  walk.map(id => "{@world.junctions[id].number}").join(" ")
}

fn Model.name(self, id: JunctionId) -> Text {
  "{@signs([id])} {@world.junctions[id].name} ({@world.junctions[id].area})"
}
