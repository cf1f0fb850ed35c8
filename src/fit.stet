// Finds where a string of numbers fits the network with the fewest repairs.
//
// Closed paths count here as open ones do. Otherwise roadworks would make a commuter's own route
// lose to some place that they've never been.
import ./network { Junction, JunctionId, Network, Number }
import ./spelling { AreaName }

pub const max_numbers = 200

pub type Numbers = List<Number> where 2 <= it.size <= max_numbers

// What a rider typed, with the area that the route starts in if they gave one.
pub data Scribble { numbers: Numbers, area: AreaName? = none }

pub fn Scribble.may_start_at(self, junction: Junction) -> Bool {
  area = @area else return true
  AreaName(junction.area) == area
}

// Whether the number at this index is a copy of the one before it.
fn Scribble.is_copy(self, index: Int) -> Bool {
  0 < index < @numbers.size and @numbers[index] == @numbers[index - 1]
}

fn Scribble.copies_after(self, index: Size) -> Size {
  claim every later in index + 1..=index + result { @numbers.get(later) == @numbers.get(index) }

  var count: Size = 0
  while @is_copy(index + count + 1) { count += 1 }

  count
}

// Whether it's all copies of one number, which no neighbors share. That's too little for a route.
pub fn Scribble.is_one_junction(self, network: Network) -> Bool {
  @numbers.all(number => number == @numbers[0]) and not network.numbered(@numbers[0]).any(id => {
    not network.twins(id).is_empty() and @may_start_at(network.junctions[id])
  })
}

// How a junction relates to the typed numbers.
pub type Origin = typed | skipped | mistyped_as(Number)

// How many extra copies of a typed number were dropped.
pub type Repeats = Int where 0 <= it < max_numbers

pub data Visit { junction: JunctionId, origin: Origin, repeats: Repeats = 0 }

// A walk that fits the numbers. If it isn't whole, it stops where equally good walks part.
pub data Fit { visits: List<Visit>, is_whole: Bool }

pub fn Fit.junctions(self) -> List<JunctionId> { @visits.map(visit => visit.junction) }

// What the rider must have typed, going by the repairs that these visits own up to.
pub spec fn typed_for(network: Network, visits: [Visit]) -> [Number] {
  last = visits.last() else return []
  earlier = typed_for(network, visits[..visits.size - 1])
  match last.origin {
    :typed if network.junctions.get(Int(last.junction)) is some(junction) =>
      earlier + List.filled(1 + last.repeats, junction.number)
    :mistyped_as(typed) => earlier + List.filled(1 + last.repeats, typed)
    :typed | :skipped => earlier
  }
}

// Whether the walk never moves on between two copies of a number, except from one junction that
// shows it straight to another.
spec fn fills_in_no_repeat(network: Network, numbers: [Number], visits: [Visit]) -> Bool {
  if visits.size < 2 { return true }
  earlier = visits[..visits.size - 1]
  used = typed_for(network, earlier).size
  fills_in_no_repeat(network, numbers, earlier)
    and if 0 < used < numbers.size and numbers[used - 1] == numbers[used] {
      visits[visits.size - 2].origin is :typed and visits[visits.size - 1].origin is :typed
    }
}

// Returns the best fits that begin with `begun`, which is empty or comes from an earlier call.
// That's nothing, one whole fit, or a fit for each branch at the first point where they differ.
// There can be exponentially many best fits, and this way each can be reached without listing all.
pub fn find(network: Network, scribble: Scribble, begun: [JunctionId]) -> List<Fit> {
  // A whole fit owns up to every change.
  claim every fit in result {
    if fit.is_whole { typed_for(network, fit.visits) == scribble.numbers }
  }

  // A repeat is never filled in, with a ride out and back or with anything else.
  claim every fit in result { fills_in_no_repeat(network, scribble.numbers, fit.visits) }

  search = Search(network, scribble)
  var walk = Walk {}
  for junction in begun {
    walk = search.extend(walk, junction) else panic("`begun` comes from an earlier call")
  }

  walk = search.follow_until_fork(walk)
  if search.is_whole(walk) { return [search.fit_of(walk)] }
  search.branches(walk).map(branch => search.fit_of(search.follow_until_fork(branch)))
}

// ## Costs

// The fewest repairs win, and among those the fewest mistyped numbers, since a skipped junction
// leaves all that the rider typed standing. Repeats only break a tie, so that neighbors that share
// a number aren't taken for one junction. Neither tiebreak ever adds up to the one above it.
const repeat_cost = 1
const skip_cost = max_numbers * max_numbers
const mistype_cost = skip_cost + max_numbers
const over_budget = u32.max_value()

// One repair for every three numbers, or one more than that if they're all skips. Given more,
// almost any string would fit somewhere. A copy neither earns a repair nor uses one up.
fn budget_for(scribble: Scribble) -> Int {
  count = scribble.numbers.chunks_by(number => number).size
  (count / 3 + 1) * skip_cost + (scribble.numbers.size - count) * repeat_cost
}

fn origin_of(junction: Junction, typed: Number) -> Origin {
  if junction.number == typed { :typed } else { :mistyped_as(typed) }
}

fn Origin.cost(self) -> Int {
  match self {
    :typed => 0
    :skipped => skip_cost
    :mistyped_as(_) => mistype_cost
  }
}

// Row i gives, for each junction, the least cost of finishing from there once the numbers up to and
// including number i are accounted for. It's filled from the last row back.
fn costs_to_finish(network: Network, scribble: Scribble) -> List<List<u32>> {
  budget = budget_for(scribble)
  var rows: List<List<u32>> = [List.filled(network.junctions.size, u32(0))]
  for index in reverse 1..scribble.numbers.size {
    later = rows[rows.size - 1]
    row = if scribble.is_copy(index) {
      row_before_copy(network, later, scribble.numbers[index], budget)
    } else {
      row_before_new_number(network, later, scribble.numbers[index], budget)
    }

    rows.push(row)
  }

  rows.reverse()
  rows
}

// A number that isn't a copy is a step to any neighbor, perhaps after some skipped junctions.
fn row_before_new_number(network: Network, later: [u32], number: Number, budget: Int) -> List<u32> {
  // Each of these is a junction, and the cost of stepping onto it and finishing from there.
  var arrivals = Deque<(JunctionId, Int)>()
  for id: JunctionId, junction in network.junctions {
    cost = origin_of(junction, number).cost() + later[Int(id)]
    if cost <= budget { arrivals.push_back((id, cost)) }
  }

  var row = List.filled(later.size, over_budget)
  while arrivals.pop_front() is some((id, cost)) {
    for path in network.paths_at(id) {
      from = path.other_end(id)
      if cost >= row[Int(from)] { continue }
      row[Int(from)] = u32(cost)
      if cost + skip_cost <= budget { arrivals.push_back((from, cost + skip_cost)) }
    }
  }

  row
}

// A copy is either dropped, or is a step between neighbors that both show its number.
fn row_before_copy(network: Network, later: [u32], number: Number, budget: Int) -> List<u32> {
  var row = later.map(cost => if cost < budget { cost + repeat_cost } else { over_budget })
  for id in network.numbered(number) {
    for twin in network.twins(id) { row[Int(id)] = min(row[Int(id)], later[Int(twin)]) }
  }

  row
}

// ## Following the best fits

// One way to line a walk up with the first `used` numbers.
data Reading { visits: List<Visit> = [], used: Size = 0, cost: Int = 0 }

// The beginning of a best fit. It can have several readings, as when a skip beside a mistyped
// number could be on either side of it. Those are one route, so the rider isn't asked about them.
data Walk { end: JunctionId? = none, readings: List<Reading> = [Reading {}] }

type Search {
  network: read Network,
  scribble: read Scribble,
  to_finish: List<List<u32>>,
  best_cost: Int,
}

fn Search.new(network: Network, scribble: Scribble) -> Search {
  to_finish = costs_to_finish(network, scribble)

  // If nothing fits, this stays at the budget, and no walk can begin.
  var best_cost = budget_for(scribble)
  for index, junction in network.junctions {
    cost = origin_of(junction, scribble.numbers[0]).cost() + to_finish[0][index]
    if cost < best_cost and scribble.may_start_at(junction) { best_cost = cost }
  }

  Search { network, scribble, to_finish, best_cost }
}

spec fn Search.accounts_for(self, walk: Walk) -> Bool {
  every reading in walk.readings {
    reading.used <= @scribble.numbers.size
      and typed_for(@network, reading.visits) == @scribble.numbers[..reading.used]
      and fills_in_no_repeat(@network, @scribble.numbers, reading.visits)
      and if @scribble.is_copy(reading.used) { reading.visits.last()?.origin == :typed }
  }
}

// Returns none unless a best fit goes on to `id`, which has to be a neighbor of the walk's end.
fn Search.extend(self, walk: Walk, id: JunctionId) -> Walk? {
  proved require @accounts_for(walk)
  claim if result is some(longer) { @accounts_for(longer) }

  var readings = List<Reading>()
  for reading in walk.readings {
    as_next_number = origin_of(@network.junctions[id], @scribble.numbers[reading.used])
    copies = @scribble.copies_after(reading.used)

    // The number's copies are either all dropped here, or left for a twin. Dropping them has to
    // come first, since a walk is judged by its first reading, and there may be no twin to go to.
    for (origin, repeats) in [(as_next_number, copies), (as_next_number, 0), (Origin.skipped, 0)] {
      used = if origin is :skipped { reading.used } else { reading.used + 1 + repeats }
      splits_copies = @scribble.is_copy(reading.used) or @scribble.is_copy(used)
      if splits_copies and origin is not :typed { continue }

      cost = reading.cost + origin.cost() + repeats * repeat_cost
      is_best = used > 0 and cost + @to_finish[used - 1][Int(id)] == @best_cost
      if is_best and readings.all(other => other.used != used) {
        visits = reading.visits + [Visit { junction: id, origin, repeats }]
        readings.push(Reading { visits, used, cost })
      }
    }
  }

  if readings.is_empty() { none } else { Walk { end: id, readings } }
}

fn Search.branches(self, walk: Walk) -> List<Walk> {
  proved require @accounts_for(walk)
  claim every branch in result { @accounts_for(branch) }

  if walk.end is some(end) {
    return @network.neighbors(end).filter_map(id => @extend(walk, id))
  }

  var starts = List<Walk>()
  for id: JunctionId, junction in @network.junctions {
    if @extend(walk, id) is some(start) and @scribble.may_start_at(junction) { starts.push(start) }
  }

  starts
}

fn Search.follow_until_fork(self, take walk: Walk) -> Walk {
  proved require @accounts_for(walk)
  claim @accounts_for(result)

  while not @is_whole(walk) {
    [only] = @branches(walk) else break
    walk = only
  }

  walk
}

// Fits that cost the same have as many skips and repeats, so all of a walk's readings end together.
fn Search.is_whole(self, walk: Walk) -> Bool { walk.readings[0].used == @scribble.numbers.size }

fn Search.fit_of(self, walk: Walk) -> Fit {
  Fit { visits: walk.readings[0].visits, is_whole: @is_whole(walk) }
}
