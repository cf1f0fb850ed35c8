// Runs the built server on a grid the size of the Dutch network, with the longest strings that it
// allows and many riders at once.
import net
import random
import ./client { answer_to, exchange, expect_reply, send }

const side = 100
const link_metres = 1500

fn grid_text(numbers: [Int]) -> Text {
  var text = "area Grid\n"
  for i, number in numbers {
    text.add("junction {i} {number} J{i}\n")
    if i % side > 0 { text.add("path {i - 1} {i} {link_metres}\n") }
    if i >= side { text.add("path {i - side} {i} {link_metres}\n") }
  }

  text
}

fn spaced(numbers: [Int]) -> Text { numbers.map(number => "{number}").join(" ") }

// The quickest of three tries, since the machine may be busy.
fn quickest_time(rider: net.Conn, line: Str) -> Duration {
  var quickest: Duration = forever
  for _ in 0..3 { quickest = min(quickest, answer_to(rider, line).took) }

  quickest
}

// Whatever fills a line, it can't cost much more than the longest string does.
fn check_costly_lines(rider: net.Conn, longest: Str) {
  allowed = quickest_time(rider, longest) * 2
  for start in [
    "1 2 ", "1 2 in ", "1 2 in Grid", "pick ", "at ", "where ", "closed ", "closed 1 ",
  ] {
    for filler in ["0", "x", " x", ",", "é", "\u{301}\u{316}", "\u{2003}"] {
      line = start + filler.repeat(2000 / filler.size)
      took = quickest_time(rider, line)
      if took > allowed {
        Log.line("{line.first_bytes(20)} took {took}, where {allowed} is allowed")
        panic("a line is too costly")
      }
    }
  }
}

// Runs `ride` while the crowd waits for its fits, and panics if it had to wait for them too.
fn expect_no_wait<E>(crowd: [net.Conn], longest: Str, ride: fn() fails E) {
  start = Clock.monotonic()
  for planner in crowd { send(planner, longest) }
  expect_reply(crowd[0], "CONFIRM")

  ride_start = Clock.monotonic()
  ride()
  waited = Clock.monotonic() - ride_start

  for planner in crowd[1..] { expect_reply(planner, "CONFIRM") }
  total = Clock.monotonic() - start
  if waited > total / 2 {
    Log.line("waited {waited} of the {total} that the fits took")
    panic("a rider waited for other people's fits")
  }
}

// Rides the start of a round trip, takes back ten signs, and then sets off the wrong way round.
fn check_round_trip(rider: net.Conn, route: [Int]) {
  links = route.size - 1
  exchange(rider, spaced(route), "CONFIRM")
  for ridden in 0..=10 {
    exchange(
      rider,
      if ridden == 0 { "yes" } else { "{route[ridden]}" },
      "({(links - ridden) * link_metres} m ",
    )
  }

  for ridden in reverse 0..10 {
    exchange(rider, "undo", "({(links - ridden) * link_metres} m ")
  }

  exchange(
    rider,
    "{route[links - 1]}",
    "having left your route at {route[0]} with {links * link_metres} m to go",
  )
}

// Reports as many paths of the first row as may stand, and takes them all back.
fn check_reports(rider: net.Conn, route: [Int]) {
  exchange(rider, spaced(route), "CONFIRM")

  // Each detour is three sides of a square.
  links = route.size - 1
  for count in 0..=10 {
    at = 5 * count
    send(rider, if count == 0 { "yes" } else { "closed {route[at]} {route[at + 1]}" })

    // The next path may happen to have the same two numbers.
    if route[at + 2] == route[at] {
      expect_reply(rider, "CHOOSE Which path is closed?")
      send(rider, "pick 1")
    }

    expect_reply(rider, "({(links + 2 * count) * link_metres} m ")
  }

  exchange(rider, "closed", "ERR too_many_closures")
  for count in reverse 0..10 {
    exchange(rider, "undo", "({(links + 2 * count) * link_metres} m ")
  }
}

// Reports a path that nearly every link of the longest string crosses.
fn check_many_crossings(rider: net.Conn, route: [Int]) {
  to_and_fro = List.filled_by(190, i => route[5 - i % 2])
  exchange(rider, spaced(route[..5] + to_and_fro + route[..4].reversed()), "CONFIRM")
  exchange(rider, "yes", "({198 * link_metres} m ")
  exchange(rider, "closed {route[4]} {route[5]}", "({(198 + 2 * 190) * link_metres} m ")
}

// Fills the longest string with copies: of every number, and then of just one.
fn check_repeats(rider: net.Conn, route: [Int]) {
  exchange(rider, spaced(List.filled_by(200, i => route[i / 20])), "route {spaced(route[..10])}\n")
  exchange(
    rider,
    spaced(route[..4] + List.filled(196, route[3])),
    "(Grid)\n" + "repair you repeated {route[3]}\n".repeat(196) + "distance ",
  )
}

// A line, and what its reply has to contain.
data Step { line: Text, wanted: Text }

// Confirms the longest string, rides three links, and strays to a sign that gets a question.
fn steps_to_get_lost(numbers: [Int], route: [Int], longest: Str) -> List<Step> {
  lost_at = 2 * side + 3
  [
    Step { line: longest, wanted: "route {spaced(route)}\n" },
    Step { line: "yes", wanted: "NEXT {spaced(route[1..4])} ({199 * link_metres} m " },
    Step { line: "{route[3]}", wanted: "NEXT {spaced(route[4..7])} ({196 * link_metres} m " },
    Step { line: "{numbers[lost_at]}", wanted: "pick 1: {numbers[lost_at]} J{lost_at} " },
  ]
}

fn check_riding_never_waits_for_fits(
  riders: [net.Conn],
  route: [Int],
  longest: Str,
  getting_lost: [Step],
) {
  for step in getting_lost { exchange(riders[0], step.line, step.wanted) }

  expect_no_wait(riders[1..], longest, () => {
    for line in ["pick 1", "next", "undo", "{route[4]}", "closed", "undo"] {
      exchange(riders[0], line, "NEXT")
    }
  })
}

// Every rider sends each line before any of them reads its reply.
fn check_all_ride_at_once(riders: [net.Conn], nonsense: Str, getting_lost: [Step]) {
  refused = Step { line: nonsense, wanted: "ERR no_fit" }
  led_back = Step { line: "pick 1", wanted: "({198 * link_metres} m " }
  for step in [refused] + getting_lost + [led_back] {
    for rider in riders { send(rider, step.line) }
    for rider in riders { expect_reply(rider, step.wanted) }
  }
}

// A reply isn't held up by a string that came after its request in the same packet.
fn check_reply_never_waits_for_next_line(riders: [net.Conn], longest: Str) {
  expect_no_wait(riders[1..], longest, () => exchange(riders[0], "next\n{longest}", "NEXT"))
  expect_reply(riders[0], "CONFIRM")
}

fn main() {
  var rng = random.new(1)
  numbers = List.filled_by(side * side, _ => 1 + rng.below(99))
  server = client.start_server(grid_text(numbers))

  // Out along the first row and back along the second, with every tenth number mistyped.
  route = numbers[..side] + numbers[side..2 * side].reversed()
  longest = spaced(List.filled_by(route.size, i => if i % 10 == 5 { 999 } else { route[i] }))
  nonsense = spaced(List.filled_by(200, _ => 1 + rng.below(99)))
  getting_lost = steps_to_get_lost(numbers, route, longest)

  var riders = List<net.Conn>()
  for _ in 0..100 { riders.push(client.connect()) }
  for rider in riders { expect_reply(rider, "HELLO") }

  // This comes before any other pick, since the runtime stops queueing work that has been quick.
  check_riding_never_waits_for_fits(riders, route, longest, getting_lost)

  check_all_ride_at_once(riders, nonsense, getting_lost)
  check_reply_never_waits_for_next_line(riders, longest)
  check_costly_lines(riders[0], longest)
  check_round_trip(riders[0], route[..side - 1] + route[side + 1..] + route[..1])
  check_reports(riders[0], route)
  check_many_crossings(riders[0], route)
  check_repeats(riders[1], route)

  client.stop_server(server)
}
