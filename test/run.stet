// Runs the built server on a grid the size of the Dutch network, with the longest strings that it
// allows and many riders at once.
import net
import random
import ./client { expect_reply, send }

const side = 100
const link_metres = 1500

fn grid_text(numbers: [Int]) -> Text {
  var text = "area Grid\n"
  for i, number in numbers {
    text.add("junction {i} {number} J{i}\n")
    if i % side > 0 { text.add("path {i - 1} {i} {link_metres}\n") }
    if i >= side { text.add("path {i - side} {i} {link_metres}\n") }
  }

  text
}

fn spaced(numbers: [Int]) -> Text { numbers.map(number => "{number}").join(" ") }

// The quickest of three tries, since the machine may be busy.
fn time_to_answer(rider: net.Conn, line: Str) -> Duration {
  var quickest: Duration = forever
  for _ in 0..3 {
    start = Clock.monotonic()
    send(rider, line)
    expect_reply(rider, "")
    quickest = min(quickest, Clock.monotonic() - start)
  }

  quickest
}

// Whatever fills a line, it can't cost much more than the longest string does.
fn check_costly_lines(rider: net.Conn, longest: Str) {
  allowed = time_to_answer(rider, longest) * 2
  for start in [
    "1 2 ", "1 2 in ", "1 2 in Grid", "pick ", "at ", "where ", "closed ", "closed 1 ",
  ] {
    for filler in ["0", "x", " x", ",", "é", "\u{301}\u{316}", "\u{2003}"] {
      line = start + filler.repeat(2000 / filler.size)
      took = time_to_answer(rider, line)
      if took > allowed {
        Log.line("{line.first_bytes(20)} took {took}, where {allowed} is allowed")
        panic("a line is too costly")
      }
    }
  }
}

// Runs `ride` while the crowd waits for its fits, and panics if it had to wait for them too.
fn expect_no_wait<E>(crowd: [net.Conn], longest: Str, ride: fn() fails E) {
  start = Clock.monotonic()
  for planner in crowd { send(planner, longest) }
  expect_reply(crowd[0], "CONFIRM")

  ride_start = Clock.monotonic()
  ride()
  waited = Clock.monotonic() - ride_start

  for planner in crowd[1..] { expect_reply(planner, "CONFIRM") }
  total = Clock.monotonic() - start
  if waited > total / 2 {
    Log.line("waited {waited} of the {total} that the fits took")
    panic("a rider waited for other people's fits")
  }
}

// Rides the start of a round trip, takes back ten signs, and then sets off the wrong way round.
fn check_round_trip(rider: net.Conn, route: [Int]) {
  links = route.size - 1
  send(rider, spaced(route))
  expect_reply(rider, "CONFIRM")
  for ridden in 0..=10 {
    send(rider, if ridden == 0 { "yes" } else { "{route[ridden]}" })
    expect_reply(rider, "({(links - ridden) * link_metres} m ")
  }

  for ridden in reverse 0..10 {
    send(rider, "undo")
    expect_reply(rider, "({(links - ridden) * link_metres} m ")
  }

  send(rider, "{route[links - 1]}")
  expect_reply(rider, "having left your route at {route[0]} with {links * link_metres} m to go")
}

// Reports as many paths of the first row as may stand, and takes them all back.
fn check_reports(rider: net.Conn, route: [Int]) {
  send(rider, spaced(route))
  expect_reply(rider, "CONFIRM")

  // Each detour is three sides of a square.
  links = route.size - 1
  for count in 0..=10 {
    at = 5 * count
    send(rider, if count == 0 { "yes" } else { "closed {route[at]} {route[at + 1]}" })

    // The next path may happen to have the same two numbers.
    if route[at + 2] == route[at] {
      expect_reply(rider, "CHOOSE Which path is closed?")
      send(rider, "pick 1")
    }

    expect_reply(rider, "({(links + 2 * count) * link_metres} m ")
  }

  send(rider, "closed")
  expect_reply(rider, "ERR too_many_closures")
  for count in reverse 0..10 {
    send(rider, "undo")
    expect_reply(rider, "({(links + 2 * count) * link_metres} m ")
  }
}

// Reports a path that nearly every link of the longest string crosses.
fn check_many_crossings(rider: net.Conn, route: [Int]) {
  to_and_fro = List.filled_by(190, i => route[5 - i % 2])
  send(rider, spaced(route[..5] + to_and_fro + route[..4].reversed()))
  expect_reply(rider, "CONFIRM")
  send(rider, "yes")
  expect_reply(rider, "({198 * link_metres} m ")
  send(rider, "closed {route[4]} {route[5]}")
  expect_reply(rider, "({(198 + 2 * 190) * link_metres} m ")
}

// Fills the longest string with copies: of every number, and then of just one.
fn check_repeats(rider: net.Conn, route: [Int]) {
  send(rider, spaced(List.filled_by(200, i => route[i / 20])))
  expect_reply(rider, "route {spaced(route[..10])}\n")
  send(rider, spaced(route[..4] + List.filled(196, route[3])))
  expect_reply(rider, "(Grid)\n" + "repair you repeated {route[3]}\n".repeat(196) + "distance ")
}

fn main() {
  var rng = random.new(1)
  numbers = List.filled_by(side * side, _ => 1 + rng.below(99))
  server = client.start_server(grid_text(numbers))

  // Out along the first row and back along the second, with every tenth number mistyped.
  route = numbers[..side] + numbers[side..2 * side].reversed()
  scribble = List.filled_by(route.size, i => if i % 10 == 5 { 999 } else { route[i] })
  nonsense = List.filled_by(200, _ => 1 + rng.below(99))

  var riders = List<net.Conn>()
  for _ in 0..100 { riders.push(client.connect()) }
  for rider in riders { expect_reply(rider, "HELLO") }

  exchanges: List<(Text, Text)> = [
    (spaced(nonsense), "ERR no_fit"),
    (spaced(scribble), "route {spaced(route)}\n"),
    ("yes", "NEXT {spaced(route[1..4])} ({199 * link_metres} m "),
    ("{route[3]}", "NEXT {spaced(route[4..7])} ({196 * link_metres} m "),
    ("{numbers[2 * side + 3]}", "pick 1: {numbers[2 * side + 3]} J{2 * side + 3} "),
    ("pick 1", "({198 * link_metres} m "),
  ]

  // This comes before any other pick, since the runtime stops queueing work that has been quick.
  for (line, wanted) in exchanges[1..5] {
    send(riders[0], line)
    expect_reply(riders[0], wanted)
  }

  expect_no_wait(riders[1..], spaced(scribble), () => {
    for line in ["pick 1", "next", "undo", "{route[4]}", "closed", "undo"] {
      send(riders[0], line)
      expect_reply(riders[0], "NEXT")
    }
  })

  for (line, wanted) in exchanges {
    for rider in riders { send(rider, line) }
    for rider in riders { expect_reply(rider, wanted) }
  }

  // Nor is a reply held up by a string that came in the same packet.
  expect_no_wait(riders[1..], spaced(scribble), () => {
    send(riders[0], "next\n{spaced(scribble)}")
    expect_reply(riders[0], "NEXT")
  })

  expect_reply(riders[0], "CONFIRM")

  check_costly_lines(riders[0], spaced(scribble))
  check_round_trip(riders[0], route[..side - 1] + route[side + 1..] + route[..1])
  check_reports(riders[0], route)
  check_many_crossings(riders[0], route)
  check_repeats(riders[1], route)

  client.stop_server(server)
}
