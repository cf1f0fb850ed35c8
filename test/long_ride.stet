// Runs the built server with a ride that detours have made two million links long. Other riders
// wait while a sign or a pick is answered, so none may take much longer than making that ride did.
import net
import random
import ./client { Answer, answer_to, exchange, expect_reply }

const ring_size = 10_000

// J0 shows 998 and J1 shows 999. The others count from 1 to `numbers`, over and over.
fn ring_text(numbers: Int) -> Text {
  var text = "area A\n"
  for i in 0..ring_size {
    text.add("junction {i} {if i < 2 { 998 + i } else { 1 + i % numbers }} J{i}\n")
  }

  for i in 0..ring_size { text.add("path {i} {(i + 1) % ring_size} 1000\n") }

  text
}

// Every tenth junction of the ring has a dead end, which shows 500.
fn dead_ends_text() -> Text {
  List.filled_by(ring_size / 10, i => "junction d{i} 500 D{i}\npath {10 * i} d{i} 100\n").join("")
}

// A lane of 200 links leads from J0 to the one 600. From there, a path that's only a little longer
// than the lane leads to each of the ride's next 200 junctions.
fn hub_text() -> Text {
  var text = "junction h1 0 H1\npath 0 h1 2000\n"
  for i in 2..=200 {
    text.add("junction h{i} {if i == 200 { 600 } else { 0 }} H{i}\npath h{i - 1} h{i} 2000\n")
  }

  for i in 1..=200 { text.add("path h200 {ring_size - i} 400500\n") }

  text
}

// `report` is the answer that made the ride and printed it, which takes about a fifth of a second.
type Rider { connection: net.Conn, report: Answer }

// They cross between J0 and J1 199 times, and then report that path, so that each crossing goes
// round the ring.
fn Rider.new() -> Rider {
  connection = client.connect()
  expect_reply(connection, "HELLO")
  exchange(connection, "998 999 ".repeat(100), "CONFIRM")
  exchange(connection, "yes", "NEXT")

  report = answer_to(connection, "closed")
  if not report.text.ends_with("(1989801000 m to the finish)\n") { panic("wrong ride") }
  Rider { connection, report }
}

// Returns the reply. It may take five times as long as the report, and more if it's a larger one.
fn Rider.say(self, line: Str) -> Text {
  Answer { text, took } = answer_to(@connection, line)
  allowed = @report.took * (5 + text.size / @report.text.size)
  if took > allowed {
    Log.line("{line} took {took}, where {allowed} is allowed")
    panic("a line is too costly")
  }

  text
}

fn check_every_option_is_listed() {
  server = client.start_server(ring_text(99))
  rider = Rider()
  reply = rider.say("50")
  lines = reply.lines()
  if lines.size != 20_101
      or lines[0] != "pick 1: 50 J49 (A), having left your route at 998 with 1989801000 m to go"
      or lines[20_099] != "pick 20100: 50 J49 (A), on your route with 48000 m to go"
      or lines[20_100] != "CHOOSE Where are you?" {
    panic("wrong options")
  }

  if rider.say("pick 20100") != "at 50 J49 (A)\nNEXT 49 48 47 (48000 m to the finish)\n" {
    panic("wrong position")
  }

  client.stop_server(server)
}

// After its first sign, a rider reports any signs, picks any positions and names any paths.
fn check_drawn_lines(network: Str, first_sign: Int) {
  server = client.start_server(network)
  rider = Rider()
  var rng = random.new(2)
  for turn in 0..12 {
    sign = if turn == 0 { first_sign } else { [first_sign, 998, 999, rng.below(100)][rng.below(4)] }
    options = rider.say("{sign}").count("pick ")

    // Wrong turns come first, and are few.
    if options > 0 {
      _ = rider.say("pick {if turn % 2 == 0 { 1 } else { 1 + rng.below(options) }}")
    }

    number = 1 + rng.below(2)
    for line in ["closed {number} {number + 1}", "no"] { _ = rider.say(line) }
  }

  client.stop_server(server)
}

fn main() {
  check_every_option_is_listed()

  // Each network gives the server many of something to choose among.
  check_drawn_lines(ring_text(99), 50)                      // positions on the route
  check_drawn_lines(ring_text(99) + dead_ends_text(), 500)  // positions off it
  check_drawn_lines(ring_text(99) + hub_text(), 600)        // ways back
  check_drawn_lines(ring_text(2), 999)                      // paths with the same two numbers
}
