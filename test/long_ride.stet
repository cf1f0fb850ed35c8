// Runs the built server with a ride that detours have made two million links long. Other riders
// wait while a sign or a pick is answered, so none may take much longer than making that ride did.
import net
import ./client { expect_reply, read_reply, send }

const ring_size = 10_000

// J0 shows 998 and J1 shows 999. The others count from 1 to `numbers`, over and over.
fn ring_text(numbers: Int) -> Text {
  var text = "area A\n"
  for i in 0..ring_size {
    text.add("junction {i} {if i < 2 { 998 + i } else { 1 + i % numbers }} J{i}\n")
  }

  for i in 0..ring_size { text.add("path {i} {(i + 1) % ring_size} 1000\n") }

  text
}

data Answer { text: Text, took: Duration }

fn answer_to(connection: net.Conn, line: Str) -> Answer {
  start = Clock.monotonic()
  send(connection, line)
  text = read_reply(connection)
  Answer { text, took: Clock.monotonic() - start }
}

// `report` is the answer that made the ride and printed it, which takes about a fifth of a second.
type Rider { connection: net.Conn, report: Answer }

// They cross between J0 and J1 199 times, and then report that path, so that each crossing goes
// round the ring.
fn Rider.new() -> Rider {
  connection = client.connect()
  expect_reply(connection, "HELLO")
  for line in ["998 999 ".repeat(100), "yes"] { _ = answer_to(connection, line) }

  report = answer_to(connection, "closed")
  if not report.text.ends_with("(1989801000 m to the finish)\n") { panic("wrong ride") }
  Rider { connection, report }
}

// Returns the reply. It may take five times as long as the report, and more if it's a larger one.
fn Rider.say(self, line: Str) -> Text {
  Answer { text, took } = answer_to(@connection, line)
  allowed = @report.took * (5 + text.size / @report.text.size)
  if took > allowed {
    Log.line("{line} took {took}, where {allowed} is allowed")
    panic("a line is too costly")
  }

  text
}

fn check_every_option_is_listed() {
  server = client.start_server(ring_text(99))
  rider = Rider()
  reply = rider.say("50")
  lines = reply.lines()
  if lines.size != 20_101
      or lines[0] != "pick 1: 50 J49 (A), having left your route at 998 with 1989801000 m to go"
      or lines[20_099] != "pick 20100: 50 J49 (A), on your route with 48000 m to go"
      or lines[20_100] != "CHOOSE Where are you?" {
    panic("wrong options")
  }

  if rider.say("pick 20100") != "at 50 J49 (A)\nNEXT 49 48 47 (48000 m to the finish)\n" {
    panic("wrong position")
  }

  client.stop_server(server)
}

fn main() { check_every_option_is_listed() }
