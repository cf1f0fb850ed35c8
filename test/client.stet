// What the scripts beside this file use to run the built server and talk to it. PROGRAM is the
// server's path, and PORT is a free port.
import exec
import io
import net
import settings
import unix

fn server_port() -> net.Port { settings.port("PORT") else panic("PORT isn't set") }

pub fn start_server(network: Str) -> exec.Child {
  io.save("network.txt", network)
  program = Env.get("PROGRAM") else panic("PROGRAM isn't set")
  command =
    exec.any_program(program, ["--listen", "127.0.0.1:{server_port()}", "--network", "network.txt"])
  :started(server) = exec.start(command, exec.Start { output: :pipe, error: :inherit })
    else panic("the server didn't start")
  if Exec.stream(server, :output)?.next() is none { panic("the server didn't start") }
  server
}

pub fn stop_server(server: exec.Child) {
  // On Windows, :term is a kill.
  stopped = exec.stop(server, :term, 10s)
  if stopped is not :exited(0) and Process.system() is not :windows {
    panic("the server didn't stop cleanly")
  }
}

pub fn connect() -> net.Conn { net.connect("127.0.0.1", server_port()) }

pub fn send(rider: net.Conn, line: Str) { rider.add("{line}\n".bytes) }

// Reads up to a line that begins in capitals.
fn read_reply(rider: net.Conn) -> Text {
  var text = ""
  loop {
    text.add((rider.next() else panic("the server hung up")).utf8_lossy())
    lines = text.strip_suffix("\n") else continue
    last_start = if lines.find_last('\n') is some(at) { at + 1 } else { 0 }
    if lines[last_start] is 'A'..='Z' { return text }
  }
}

// Reads one whole reply, which has to contain `wanted`.
pub fn expect_reply(rider: net.Conn, wanted: Str) {
  text = read_reply(rider)
  if not text.contains(wanted) {
    Log.line("wanted {wanted}, but got {text}")
    panic("wrong reply")
  }
}

// Sends a line, whose reply has to contain `wanted`.
pub fn exchange(rider: net.Conn, line: Str, wanted: Str) {
  send(rider, line)
  expect_reply(rider, wanted)
}

pub data Answer { text: Text, took: Duration }

pub fn answer_to(rider: net.Conn, line: Str) -> Answer {
  start = Clock.monotonic()
  send(rider, line)
  text = read_reply(rider)
  Answer { text, took: Clock.monotonic() - start }
}
