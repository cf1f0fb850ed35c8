// Handles one connection: it reads each line, and sends the reply.
import cores
import net
import sockets { Sockets }
import server/listener
import ./dialogue { Dialogue }
import ./network { Network }
import ./refusal { Refusal }
import ./reply
import ./request { Request }

const max_line_size = 2048
const planning_timeout = 15m
const riding_timeout = 6h  // A rider may stop for lunch, or only report a sign when lost.

pub const options: listener.Options = listener.Options {
  idle_timeout: planning_timeout,
  read_timeout: 2m,
  shutdown_timeout: 4s,
  files_per_connection: 0,
  memory_per_connection: 64 << 10,
}

pub fn handle_connection(edit connection: listener.Connection, network: Frozen<Network>) {
  claim before Dialogue.respond(answering, _) { identical(answering.network, network) }

  // The system is told to wait for a rider who's out of reach for as long as they may be silent.
  claim before read_request(reading) {
    last Sockets.set_option(socket, option, value) returned _
      and socket == reading.socket
      and option is :user_timeout
      and value is :time(allowed)
      and allowed > reading.idle_timeout
  }

  allow_lost_signal(connection.socket)
  var dialogue = Dialogue(network)
  connection.send(reply.hello)
  loop {
    connection.idle_timeout = if dialogue.is_riding() { riding_timeout } else { planning_timeout }
    connection.mark_idle()

    // A bad line leaves the connection open, since a slip of the thumb mustn't end a ride. That's
    // safe while no command reaches beyond its own connection.
    {
      asked = read_request(edit connection)
      if dialogue.is_slow_planning(asked) {
        connection.flush()
        connection.send(respond_on_helper(edit dialogue, asked))
      } else {
        connection.send(dialogue.respond(asked))
      }

      if asked is :quit { return }
    } catch Refusal(reason) {
      connection.send(reply.refused(reason))
    }
  }
}

// Left alone, the system drops a phone that misses its keepalive probes for a few minutes, or a
// resent reply for a quarter of an hour. This option overrides both, so that the idle timeout comes
// first. The probes go on, which keeps the connection known to the routers on its way.
fn allow_lost_signal(socket: net.Conn) {
  if Sockets.set_option(socket, :user_timeout, :time(riding_timeout + 1m)) is :failed(reason) {
    Log.line("a lost signal may end this ride early, as its timeout couldn't be set: {reason}")
  }
}

fn read_request(edit connection: listener.Connection) -> Request {
  line = connection.read_line(max_line_size) catch :too_long {
    connection.skip_line()
    fail Refusal.too_long
  }

  request.parse(line)
}

// A fit looks at the whole network, so it runs on a helper thread, and riders don't wait for it.
fn respond_on_helper(edit dialogue: Dialogue, asked: Request) -> Text {
  (updated, text) = cores.compute(() => {
    var draft = copy dialogue
    answer = draft.respond(asked)
    (draft, answer)
  }) else fail listener.EndReason.aborted

  dialogue = updated
  text
}

// The listener calls this whenever a connection ends, unless handle_connection returned normally.
pub fn send_goodbye(socket: net.Conn, reason: listener.EndReason) {
  match reason {
    :full => _ = Net.write(socket, "BYE The server is full. Try again later.\n")
    :draining => _ = Net.write(socket, "BYE The server is stopping.\n")
    :idle => _ = Net.write(socket, "BYE You've been silent for too long.\n")
    :too_long | :stopped(_) | :closed | :aborted => {}
  }
}
