// Handles one connection: it reads each line, and sends the reply.
import net
import server/listener
import ./network { Network }
import ./refusal { Refusal }
import ./reply
import ./request { Request }

const max_line_size = 2048

pub const options: listener.Options = listener.Options {
  idle_timeout: 15m,
  shutdown_timeout: 4s,
  files_per_connection: 0,
}

pub fn handle_connection(edit connection: listener.Connection, network: Frozen<Network>) {
  connection.send(reply.hello)
  loop {
    connection.mark_idle()

    // A bad line leaves the connection open, since a slip of the thumb mustn't end a ride. That's
    // safe while no command reaches beyond its own connection.
    {
      match read_request(edit connection) {
        :places(number) => {
          ids = network.numbered(number)
          if ids.is_empty() { fail Refusal.no_junction }
          connection.send(reply.places(network, ids))
        }
        :quit => return connection.send(reply.goodbye)
      }
    } catch Refusal(reason) {
      connection.send(reply.refused(reason))
    }
  }
}

fn read_request(edit connection: listener.Connection) -> Request {
  line = connection.read_line(max_line_size) catch :too_long {
    connection.skip_line()
    fail Refusal.too_long
  }

  request.parse(line)
}

// The listener calls this whenever a connection ends, unless handle_connection returned normally.
pub fn send_goodbye(socket: net.Conn, reason: listener.EndReason) {
  match reason {
    :full => _ = Net.write(socket, "BYE The server is full. Try again later.\n")
    :draining => _ = Net.write(socket, "BYE The server is stopping.\n")
    :idle => _ = Net.write(socket, "BYE You've been silent for too long.\n")
    :too_long | :stopped(_) | :closed | :aborted => {}
  }
}
