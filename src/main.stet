// junctions --listen HOST:PORT --network FILE
//
// Turns a cyclist's junction numbers into a route, and guides them along it. README.md has the
// dialogue.

import cli
import io
import net
import tasks
import server/listener
import ./network_file
import ./talk

data Options is cli.Cli {
  listen: net.Address,  // where riders connect
  network: cli.File,    // the junctions and paths
}

// The exit code is 2 for a bad option, and 1 for any other failure.
fn main() {
  // Every rider is answered from the network that was loaded.
  claim before talk.handle_connection(_, served) {
    last network_file.parse returned loaded and identical(served.value, loaded)
  }

  Options { listen: address, network: file } = cli.read<Options>("junctions")
  network = Frozen.of(network_file.parse(read_network_text(file.path())))
  has_listened = listener.serve(
    address.host,
    address.port,
    talk.options,
    port => Console.line("listening on {address.line_with_port(port)}"),
    connection => talk.handle_connection(edit connection, network),
    talk.send_goodbye,
  )
  if not has_listened { tasks.quit(1) }
}

// A file that's cut off partway through a character is left to the parser, which can say so.
fn read_network_text(path: Path) -> Text {
  bytes = io.read(path)
  if bytes.trim_partial_char().utf8() is none {
    fail io.Error { path: "{path}", reason: :not_utf8 }
  }

  bytes.utf8_lossy()
}
