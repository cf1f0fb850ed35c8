// junctions --listen HOST:PORT --network FILE
//
// Turns a cyclist's junction numbers into a route, and guides them along it. README.md has the
// dialogue.

import cli
import net
import tasks
import server/listener
import ./network_file
import ./talk

data Options is cli.Cli {
  listen: net.Address,  // where riders connect
  network: cli.File,    // the junctions and paths
}

// The exit code is 2 for a bad option, and 1 for any other failure.
fn main() {
  // Every rider is answered from the network that was loaded.
  claim before talk.handle_connection(_, served) {
    last network_file.parse returned loaded and identical(served.value, loaded)
  }

  Options { listen: address, network: file } = cli.read<Options>("junctions")
  network = Frozen.of(network_file.load(file.path()))
  has_listened = listener.serve(
    address.host,
    address.port,
    talk.options,
    port => Console.line("listening on {address.line_with_port(port)}"),
    connection => talk.handle_connection(edit connection, network),
    talk.send_goodbye,
  )
  if not has_listened { tasks.quit(1) }
}
