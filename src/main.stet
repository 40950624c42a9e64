// switch --listen HOST:PORT
//
// A switch for weather bulletins, which speaks the socket procedure of WMO-No. 386.

import cli
import net
import tasks
import server/listener
import ./receiving

data Options is cli.Cli {
  listen: net.Address,  // where senders connect
}

// The exit code is 2 for a bad option, and 1 for any other failure.
fn main() {
  Options { listen: address } = cli.read<Options>("switch")
  has_listened = listener.serve(
    address.host,
    address.port,
    receiving.options,
    port => Console.line("listening on {address.line_with_port(port)}"),
    connection => receiving.handle_connection(edit connection),
    (_, _) => {},  // The procedure has no message for the end of a connection.
  )
  if not has_listened { tasks.quit(1) }
}
