// switch --listen HOST:PORT --config FILE
//
// A switch for weather bulletins, which speaks the socket procedure of WMO-No. 386.

import cli
import net
import semaphore
import shared_state
import tasks
import server/listener
import ./configuration { Configuration }
import ./delivering
import ./exchange { Exchange, Shared }
import ./receiving { Turn }

// The exit code is 2 for a bad option or configuration, and 1 for any other failure.
fn main() {
  address = cli.read<configuration.Options>("switch").listen
  config = configuration.load()
  empty =
    Exchange.new(config.peers.map(peer => peer.name), config.outbox_bytes, config.repeat_window)
  with Shared = shared_state.new(empty, Exchange.visit_tables), Turn = semaphore.Semaphore.new(1) {
    tasks.cancel_when(
      () => {
        serve_senders(address, config)
        delivering.finish(config.peers)
      },
      () => delivering.serve_peers(config.peers),
    )
  }
}

fn serve_senders(address: net.Address, config: Configuration) {
  has_listened = listener.serve(
    address.host,
    address.port,
    receiving.options,
    port => Console.line("listening on {address.line_with_port(port)}"),
    connection => receiving.handle_connection(edit connection, config),
    (_, _) => {},  // The procedure has no message for the end of a connection.
  )
  if not has_listened { tasks.quit(1) }
}
