// Handles one sender's connection. The procedure has no replies, so nothing is written to it.
import tasks
import server/listener
import ./configuration { Configuration }
import ./reader { Event, Reader }

const read_size = 64 << 10

pub const options: listener.Options = listener.Options {
  idle_timeout: forever,  // A circuit stays up between bulletins. TCP keepalive drops a dead one.
  shutdown_timeout: 4s,
  files_per_connection: 0,
  memory_per_connection: 2 << 20,
  limits: tasks.Limits { cpu: :per_slice(10s), memory: 16 << 20 },
}

pub fn handle_connection(edit connection: listener.Connection, config: Configuration) {
  sender = if connection.address() is some(address) { "{address}" } else { "local" }
  Log.line("sender {sender}: connected")
  var input = Reader.new()
  loop {
    connection.mark_idle()
    bytes = connection.read_some(read_size) catch reason {
      Log.line("sender {sender}: ended with {input.leftover_size()} bytes left over: {reason}")
      fail reason
    }

    for event in input.read(bytes) { handle_event(sender, event, config) }
  }
}

fn handle_event(sender: Str, event: Event, config: Configuration) {
  match event {
    :bulletin(bulletin) => {
      recipients = config.recipients(bulletin.heading).join(",")
      Log.line("sender {sender}: received {bulletin.heading} for {recipients}")
    }
    :malformed(flaw) => Log.line("sender {sender}: dropped a message: {flaw}")
    :lost_sync => Log.line("sender {sender}: lost synchronization")
    :regained_sync(skipped) => Log.line("sender {sender}: synchronized after {skipped} bytes")
  }
}
