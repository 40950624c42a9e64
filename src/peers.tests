// Plays a peer on a simulated socket of its own, which can stall or end in different ways.
import fake_net
import net
import tasks

// Waits until the switch has dialed.
pub fn accept(door: net.Conn) -> net.Conn {
  :ok(circuit) = tasks.limit_waits(6s, () => Net.accept(door)) else panic("nobody dialed")
  circuit
}

// Reads until it has `size` bytes, the connection ends, or the switch has been silent for a second.
pub fn received(circuit: net.Conn, size: Size = 1 << 30) -> Text {
  var bytes = List<u8>()
  while bytes.size < size
    and tasks.limit_waits(1s, () => Net.read(circuit, edit bytes, size - bytes.size)) is :ok(_) {}

  bytes.utf8_lossy()
}

// Breaks every simulated connection. Silencing those to a peer's port first makes them keep their
// counts of unacknowledged bytes, as Linux does. A simulated reset alone would clear them.
pub fn break_connections(peer_port: Int) {
  _ = fake_net.silence_connections(peer_port)
  fake_net.reset_connections()
}
