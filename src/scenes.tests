// Plays a sender and a peer, for the tests that run the real main.
import net
import tasks
import server/scenarios { close, wait, write_bytes }

pub fn send(bulletins: [Text]) {
  _ = write_bytes("sender", bulletins.join(""), 100ms)
  close("sender")
}

// Waits until the switch has dialed, and the connection has settled.
fn next_circuit(door: net.Conn) -> net.Conn {
  :ok(circuit) = tasks.limit_waits(6s, () => Net.accept(door)) else panic("nobody dialed")
  wait(600ms)
  circuit
}

pub fn bring_up(port: net.Port = 9001) -> net.Conn { next_circuit(net.listen("127.0.0.1", port)) }

// Reads until the connection ends, or the switch has been silent for a second.
pub fn received(circuit: net.Conn) -> Text {
  var bytes = List<u8>()
  while tasks.limit_waits(1s, () => Net.read(circuit, edit bytes, 64 << 10)) is :ok(_) {}

  bytes.utf8_lossy()
}
