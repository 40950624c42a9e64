// Runs the built switch with so little memory that it has room for 64 connections, and opens more.
// A sender that has had nothing to send yet has to keep its circuit.
import tasks
import ./rig { Setup, accept, connect, message, open, stop }

fn main() {
  door = open(1)
  server = Setup { memory: "256M" }.start()
  tasks.limit_waits(30s, () => {
    circuit = accept(door)
    silent = connect()
    _ = tasks.sleep(6s)  // By default, a full listener evicts a client after five.
    _crowd = List.filled_by(100, _ => connect())
    _ = tasks.sleep(500ms)
    if Net.peek(silent) is not :quiet { panic("a sender was hung up on for being silent") }

    silent.add(message(0))
    if circuit.next() != message(0).bytes { panic("the silent sender's bulletin was lost") }
  })

  stop(server)
}
