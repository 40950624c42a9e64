// Has a peer of the built switch hang up while it's behind. What the system still knows about a
// connection after it breaks only shows on real sockets.
import net
import tasks
import ./rig { Setup, accept, open, read_through, send, stop, stream }

const message_size = 1010
const peer_buffer = 4096

// The peer may lose what its own buffer held, and nothing more.
fn check_break(door: net.Conn, from: Int, to: Int) {
  sent = stream(from, to, message_size, "SMUK01 EGRR 061200 CCA")
  broken = accept(door)
  send(sent)
  _ = broken.next()
  _ = tasks.sleep(300ms)
  net.reset(broken)

  received = read_through(accept(door), sent.last_bytes(message_size))
  lost = sent.size - received.size
  if not sent.ends_with(received) or lost % message_size != 0 or lost > 4 * peer_buffer {
    panic("after a break, the peer got {received.size} of {sent.size} bytes")
  }
}

fn main() {
  door = open(1, buffer: peer_buffer)
  server = Setup {}.start()
  tasks.limit_waits(20s, () => {
    check_break(door, 0, 5000)     // in the middle of a write
    check_break(door, 5000, 5040)  // after the last one
  })

  stop(server)
}
