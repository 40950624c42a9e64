// Has a peer of the built switch hang up while it's behind. What the system still knows about a
// connection after it breaks only shows on real sockets.
import exec
import io
import net
import settings
import sockets { Sockets }
import tasks

const message_size = 1010
const peer_buffer = 4096  // Linux doubles this.

fn correction(serial: Int) -> Text {
  start = "\x01\r\r\n001\r\r\nSMUK01 EGRR 061200 CCA\r\r\n{serial} "
  "00001000AN{start.pad_end(996, '7')}\r\r\n\x03"
}

fn accept(listener: net.Conn) -> net.Conn {
  :ok(circuit) = Net.accept(listener) else panic("the switch didn't dial")
  circuit
}

// The peer may lose what its own buffer held, and nothing more.
fn check_break(port: net.Port, listener: net.Conn, serials: [Int]) {
  stream = serials.map(correction).join("")
  broken = accept(listener)
  net.connect("127.0.0.1", port).add(stream)
  _ = broken.next()
  _ = tasks.sleep(300ms)
  net.reset(broken)

  circuit = accept(listener)
  var received = List<u8>()
  while not received.ends_with(stream.last_bytes(message_size)) {
    received.extend(circuit.next() else panic("the switch hung up"))
  }

  lost = stream.size - received.size
  if not stream.bytes.ends_with(received) or lost % message_size != 0 or lost > 4 * peer_buffer {
    panic("after a break, the peer got {received.size} of {stream.size} bytes")
  }
}

fn main() {
  program = Env.get("PROGRAM") else panic("PROGRAM isn't set")
  port = settings.port("PORT") else panic("PORT isn't set")
  peer_port = net.Port.of(port.number() + 1) else panic("PORT is too high")
  listener = net.listen("127.0.0.1", peer_port)
  :done = Sockets.set_option(listener, :receive_buffer, :number(peer_buffer))
    else panic("the buffer's size wasn't set")
  io.save(
    "switch.json",
    "\{\"peers\": [\{\"name\": \"a\", \"address\": \"127.0.0.1:{peer_port}\", \"headings\": [\"*\"]}]}",
  )

  command = exec.any_program(program, ["--listen", "127.0.0.1:{port}", "--config", "switch.json"])
  :started(server) =
    exec.start(command, exec.Start { output: :pipe }) else panic("the switch didn't start")
  if Exec.stream(server, :output)?.next() is none { panic("the switch didn't start") }

  tasks.limit_waits(20s, () => {
    check_break(port, listener, List.filled_by(5000, i => i))       // in the middle of a write
    check_break(port, listener, List.filled_by(40, i => 5000 + i))  // after the last one
  })

  if exec.stop(server, :term, 10s) is not :exited(0) { panic("the switch didn't stop cleanly") }
}
