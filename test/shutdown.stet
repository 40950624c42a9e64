// Stops the built switch while peers are behind. What the system holds for them, and what it does
// with that at the end, only shows on real sockets.
import exec
import io
import net
import settings
import tasks

const bulletin_count = 1000

fn message(serial: Int) -> Text {
  length = if serial % 100 == 99 { 15_000 } else { 1001 }
  start = "\x01\r\r\n001\r\r\nSMUK01 EGRR 061200\r\r\n{serial} "
  "{length.zero_pad(8)}AN{start.pad_end(length - 4, '7')}\r\r\n\x03"
}

fn first_messages(count: Size) -> Text { List.filled_by(count, message).join("") }

// Reads 8,000 bytes at a time, and fails if the stream ends in a reset.
fn read_to_end(socket: net.Conn, pause: Duration) -> List<u8> {
  var bytes = List<u8>()
  loop {
    match Net.read(socket, edit bytes, 8000) {
      :ok(_) => _ = tasks.sleep(pause)
      :closed => return bytes
      else => panic("a stream was broken off after {bytes.size} bytes")
    }
  }
}

fn check(peer: Str, received: [u8], log: Str) {
  count = received.count(byte => byte == 0x03)
  if received != first_messages(count).bytes { panic("{peer} got part of a bulletin") }
  if not log.lines().has("peer {peer}: bulletins left unsent: {bulletin_count - count}") {
    panic("{peer} got {count} bulletins, but the log says:\n{log}")
  }
}

fn accept(listener: net.Conn) -> net.Conn {
  :ok(circuit) = Net.accept(listener) else panic("the switch didn't dial")
  circuit
}

// Closes a circuit once the switch has had time to fill it.
fn hang_up_unread(take listener: net.Conn) {
  circuit = accept(listener)
  _ = circuit.next()
  _ = tasks.sleep(1s)
}

fn main() {
  program = Env.get("PROGRAM") else panic("PROGRAM isn't set")
  port = settings.port("PORT") else panic("PORT isn't set")
  var listeners = List<net.Conn>(), entries = List<Text>()
  for i, name in ["prompt", "slow", "stuck", "broken"] {
    peer_port = net.Port.of(port.number() + 1 + i) else panic("PORT is too high")
    listeners.push(net.listen("127.0.0.1", peer_port))
    entries.push(
      "\{\"name\": \"{name}\", \"address\": \"127.0.0.1:{peer_port}\", \"headings\": [\"*\"]}"
    )
  }

  io.save("switch.json", "\{\"peers\": [{entries.join(", ")}]}")
  command = exec.any_program(program, ["--listen", "127.0.0.1:{port}", "--config", "switch.json"])
  :started(server) = exec.start(command, exec.Start { output: :pipe, error: :pipe })
    else panic("the switch didn't start")
  if Exec.stream(server, :output)?.next() is none { panic("the switch didn't start") }
  errors = Exec.stream(server, :error) else panic("the switch has no log")

  tasks.limit_waits(50s, () => {
    (prompt, slow, stuck) = (accept(listeners[0]), accept(listeners[1]), accept(listeners[2]))
    stream = first_messages(bulletin_count)
    net.connect("127.0.0.1", port).add(stream)

    // Once one peer has had every bulletin, they're all in the others' outboxes.
    var received = List<u8>()
    while received.size < stream.size { received.extend(prompt.next() else panic("it hung up")) }

    hang_up_unread(listeners.remove(3))
    (outcome, to_slow, log) = tasks.all(
      () => exec.stop(server, :term, 10s),
      () => read_to_end(slow, 50ms),
      () => read_to_end(errors, 0s).utf8_lossy(),
    )
    if outcome is not :exited(0) { panic("the switch didn't stop cleanly") }
    check("slow", to_slow, log)
    check("stuck", read_to_end(stuck, 0s), log)
    if not log.contains("peer broken: bulletins not acknowledged, to be sent again") {
      panic("what was on its way when a connection broke isn't logged:\n{log}")
    }

    if received + read_to_end(prompt, 0s) != stream.bytes { panic("prompt didn't get them all") }
  })
}
