// Has peer a of the built switch end its connection in different ways, and then sends the same
// bulletins again. Peer b stays connected. How an end looks to the switch only shows on real
// sockets.
import exec
import io
import net
import settings
import sockets { Sockets }
import tasks

const message_size = 1024
const max_in_doubt = 8192   // They come to 8 MiB.
const peer_buffer = 65_536  // Linux doubles this.
const doubt = "peer a: bulletins that may not have been read"

type Setup { port: net.Port, listener: read net.Conn, circuit: net.Conn, next_serial: Int = 0 }

fn heading(serial: Int) -> Text { "SMUK01 EGRR {serial.zero_pad(6)} CCA" }

fn stream(from: Int, to: Int) -> Text {
  List
    .filled_by(to - from, i => {
      start = "00001014AN\x01\r\r\n001\r\r\n{heading(from + i)}\r\r\n"
      "{start.pad_end(message_size - 4, '7')}\r\r\n\x03"
    })
    .join("")
}

fn accept(listener: net.Conn) -> net.Conn {
  :ok(circuit) = Net.accept(listener) else panic("the switch didn't dial")
  circuit
}

fn read_exactly(circuit: net.Conn, size: Size) -> Text {
  var bytes = List<u8>()
  while bytes.size < size {
    :ok(_) = Net.read(circuit, edit bytes, size - bytes.size) else panic("the switch hung up")
  }

  bytes.utf8_lossy()
}

// Sends these bulletins and then a new one, and returns what the peer gets ahead of the new one.
fn Setup.flush(edit self, bulletins: Str) -> Text {
  last = stream(@next_serial, @next_serial + 1)
  @next_serial += 1
  net.connect("127.0.0.1", @port).add(bulletins + last)
  var bytes = List<u8>()
  while not bytes.ends_with(last) {
    bytes.extend(@circuit.next() else panic("the switch hung up"))
  }

  bytes[..bytes.size - last.size].utf8_lossy()
}

// Sends new bulletins, has the peer end its connection, and sends them again. Returns the line that
// the log should have, if `are_in_doubt`.
fn Setup.check(edit self, count: Size, are_in_doubt: Bool, end: fn(net.Conn)) -> List<Text> {
  first = @next_serial
  @next_serial += count
  sent = stream(first, first + count)
  net.connect("127.0.0.1", @port).add(sent)
  _ = tasks.sleep(1500ms)
  end(@circuit)
  @circuit = accept(@listener)

  put_back = @flush("")
  if not sent.ends_with(put_back) { panic("what was put back isn't the end of what was sent") }
  to = first + count - put_back.size / message_size
  from = if are_in_doubt { max(first, to - max_in_doubt) } else { to }
  mended = @flush(sent)
  if mended != stream(from, to) {
    panic("a resend of {count} gave the peer {mended.size / message_size}, and not {to - from}")
  }

  if @flush(sent) != "" { panic("a second resend wasn't dropped") }
  Net.close(@circuit)
  @circuit = accept(@listener)
  if not are_in_doubt { return [] }
  ["{doubt}: {to - from}, from \"{heading(from)}\" to \"{heading(to - 1)}\""]
}

// Returns the lines that the log should have, and how many different bulletins were sent.
fn play(port: net.Port, listener: net.Conn) -> (List<Text>, Int) {
  var setup = Setup { port, circuit: accept(listener), listener }

  // A reset, with all of them acknowledged, and with most still on their way.
  var lines = setup.check(40, true, net.reset)
  lines += setup.check(1000, true, net.reset)

  // A reset after more than 8 MiB. The pause is for the last acknowledgment.
  lines += setup.check(10_000, true, circuit => {
    _ = read_exactly(circuit, 10_000 * message_size)
    _ = tasks.sleep(500ms)
    net.reset(circuit)
  })

  // A close in good order.
  lines += setup.check(40, false, circuit => {
    _ = read_exactly(circuit, 40 * message_size)
    Net.close(circuit)
  })

  // Many programs close their sending side just before the close that discards what's unread.
  lines += setup.check(40, true, circuit => {
    Net.shutdown(circuit)
    _ = tasks.sleep(5ms)
    Net.close(circuit)
  })

  // A peer that hangs up while it's behind may never read what it has. This is more than its
  // buffer holds, but no write is left waiting, which the switch would finish first.
  lines += setup.check(140, true, circuit => Net.shutdown(circuit))
  (lines, setup.next_serial)
}

fn read_to_end(pipe: net.Conn) -> Text {
  var bytes = List<u8>()
  while pipe.next() is some(more) { bytes.extend(more) }

  bytes.utf8_lossy()
}

fn main() {
  program = Env.get("PROGRAM") else panic("PROGRAM isn't set")
  port = settings.port("PORT") else panic("PORT isn't set")
  a_port = net.Port.of(port.number() + 1) else panic("PORT is too high")
  b_port = net.Port.of(port.number() + 2) else panic("PORT is too high")
  (a_listener, b_listener) = (net.listen("127.0.0.1", a_port), net.listen("127.0.0.1", b_port))
  :done = Sockets.set_option(a_listener, :receive_buffer, :number(peer_buffer))
    else panic("the buffer's size wasn't set")
  io.save(
    "switch.json",
    """
      \{"peers": [
        \{"name": "a", "address": "127.0.0.1:{a_port.number()}", "headings": ["*"]},
        \{"name": "b", "address": "127.0.0.1:{b_port.number()}", "headings": ["*"]}
      ]}
      """,
  )

  command = exec.any_program(program, ["--listen", "127.0.0.1:{port}", "--config", "switch.json"])
  :started(server) = exec.start(command, exec.Start { output: :pipe, error: :pipe })
    else panic("the switch didn't start")
  if Exec.stream(server, :output)?.next() is none { panic("the switch didn't start") }
  errors = Exec.stream(server, :error) else panic("the switch has no log")

  ((expected, count), to_b, log) = tasks.limit_waits(
    55s,
    () => tasks.all(
      () => {
        played = play(port, a_listener)
        if exec.stop(server, :term, 10s) is not :exited(0) {
          panic("the switch didn't stop cleanly")
        }

        played
      },
      () => read_to_end(accept(b_listener)),
      () => read_to_end(errors),
    ),
  )
  if to_b != stream(0, count) { panic("b didn't get each bulletin once") }
  logged = log.lines().filter(line => line.starts_with(doubt)).join("\n")
  if logged != expected.join("\n") { panic("the log says:\n{logged}\nand not:\n{expected}") }
}
