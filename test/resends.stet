// Has peer a of the built switch end its connection in different ways, and then sends the same
// bulletins again. Peer b stays connected. How an end looks to the switch only shows on real
// sockets.
import net
import tasks
import ./rig { Peer, Setup, accept, message, open, read_exactly, read_to_end, send, stop }

const message_size = 1024
const max_in_doubt = 8192  // They come to 8 MiB.
const peer_buffer = 65_536
const doubt = "peer a: bulletins that may not have been read"

// Peer a, and the serial number of the next new bulletin.
type Player { listener: read net.Conn, circuit: net.Conn, next_serial: Int = 0 }

fn heading(serial: Int) -> Text { "SMUK01 EGRR {serial.zero_pad(6)} CCA" }

// Each has a heading of its own, which the log names.
fn corrections(from: Int, to: Int) -> Text {
  List.filled_by(to - from, i => message(from + i, message_size, heading(from + i))).join("")
}

// Sends these bulletins and then a new one, and returns what the peer gets ahead of the new one.
fn Player.flush(edit self, bulletins: Str) -> Text {
  last = corrections(@next_serial, @next_serial + 1)
  @next_serial += 1
  rig.flush(@circuit, bulletins, last)
}

// Sends new bulletins, has the peer end its connection, and sends them again. Returns the line that
// the log should have, if `are_in_doubt`.
fn Player.check(edit self, count: Size, are_in_doubt: Bool, end: fn(net.Conn)) -> List<Text> {
  first = @next_serial
  @next_serial += count
  sent = corrections(first, first + count)
  send(sent)
  _ = tasks.sleep(1500ms)
  end(@circuit)
  @circuit = accept(@listener)

  put_back = @flush("")
  if not sent.ends_with(put_back) { panic("what was put back isn't the end of what was sent") }
  to = first + count - put_back.size / message_size
  from = if are_in_doubt { max(first, to - max_in_doubt) } else { to }
  mended = @flush(sent)
  if mended != corrections(from, to) {
    panic("a resend of {count} gave the peer {mended.size / message_size}, and not {to - from}")
  }

  if @flush(sent) != "" { panic("a second resend wasn't dropped") }
  Net.close(@circuit)
  @circuit = accept(@listener)
  if not are_in_doubt { return [] }
  ["{doubt}: {to - from}, from \"{heading(from)}\" to \"{heading(to - 1)}\""]
}

// Returns the lines that the log should have, and how many different bulletins were sent.
fn play(listener: net.Conn) -> (List<Text>, Int) {
  var a = Player { circuit: accept(listener), listener }

  // A reset, with all of them acknowledged, and with most still on their way.
  var lines = a.check(40, true, net.reset)
  lines += a.check(1000, true, net.reset)

  // A reset after more than 8 MiB. The pause is for the last acknowledgment.
  lines += a.check(10_000, true, circuit => {
    _ = read_exactly(circuit, 10_000 * message_size)
    _ = tasks.sleep(500ms)
    net.reset(circuit)
  })

  // A close in good order.
  lines += a.check(40, false, circuit => {
    _ = read_exactly(circuit, 40 * message_size)
    Net.close(circuit)
  })

  // Many programs close their sending side just before the close that discards what's unread.
  lines += a.check(40, true, circuit => {
    Net.shutdown(circuit)
    _ = tasks.sleep(5ms)
    Net.close(circuit)
  })

  // A peer that hangs up while it's behind may never read what it has. This is more than its
  // buffer holds, but no write is left waiting, which the switch would finish first.
  lines += a.check(140, true, circuit => Net.shutdown(circuit))
  (lines, a.next_serial)
}

fn main() {
  (a_door, b_door) = (open(1, buffer: peer_buffer), open(2))
  server = Setup { peers: [Peer { name: "a", door: 1 }, Peer { name: "b", door: 2 }] }.start()
  ((expected, count), to_b) = tasks.limit_waits(
    55s,
    () => tasks.all(
      () => {
        played = play(a_door)
        stop(server)
        played
      },
      () => read_to_end(accept(b_door)),
    ),
  )
  if to_b != corrections(0, count) { panic("b didn't get each bulletin once") }
  logged = rig.log().lines().filter(line => line.starts_with(doubt)).join("\n")
  if logged != expected.join("\n") { panic("the log says:\n{logged}\nand not:\n{expected}") }
}
