// Runs the built switch on real sockets, with many senders at once, damage between their bulletins,
// messages of the largest size, and a second peer that never reads.
import exec
import io
import net
import settings
import tasks

const sender_count = 20
const bulletins_each = 5000
const max_length = 500_000

fn message(sender: Int, serial: Int, number: Str) -> Text {
  start = "\x01\r\r\n{number}\r\r\nSMUK{sender.zero_pad(2)} EGRR 061200\r\r\n{serial} "
  length = if serial == bulletins_each / 2 { max_length } else { 150 }
  "{length.zero_pad(8)}AN{start.pad_end(length - 4, '7')}\r\r\n\x03"
}

// Each bulletin comes cut short, then whole, and then again under a new number.
fn send_all(port: net.Port, sender: Int) {
  socket = net.connect("127.0.0.1", port)
  for serial in 0..bulletins_each {
    sound = message(sender, serial, "001")
    socket.add(sound[..serial % sound.size] + sound + message(sender, serial, "002"))
  }
}

fn check_received(socket: net.Conn) {
  var next_serials = List.filled(sender_count, 0), unread = List<u8>()
  while next_serials.any(serial => serial < bulletins_each) {
    unread.extend(socket.next() else panic("the switch hung up"))
    while unread.find(0x03) is some(last) {
      sender = unread[24..26].parse_digits(10) else panic("a heading is out of place")
      if unread[..last + 1] != message(sender, next_serials[sender], "001").bytes {
        panic("a bulletin is changed, missing or repeated")
      }

      next_serials[sender] += 1
      unread.remove_range(0, last + 1)
    }
  }

  if not unread.is_empty() { panic("more was sent than the bulletins") }
}

fn main() {
  program = Env.get("PROGRAM") else panic("PROGRAM isn't set")
  port = settings.port("PORT") else panic("PORT isn't set")
  reading_port = net.Port.of(port.number() + 1) else panic("PORT is too high")
  stuck_port = net.Port.of(port.number() + 2) else panic("PORT is too high")
  reading_peer = net.listen("127.0.0.1", reading_port)
  _stuck_peer = net.listen("127.0.0.1", stuck_port)
  io.save(
    "switch.json",
    """
      \{"peers": [
        \{"name": "reading", "address": "127.0.0.1:{reading_port.number()}", "headings": ["SM*"]},
        \{"name": "stuck", "address": "127.0.0.1:{stuck_port.number()}", "headings": ["*"]}
      ]}
      """,
  )

  command = exec.any_program(program, ["--listen", "127.0.0.1:{port}", "--config", "switch.json"])
  :started(server) =
    exec.start(command, exec.Start { output: :pipe }) else panic("the switch didn't start")
  if Exec.stream(server, :output)?.next() is none { panic("the switch didn't start") }

  :ok(circuit) =
    tasks.limit_waits(10s, () => Net.accept(reading_peer)) else panic("the switch didn't dial")
  tasks.limit_waits(50s, () => {
    _ = tasks.all(
      () => tasks.map_index(sender_count, sender => send_all(port, sender)),
      () => check_received(circuit),
    )
  })

  if exec.stop(server, :term, 10s) is not :exited(0) { panic("the switch didn't stop cleanly") }

  // This fails if the circuit was reset, which would discard whatever was still on its way.
  if circuit.next() is not none { panic("more was sent than the bulletins") }
}
