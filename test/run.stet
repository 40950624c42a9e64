// Runs the built switch on real sockets, with many senders at once, damage between their bulletins,
// messages of the largest size, and a second peer that never reads.
import net
import tasks
import ./rig { Peer, Setup, accept, connect, open, read_to_end, stop }

const sender_count = 20
const bulletins_each = 5000
const max_length = 500_000

fn synop(sender: Int, serial: Int, number: Str) -> Text {
  length = if serial == bulletins_each / 2 { max_length } else { 150 }
  rig.message(serial, 10 + length, "SMUK{sender.zero_pad(2)} EGRR 061200", number)
}

// Each bulletin comes cut short, then whole, and then again under a new number.
fn send_all(sender: Int) {
  socket = connect()
  for serial in 0..bulletins_each {
    sound = synop(sender, serial, "001")
    socket.add(sound[..serial % sound.size] + sound + synop(sender, serial, "002"))
  }
}

fn check_received(socket: net.Conn) {
  var next_serials = List.filled(sender_count, 0), unread = List<u8>()
  while next_serials.any(serial => serial < bulletins_each) {
    unread.extend(socket.next() else panic("the switch hung up"))
    while unread.find(0x03) is some(last) {
      sender = unread[24..26].parse_digits(10) else panic("a heading is out of place")
      if unread[..last + 1] != synop(sender, next_serials[sender], "001").bytes {
        panic("a bulletin is changed, missing or repeated")
      }

      next_serials[sender] += 1
      unread.remove_range(0, last + 1)
    }
  }

  if not unread.is_empty() { panic("more was sent than the bulletins") }
}

fn main() {
  (door, _stuck_door) = (open(1), open(2))
  reading = Peer { name: "reading", door: 1, pattern: "SM*" }
  server = Setup { peers: [reading, Peer { name: "stuck", door: 2 }] }.start()
  circuit = accept(door)
  tasks.limit_waits(50s, () => {
    _ = tasks.all(() => tasks.map_index(sender_count, send_all), () => check_received(circuit))
  })

  stop(server)

  // This fails if the circuit was reset, which would discard whatever was still on its way.
  if read_to_end(circuit) != "" { panic("more was sent than the bulletins") }
}
