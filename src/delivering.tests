import fake_net { FakeNet, Network }
import settings
import ./bulletins
import ./exchange { Exchange }
import ./patterns { Selection }
import ./outages { break_connections }
import ./samples { message, synop_heading }

with Network = fake_net.new_fake_network(fake_net.no_faults),
  Net = FakeNet {},
  Shared = shared_state.new(Exchange.new(["archive"], 32 << 20, 1h), Exchange.visit_tables)

fn archive() -> Peer {
  address = settings.parse_peer("127.0.0.1:9001") else panic("a bad address")
  Peer { name: "archive", address, selection: Selection { headings: [], exceptions: [] } }
}

test "a dial that gets no answer for ten seconds is followed by another at once" {
  Network.set_recording(true)
  Network.dials(9001, 0, [:silent])
  _ = tasks.limit_waits(3m, () => serve_peer(archive()))
  dials = Network.recorded_events().filter(event => event.kind is :silent)
  expect dials.size >= 17
  for i in 1..dials.size { expect dials[i].at - dials[i - 1].at <= 10_300 }
}

// How far ahead of a peer's reading the simulated system acknowledges.
const peer_buffer = 32_768

type Step = send(count: u8, size: u8) | read(kilobytes: u8) | hang_up
type Steps = List<Step> where it.size <= 12

fn queue_for_archive(sent: Str) {
  bulletin = Frozen.of(bulletins.parse(sent) catch _ { panic("a bad sample") })
  now = Clock.monotonic()
  _ = shared_state.change(Shared, (state, tx) => state.forward(edit tx, bulletin, ["archive"], now))
}

// Delivers to the archive for as long as `play` runs, which is given the archive's listener.
fn with_archive(play: fn(net.Conn)) {
  door = net.listen("127.0.0.1", 9001)
  tasks.cancel_when(() => play(door), () => { _ = serve_peer(archive()) })
}

fn next_circuit(door: net.Conn) -> net.Conn {
  :ok(circuit) = tasks.limit_waits(6s, () => Net.accept(door)) else panic("nobody dialed")
  circuit
}

// Reads until it has `size` bytes, or the switch has been silent for a second.
fn read_up_to(circuit: net.Conn, size: Size) -> Text {
  var bytes = List<u8>()
  while bytes.size < size
    and tasks.limit_waits(1s, () => Net.read(circuit, edit bytes, size - bytes.size)) is :ok(_) {}

  bytes.utf8_lossy()
}

fn play_peer(door: net.Conn, steps: [Step]) {
  var circuit = next_circuit(door), sent = "", position = 0
  for step in steps + [:hang_up] {
    match step {
      :send(count, size) => for _ in 0..=count % 16 {
        next = message(synop_heading, "{sent.size} ".pad_end(Int(size) * 55, '7'))
        queue_for_archive(next)
        sent.add(next)
      }
      :read(kilobytes) => {
        expected = sent[position..].first_bytes(Int(kilobytes) * 1000)
        expect read_up_to(circuit, expected.size) == expected
        position += expected.size
      }
      :hang_up => {
        acknowledged = sent.first_bytes(position + peer_buffer)
        position = (acknowledged.find_last('\x03') else -1) + 1
        break_connections(9001)
        circuit = next_circuit(door)
      }
    }

    _ = tasks.sleep(600ms)
  }

  expect read_up_to(circuit, sent.size + 1) == sent[position..]
}

test "each connection goes on from the first bulletin that wasn't acknowledged" (steps: Steps) {
  with_archive(door => play_peer(door, steps))
}

// Hangs up so many times without reading, and returns what's sent after that.
fn received_after_breaks(door: net.Conn, count: Size) -> Text {
  for _ in 0..count {
    _circuit = next_circuit(door)
    _ = tasks.sleep(600ms)
    break_connections(9001)
  }

  read_up_to(next_circuit(door), 1 << 20)
}

test "an overlong bulletin that a peer keeps hanging up on is given up at the third break" {
  long = List.filled_by(2, i => message(synop_heading, "{i}".repeat(400_000)))
  sent = long + [message("{synop_heading} CCA")]
  for bulletin in sent { queue_for_archive(bulletin) }

  breaks = each(1..=6)
  with_archive(door => {
    expect received_after_breaks(door, breaks) == sent[breaks / 3..].join("")
  })
}

test "a bulletin within the procedure's 15,000 bytes is never given up" {
  Network.set_faults(fake_net.Faults { ..fake_net.no_faults, buffer_bytes: 4096 })
  length = each(15_000, 15_001)
  sent = message(synop_heading, "7".repeat(length - samples.body(synop_heading, "").size))
  queue_for_archive(sent)
  with_archive(door => {
    expect received_after_breaks(door, 10) == if length == 15_000 { sent } else { "" }
  })
}
