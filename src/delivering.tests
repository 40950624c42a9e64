import fake_net { FakeNet, Network }
import settings
import ./bulletins
import ./exchange { Exchange }
import ./patterns { Selection }
import ./outages { break_connections }
import ./samples { message, synop_heading }

fn archive() -> Peer {
  address = settings.parse_peer("127.0.0.1:9001") else panic("a bad address")
  Peer { name: "archive", address, selection: Selection { headings: [], exceptions: [] } }
}

test "a dial that gets no answer for ten seconds is followed by another at once"
    with Network = fake_net.new_fake_network(fake_net.no_faults),
      Net = FakeNet {},
      Shared = shared_state.new(Exchange.new(["archive"], 1, 1h), Exchange.visit_tables) {
  Network.set_recording(true)
  Network.dials(9001, 0, [:silent])
  _ = tasks.limit_waits(3m, () => serve_peer(archive()))
  dials = Network.recorded_events().filter(event => event.kind is :silent)
  expect dials.size >= 17
  for i in 1..dials.size { expect dials[i].at - dials[i - 1].at <= 10_300 }
}

// How far ahead of a peer's reading the simulated system acknowledges.
const peer_buffer = 32_768

type Step = send(count: u8, size: u8) | read(kilobytes: u8) | hang_up
type Steps = List<Step> where it.size <= 12

fn queue_for_archive(sent: Str) {
  bulletin = Frozen.of(bulletins.parse(sent) catch _ { panic("a bad sample") })
  now = Clock.monotonic()
  _ = shared_state.change(Shared, (state, tx) => state.forward(edit tx, bulletin, ["archive"], now))
}

fn next_circuit(door: net.Conn) -> net.Conn {
  :ok(circuit) = tasks.limit_waits(6s, () => Net.accept(door)) else panic("nobody dialed")
  circuit
}

// Reads until it has `size` bytes, or the switch has been silent for a second.
fn read_up_to(circuit: net.Conn, size: Size) -> Text {
  var bytes = List<u8>()
  while bytes.size < size
    and tasks.limit_waits(1s, () => Net.read(circuit, edit bytes, size - bytes.size)) is :ok(_) {}

  bytes.utf8_lossy()
}

fn play_peer(door: net.Conn, steps: [Step]) {
  var circuit = next_circuit(door), sent = "", position = 0
  for step in steps + [:hang_up] {
    match step {
      :send(count, size) => for _ in 0..=count % 16 {
        next = message(synop_heading, "{sent.size} ".pad_end(Int(size) * 55, '7'))
        queue_for_archive(next)
        sent.add(next)
      }
      :read(kilobytes) => {
        expected = sent[position..].first_bytes(Int(kilobytes) * 1000)
        expect read_up_to(circuit, expected.size) == expected
        position += expected.size
      }
      :hang_up => {
        acknowledged = sent.first_bytes(position + peer_buffer)
        position = (acknowledged.find_last('\x03') else -1) + 1
        break_connections(9001)
        circuit = next_circuit(door)
      }
    }

    _ = tasks.sleep(600ms)
  }

  expect read_up_to(circuit, sent.size + 1) == sent[position..]
}

test "each connection goes on from the first bulletin that wasn't acknowledged" (steps: Steps)
    with Network = fake_net.new_fake_network(fake_net.no_faults),
      Net = FakeNet {},
      Shared = shared_state.new(Exchange.new(["archive"], 32 << 20, 1h), Exchange.visit_tables) {
  door = net.listen("127.0.0.1", 9001)
  tasks.cancel_when(() => play_peer(door, steps), () => { _ = serve_peer(archive()) })
}
