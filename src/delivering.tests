import fake_net { FakeNet, Network }
import settings
import ./exchange { Exchange }
import ./patterns { Selection }

fn archive() -> Peer {
  address = settings.parse_peer("127.0.0.1:9001") else panic("a bad address")
  Peer { name: "archive", address, selection: Selection { headings: [], exceptions: [] } }
}

test "a dial that gets no answer for ten seconds is followed by another at once"
    with Network = fake_net.new_fake_network(fake_net.no_faults),
      Net = FakeNet {},
      Shared = shared_state.new(Exchange.new(["archive"], 1, 1h), Exchange.visit_tables) {
  Network.set_recording(true)
  Network.dials(9001, 0, [:silent])
  _ = tasks.limit_waits(3m, () => serve_peer(archive()))
  dials = Network.recorded_events().filter(event => event.kind is :silent)
  expect dials.size >= 17
  for i in 1..dials.size { expect dials[i].at - dials[i - 1].at <= 10_300 }
}
