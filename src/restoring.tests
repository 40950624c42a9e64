import server/scenarios
import ./configuration
import ./outboxes { Queued }
import ./fixtures { parsed }
import ./samples { message, synop_heading }
import ./scenes { PeerSetup, Setup, peer_a, peer_b }

with scenarios

// Peer c keeps everything.
const setup = Setup {
  peers: [
    PeerSetup { ..peer_a, stale_seconds: "10" },
    PeerSetup { ..peer_b, stale_seconds: "60" },
    PeerSetup { name: "c", port: 9003 },
  ],
}

// Bulletins that came together. Some are more than one sweep looks at.
data Burst { size: u8, is_correction: Bool, seconds_to_next: u8 }

type Bursts = List<Burst> where it.size <= 5

fn check_start(bursts: [Burst]) {
  config = configuration.load()
  names = config.peers.map(peer => peer.name)
  var saved = Saved.empty(config.repeat_window), sent = List<Queued>()
  for burst in bursts {
    heading = if burst.is_correction { "{synop_heading} CCA" } else { "{synop_heading}" }
    for _ in 0..=Int(burst.size) * 5 {
      bulletin = parsed(message(heading, "{sent.size}"))
      at = records.reading(saved.time)
      saved.apply(:seen(bulletin.fingerprint, Frozen.of(names), at))
      saved.apply(:queued_at(bulletin, names, at))
      sent.push(Queued { bulletin, at: saved.time })
    }

    saved.time += 1s * (burst.seconds_to_next % 40)
  }

  now = saved.time
  restored = restore(saved, config).0
  for (peer, limit) in [("a", 10s), ("b", 60s), ("c", forever)] {
    fresh =
      sent.filter(queued => now - queued.at < limit or queued.bulletin.heading.marker == "CCA")
    expect restored.next_batch(peer, 1 << 30) == fresh
    expect sent.filter(queued => restored.is_repeat(queued.bulletin, [peer], now)) == fresh
  }
}

test "what's stale at the start is dropped and missed before the switch listens" (bursts: Bursts) {
  scenarios.run(
    () => {
      with sweeping.Drops = sweeping.DropLog.new() { check_start(bursts) }
      0
    },
    autostart: false,
    files: [("switch.json", setup.configuration())],
    () => {
      expect scenarios.run_command(setup.arguments()).exit_code == 0
    },
  )
}
