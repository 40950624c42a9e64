// The switch's own values, for the tests that call a module directly.
import settings
import ./bulletins { Bulletin }
import ./configuration { Peer }
import ./outboxes { StaleLimit }
import ./patterns { Selection }

pub fn parsed(sample: Str) -> Frozen<Bulletin> {
  Frozen.of(bulletins.parse(sample) catch _ { panic("a bad sample") })
}

// It has no patterns, since these tests name a bulletin's recipients themselves.
pub fn peer_named(name: Str, stale_limit: StaleLimit? = none) -> Peer {
  address = settings.parse_peer("127.0.0.1:9001") else panic("a bad address")
  Peer { name, address, selection: Selection { headings: [], exceptions: [] }, stale_limit }
}
