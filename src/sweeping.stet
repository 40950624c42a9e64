// Drops the peers' stale bulletins, whether they're up or down, and logs how many.
import tasks
import ./configuration { Peer }
import ./exchange { Exchange, Shared }
import ./outboxes { Queued }
import ./writing { Writes }

const sweep_interval = 100ms
const time_between_lines = 1m

pub shared port Drops = DropLog { note, take_due, take_unlogged }

// The drops that have yet to be logged. Those of a start wait here until the switch is listening.
pub type DropLog { by_peer: Map<Text, PeerDrops> = Map() }

type PeerDrops { unlogged: Int = 0, next_line: MonotonicTime = MonotonicTime.distant_past() }

pub fn DropLog.new() -> DropLog { DropLog {} }

fn DropLog.note(edit self, peer: Str, count: Size) {
  @by_peer.get_or_insert(peer, PeerDrops {}).unlogged += count
}

fn DropLog.take_due(edit self, peer: Str, now: MonotonicTime) -> Int {
  edit drops = @by_peer.get(peer) else return 0
  drops.take_due(now)
}

fn DropLog.take_unlogged(edit self, peer: Str) -> Int {
  edit drops = @by_peer.get(peer) else return 0
  drops.take_unlogged()
}

// The count to log now, which is 0 if it's too soon for another line.
fn PeerDrops.take_due(edit self, now: MonotonicTime) -> Int {
  // Each drop is logged once.
  claim result + @unlogged == old @unlogged

  if @unlogged == 0 or now < @next_line { return 0 }
  @next_line = now + time_between_lines
  @take_unlogged()
}

fn PeerDrops.take_unlogged(edit self) -> Int { replace(edit @unlogged, 0) }

// Drops all that's stale at the start. This comes before the switch listens, as it can take
// seconds, in which a resend would be taken for a repeat and new bulletins would go stale behind
// the old.
pub fn catch_up(edit restored: Exchange, peers: [Peer]) {
  loop {
    now = restored.now()
    for peer in peers {
      while restored.needs_sweep(peer.name, now) {
        Drops.note(peer.name, restored.drop_stale(peer.name, now))
      }
    }

    // More may have gone stale meanwhile.
    if restored.now() - now < sweep_interval { return }
  }
}

// Runs until it's canceled.
pub fn keep_sweeping(peer: Peer) {
  interval = if peer.stale_limit is none { forever } else { sweep_interval }
  sweep(peer.name)
  while tasks.sleep(interval) is :woke { sweep(peer.name) }
}

// How long a batch that begins with `oldest` may hold up the peer's sweeps.
pub fn patience(peer: Peer, oldest: Queued) -> Duration {
  limit = peer.stale_limit else return forever
  waited = Shared.now() - oldest.at
  max(limit - waited, sweep_interval)
}

pub fn sweep(peer: Str) {
  drop_in_portions(peer)
  log(peer, Drops.take_due(peer, Clock.monotonic()))
}

// The last sweep, at a stop.
pub fn finish(peer: Str) {
  tasks.uncanceled(forever, () => drop_in_portions(peer))
  log(peer, Drops.take_unlogged(peer))
}

// Other tasks run between the portions, but not after the last.
fn drop_in_portions(peer: Str) {
  loop {
    now = Shared.now()
    if not can_sweep(peer, now) { return }
    Drops.note(peer, Shared.drop_stale(peer, now))
    if not can_sweep(peer, now) or tasks.sleep(0s) is not :woke { return }
  }
}

fn can_sweep(peer: Str, now: MonotonicTime) -> Bool {
  Shared.needs_sweep(peer, now) and not Writes.holds_outbox(peer)
}

fn log(peer: Str, count: Int) {
  if count > 0 { Log.line("peer {peer}: bulletins dropped as stale: {count}") }
}
