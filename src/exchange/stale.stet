// Drops the bulletins that have waited too long. sweeping.stet decides when.
part of exchange

const max_swept_at_once = 1000  // Dropping a whole outbox would hold up the other peers.

pub fn Exchange.needs_sweep(self, peer: Str, now: MonotonicTime) -> Bool {
  @outboxes[peer].needs_sweep(now)
}

// Drops what has gone stale for the peer, and returns how many that was. It mustn't be called while
// a write holds that outbox.
pub fn Exchange.drop_stale(edit self, peer: Str, now: MonotonicTime) -> Size {
  spec before = (old @outboxes)[peer]

  // Only the routine ones among that peer's oldest bulletins go, and the rest stay in order.
  claim @outboxes.get(peer) is some(after)
    and after.passed_over + result <= before.contents.size
    and after.contents
      == revisions(before.contents[..after.passed_over + result])
        + before.contents[after.passed_over + result..]
    and after.contents.size == before.contents.size - result
  claim every other: Text {
    if other != peer { identical(@outboxes.get(other), (old @outboxes).get(other)) }
  }

  // No peer is left with a wrong report for want of its correction or amendment.
  claim revisions(@outboxes[peer].contents) == revisions(before.contents)

  // None goes before its time, or if the peer has no limit.
  claim every queued in routine(before.contents[..@outboxes[peer].passed_over + result]) {
    before.stale_limit is some(limit) and now - queued.at >= limit
  }

  // Behind the corrections and amendments that were passed over, the next hasn't waited its limit,
  // unless there were too many for one call.
  claim @outboxes.get(peer) is some(after)
    and if after.passed_over + result < before.passed_over + max_swept_at_once
        and after.contents.get(after.passed_over) is some(next) {
          not after.is_overdue(next, now)
        }

  // That peer alone comes to be owed them, except for any that it has a later copy of waiting.
  claim @outboxes.get(peer) is some(after) and every fingerprint: Fingerprint, name: Text {
    @history.is_owed(fingerprint, name)
      == ((old @history).is_owed(fingerprint, name)
        or (name == peer
          and @history.sightings.has(fingerprint)
          and is_waiting(routine(before.contents[..after.passed_over + result]), fingerprint)
          and not is_waiting(after.contents, fingerprint)))
  }

  edit outbox = @outboxes[peer]
  sweep = outbox.remove_stale(now, max_swept_at_once)
  stale = sweep.stale.map(queued => queued.bulletin)
  lost = outbox.lacking(stale)
  @history.mark_missed(lost.keys(), peer)
  if edit @journal is some(journal) { journal.note_sweep(peer, sweep, lost) }
  progress.wake_all()
  stale.size
}
