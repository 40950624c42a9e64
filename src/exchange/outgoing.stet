// Gives a peer its bulletins, and notes what became of them.
part of exchange

pub fn Exchange.count_waiting(self, peer: Str) -> Int { @outboxes[peer].size() }

pub fn Exchange.are_outboxes_empty(self) -> Bool {
  @outboxes.all((_, outbox) => outbox.size() == 0)
}

pub fn Exchange.next_batch(self, peer: Str, size: Size) -> List<Queued> {
  @outboxes[peer].next_batch(size)
}

pub fn Exchange.mark_written(edit self, peer: Str, count: Size) {
  // Only that peer's oldest bulletins are taken away, and they're still remembered.
  claim (old @outboxes).get(peer) is some(before)
    and @outboxes.get(peer) is some(after)
    and after.contents == before.contents[count..]
  claim every other: Text {
    if other != peer { identical(@outboxes.get(other), (old @outboxes).get(other)) }
  }

  claim identical(@history, old @history)

  @outboxes[peer].remove_oldest(count)
  progress.wake_all()
}

// Notes that the oldest of the peer's bulletins that were written, or are being written, won't be
// put back. They were acknowledged, given up, or left to the system at a stop.
pub fn Exchange.settle(edit self, peer: Str, count: Size) {
  claim identical(@outboxes, old @outboxes) and identical(@history, old @history)

  if count > 0 and edit @journal is some(journal) { journal.note_settled(peer, count) }
}

// Returns bulletins that were written and didn't arrive to the peer's outbox, even if it's full.
pub fn Exchange.put_back(edit self, peer: Str, copies: [Queued]) {
  // They go ahead of all that came after them, for that peer alone, and are still remembered.
  claim (old @outboxes).get(peer) is some(before)
    and @outboxes.get(peer) is some(after)
    and after.contents == copies + before.contents
  claim every other: Text {
    if other != peer { identical(@outboxes.get(other), (old @outboxes).get(other)) }
  }

  claim identical(@history, old @history)

  @outboxes[peer].put_back(copies)
}

// Counts bulletins that left the peer's outbox as missed by it, so that a resend reaches it.
pub fn Exchange.mark_missed(edit self, peer: Str, bulletins: [Frozen<Bulletin>]) {
  // Nothing is sent again by itself, and the operator's settings stay as they were.
  claim identical(@outboxes, old @outboxes)
  claim @capacity == old @capacity and @history.window == old @history.window

  // No bulletin is remembered for any more or less time.
  claim every fingerprint: Fingerprint {
    @history.sightings.get(fingerprint)?.at == (old @history).sightings.get(fingerprint)?.at
  }

  // That peer alone comes to be owed them, except for any that it has a copy of waiting.
  claim @outboxes.get(peer) is some(outbox) and every fingerprint: Fingerprint, name: Text {
    @history.is_owed(fingerprint, name)
      == ((old @history).is_owed(fingerprint, name)
        or (name == peer
          and @history.sightings.has(fingerprint)
          and has_copy(bulletins, fingerprint)
          and not is_waiting(outbox.contents, fingerprint)))
  }

  lost = @outboxes[peer].lacking(bulletins).keys()
  @history.mark_missed(lost, peer)
  if edit @journal is some(journal) { journal.note_missed(peer, lost) }
}
