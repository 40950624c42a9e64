// The bulletins that one peer has yet to be sent, oldest first.
import ./bulletins { Bulletin, Fingerprint }
import ./gap_queues { GapQueue }
import ./shrinking { Peak }
import ./tallies { Tally }

pub const batch_size = 64 << 10

// In bytes. A terabyte is more than any machine that runs this has.
pub type Capacity = Int where 1 <= it <= 1 << 40

// How long a bulletin may wait for a peer.
pub type StaleLimit = Duration where 1s <= it <= 648h

// A peer's copy of a bulletin, and when its wait began, by the switch's clock.
pub data Queued { bulletin: Frozen<Bulletin>, at: MonotonicTime }

pub type Outbox {
  waiting: GapQueue<Queued> = GapQueue.new(),
  pub readonly stale_limit: StaleLimit?,

  // How many of the oldest are corrections and amendments that `remove_stale` needn't look at
  // again.
  pub readonly passed_over: Size = 0,

  pub readonly tally: Tally,
  peak: Peak = Peak.new(),
  pub readonly contents: ProofOnly<List<Queued>> = proof_only([]),  // `waiting`, in order
}
  claim @waiting.items() == @contents
  claim @passed_over <= @contents.size
    and every place in 0..@passed_over { @contents[place].bulletin.heading.is_revision() }

  // The count of bytes can't drift, so an outbox that has been written out has room again.
  claim @tally.bytes == @contents.sum(queued => queued.bulletin.message.size)

  // Copies are only counted if there's a stale limit, since `lacking` is then asked too often to
  // search them all.
  claim (@tally.copies is none) == (@stale_limit is none)
  claim if @tally.copies is some(counts) {
    every fingerprint: Fingerprint {
      (counts.get(fingerprint) else 0)
        == @contents.count(queued => queued.bulletin.fingerprint == fingerprint)
    }
  }

  claim every method { @stale_limit == old @stale_limit }

pub fn Outbox.new(stale_limit: StaleLimit?) -> Outbox {
  claim result.contents.is_empty() and result.stale_limit == stale_limit

  Outbox { stale_limit, tally: Tally.new(counts_copies: stale_limit is not none) }
}

pub fn Outbox.size(self) -> Int {
  claim result == @contents.size

  @waiting.size()
}

// Corrections and amendments have as much room again, which routine bulletins can't use up.
pub fn Outbox.has_room_for(self, bulletin: Bulletin, capacity: Capacity) -> Bool {
  claim if @tally.bytes < capacity { result }
  claim if bulletin.heading.is_revision() and @tally.bytes < 2 * capacity { result }
  claim if not bulletin.heading.is_revision() and @tally.bytes >= capacity { not result }
  claim if @tally.bytes >= 2 * capacity { not result }

  // A peer that's up to date can be sent a bulletin of any size.
  claim if @contents.is_empty() { result }

  @tally.bytes < if bulletin.heading.is_revision() { 2 * capacity } else { capacity }
}

pub fn Outbox.add(edit self, take queued: Queued) {
  claim @contents == old @contents + [old queued]

  @contents = proof_only(@contents + [queued])
  @tally.add(queued.bulletin)
  @waiting.push_back(queued)
}

pub fn Outbox.put_back(edit self, copies: [Queued]) {
  claim @contents == copies + old @contents

  for at in reverse 0..copies.size { @add_first(copies[at]) }
}

fn Outbox.add_first(edit self, take queued: Queued) {
  claim @contents == [old queued] + old @contents

  @contents = proof_only([queued] + @contents)
  @tally.add(queued.bulletin)
  @waiting.push_front(queued)
  @passed_over = 0
}

// The oldest bulletins, until they add up to `size` bytes. They stay here until they're written.
pub fn Outbox.next_batch(self, size: Size) -> List<Queued> {
  claim result.is_prefix_of(@contents)
  claim if size > 0 and not @contents.is_empty() { not result.is_empty() }

  var batch = List<Queued>(), total = 0
  while total < size and @waiting.get(batch.size) is some(queued) {
    total += queued.bulletin.message.size
    batch.push(queued)
  }

  batch
}

// Whether it has waited its limit. That makes it stale, unless it's a correction or an amendment.
pub spec fn Outbox.is_overdue(self, queued: Queued, now: MonotonicTime) -> Bool {
  @stale_limit is some(limit) and now - queued.at >= limit
}

// Whether `remove_stale` has anything to look at.
pub fn Outbox.needs_sweep(self, now: MonotonicTime) -> Bool {
  claim result == (@contents.get(@passed_over) is some(next) and @is_overdue(next, now))

  @next_overdue(now) is not none
}

fn Outbox.next_overdue(self, now: MonotonicTime) -> read Queued? {
  limit = try @stale_limit
  queued = try @waiting.get(@passed_over)
  if now - queued.at >= limit { queued } else { none }
}

// What one call of `remove_stale` did.
pub data Sweep {
  stale: List<Queued>,
  looked_at: Size,  // those, and the corrections and amendments that it passed over
  left: Size,       // how many are behind the last of them
}

// Looks at the next bulletins, up to the first that isn't overdue, and `max_count` at most. Removes
// the stale ones, and passes over the rest.
pub fn Outbox.remove_stale(edit self, now: MonotonicTime, max_count: Size) -> Sweep {
  claim was_swept(old self, self, result.stale, now)
  claim revisions(@contents) == revisions(old @contents) by {
    sweeping_keeps_revisions(old @contents, @passed_over + result.stale.size)
  }

  claim if @passed_over + result.stale.size < old @passed_over + max_count { not @needs_sweep(now) }

  start = @passed_over
  var dropped = List<Queued>()
  for seen in 0..max_count {
    invariant was_swept(old self, self, dropped, now)
    invariant @passed_over + dropped.size == old @passed_over + seen

    next = @next_overdue(now) else break
    if next.bulletin.heading.is_revision() {
      @passed_over += 1
    } else {
      dropped.push(@remove(@passed_over))
    }
  }

  looked_at = @passed_over - start + dropped.size
  Sweep { stale: dropped, looked_at, left: @size() - @passed_over }
}

// Whether a run of the oldest bulletins has lost just its routine ones, which were all overdue.
pub spec fn was_swept(
  before: Outbox,
  after: Outbox,
  dropped: [Queued],
  now: MonotonicTime,
) -> Bool {
  end = after.passed_over + dropped.size
  before.passed_over <= after.passed_over
    and end <= before.contents.size
    and after.contents == revisions(before.contents[..end]) + before.contents[end..]
    and revisions(before.contents[..end]).size == after.passed_over
    and dropped == routine(before.contents[..end])
    and every queued in dropped { before.is_overdue(queued, now) }
}

pub spec fn has_copy(bulletins: [Frozen<Bulletin>], fingerprint: Fingerprint) -> Bool {
  any bulletin in bulletins { bulletin.fingerprint == fingerprint }
}

pub spec fn is_waiting(copies: [Queued], fingerprint: Fingerprint) -> Bool {
  any queued in copies { queued.bulletin.fingerprint == fingerprint }
}

pub spec fn revisions(copies: [Queued]) -> [Queued] {
  copies.filter(queued => queued.bulletin.heading.is_revision())
}

pub spec fn routine(copies: [Queued]) -> [Queued] {
  copies.filter(queued => not queued.bulletin.heading.is_revision())
}

proof fn sweeping_keeps_revisions(copies: [Queued], end: Int) {
  require 0 <= end <= copies.size
  claim revisions(revisions(copies[..end]) + copies[end..]) == revisions(copies)
}

// Which of these bulletins have no copy waiting here. One that was sent can have, if it came again
// after it had been forgotten.
pub fn Outbox.lacking(self, bulletins: [Frozen<Bulletin>]) -> Set<Fingerprint> {
  claim every fingerprint: Fingerprint {
    result.has(fingerprint)
      == (has_copy(bulletins, fingerprint) and not is_waiting(@contents, fingerprint))
  }

  var absent = Set.of(bulletins.map(bulletin => bulletin.fingerprint))
  if @tally.copies is some(counts) {
    absent.retain(fingerprint => (counts.get(fingerprint) else 0) == 0)
    return absent
  }

  for at in 0..@size() {
    invariant every fingerprint: Fingerprint {
      absent.has(fingerprint)
        == (has_copy(bulletins, fingerprint) and not is_waiting(@contents[..at], fingerprint))
    }

    queued = @waiting.get(at) else panic("it's one of those that are waiting")
    absent.swap_remove(queued.bulletin.fingerprint)
  }

  absent
}

pub fn Outbox.remove_oldest(edit self, count: Size) {
  claim count <= old @contents.size and @contents == (old @contents)[count..]

  for removed in 0..count {
    invariant removed <= old @contents.size and @contents == (old @contents)[removed..]

    @remove(0)
  }
}

fn Outbox.remove(edit self, place: Size) -> ignorable Queued {
  claim place < (old @contents).size and result == (old @contents)[place]
  claim @contents == (old @contents)[..place] + (old @contents)[place + 1..]
  claim @passed_over == old @passed_over - if place < old @passed_over { 1 } else { 0 }

  removed = @waiting.remove(place)
  @tally.remove(removed.bulletin)
  if place < @passed_over { @passed_over -= 1 }
  @contents = proof_only(@contents[..place] + @contents[place + 1..])
  if @peak.has_fallen_to(@waiting.size()) { @shrink_to_fit() }
  removed
}

pub fn Outbox.shrink_to_fit(edit self) {
  claim @contents == old @contents and @passed_over == old @passed_over

  @waiting.shrink_to_fit()
  @tally.shrink_to_fit()
}
