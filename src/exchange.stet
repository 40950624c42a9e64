// The state that senders and peers share. It's edited in place, and isn't a shared_state, whose
// changes panic when memory is short. In a peer's task or the saver's, that would end the switch.
import tasks
import ./budget
import ./bulletins { Bulletin, Fingerprint }
import ./configuration { Peer, has_distinct_names }
import ./journals { Journal }
import ./outboxes { Capacity, Outbox, Queued, has_copy, is_waiting, revisions, routine }
import ./records { Entry, Record, Saved }
import ./repeats { History, Window, has_no_duplicates }

pub shared port Shared = Exchange {
  now,
  is_saved,
  forget_expired,
  weight,
  working_room,
  take_record,
  snapshot,
  count_waiting,
  next_batch,
  needs_sweep,
  is_repeat,
  forward,
  are_outboxes_empty,
  mark_written,
  settle,
  put_back,
  mark_missed,
  drop_stale,
}

const max_swept_at_once = 1000  // Dropping a whole outbox would hold up the other peers.
const outbox_filled = tasks.Notify.new()

// Wakes a stop that's waiting for the peers, when an outbox shrinks or a write ends.
pub const progress = tasks.Notify.new()

// Wakes the task that writes to this peer.
pub fn news_for(peer: Str) -> tasks.Notify { outbox_filled.derive_from_text(peer) }

pub type Exchange {
  outboxes: Map<Text, Outbox>,
  capacity: Capacity,
  history: History,
  journal: Journal? = none,
  clock_lead: Duration = 0s,
}

pub fn Exchange.new(peers: [Peer], capacity: Capacity, window: Window) -> Exchange {
  proved require has_distinct_names(peers)
  claim every peer in peers {
    result.outboxes.get(peer.name) is some(outbox)
      and outbox.contents.is_empty()
      and outbox.stale_limit == peer.stale_limit
  }

  claim result.capacity == capacity and result.history.window == window
  claim every fingerprint: Fingerprint { not result.history.sightings.has(fingerprint) }

  var empty = Map<Text, Outbox>()
  for peer in peers { empty.put(peer.name, Outbox.new(peer.stale_limit)) }

  Exchange { outboxes: empty, capacity, history: History.new(window) }
}

// An exchange that goes on from `saved`, and has a journal. `changes` are those that this start has
// made to `saved`, and that aren't in the folder yet.
pub fn Exchange.restored(
  peers: [Peer],
  capacity: Capacity,
  take saved: Saved,
  changes: [Entry],
) -> Exchange {
  proved require has_distinct_names(peers)
  claim result.capacity == capacity and identical(result.history, (old saved).history)

  // Each peer's whole backlog is waiting, in order, however small the outboxes now are.
  claim every peer in peers {
    result.outboxes.get(peer.name) is some(outbox)
      and outbox.contents == (old saved).backlogs.of_peer(peer.name)
      and outbox.stale_limit == peer.stale_limit
  }

  clock_lead = saved.time - Clock.monotonic()  // first, since filling the outboxes can take seconds

  // Each list is trimmed to what it holds, since budget.stet leaves a start no room for more.
  var filled = Map<Text, Outbox>()
  for peer in peers {
    var outbox = Outbox.new(peer.stale_limit)
    outbox.put_back(saved.backlogs.of_peer(peer.name))
    outbox.shrink_to_fit()
    filled.put(peer.name, outbox)
  }

  saved.backlogs.shrink_to_fit()
  Exchange {
    outboxes: filled,
    capacity,
    history: take saved.history,
    journal: Journal.new(take saved.backlogs, changes),
    clock_lead,
  }
}

// The switch's own clock, which is steady, and carries on from the run before.
pub fn Exchange.now(self) -> MonotonicTime { Clock.monotonic() + @clock_lead }

pub fn Exchange.is_saved(self) -> Bool { @journal is not none }

pub fn Exchange.forget_expired(edit self) { @history.forget_expired(@now()) }

// A rough measure, in bytes, of what's waiting and remembered.
pub fn Exchange.weight(self) -> Int {
  var total = @history.sightings.size * records.sighting_size
  for _, outbox in @outboxes { total += outbox.tally.bytes }

  total
}

pub fn Exchange.working_room(self) -> Int { budget.working_room(@outboxes, @history, @journal) }

// What has happened since this was last called, or none if there was no room to note it all.
pub fn Exchange.take_record(edit self) -> Record? {
  now = @now()
  edit journal = @journal else panic("only an exchange with a journal is saved")
  Record { entries: try journal.take_unsaved(), time: records.reading(now), date: Clock.now() }
}

// This copies the lists, and shares the bulletins.
pub fn Exchange.snapshot(self) -> Saved {
  journal = @journal else panic("only an exchange with a journal is saved")
  Saved { backlogs: journal.backlogs, history: @history, time: @now(), date: Clock.now() }
}

pub fn Exchange.count_waiting(self, peer: Str) -> Int { @outboxes[peer].size() }

pub fn Exchange.next_batch(self, peer: Str, size: Size) -> List<Queued> {
  @outboxes[peer].next_batch(size)
}

pub fn Exchange.needs_sweep(self, peer: Str, now: MonotonicTime) -> Bool {
  @outboxes[peer].needs_sweep(now)
}

// The peers that ask for a bulletin.
pub type Recipients { names: List<Text> }
  claim has_no_duplicates(@names)

pub fn Recipients.new(take names: List<Text>) -> Recipients {
  proved require has_no_duplicates(names)

  Recipients { names }
}

pub fn Exchange.is_repeat(
  self,
  bulletin: Frozen<Bulletin>,
  recipients: [Text],
  now: MonotonicTime,
) -> Bool {
  repeats.is_repeat(@history.recall(bulletin.fingerprint, now), recipients)
}

pub type Outcome = repeat | queued(missed_by: List<Text>)

// Whether the bulletin went once, at the end, into the outbox of each of these peers that had room,
// and no other outbox changed.
spec fn was_offered(
  earlier: Map<Text, Outbox>,
  later: Map<Text, Outbox>,
  queued: Queued,
  peers: [Text],
  capacity: Capacity,
) -> Bool {
  every peer: Text {
    if earlier.get(peer) is some(before) {
      later.get(peer) is some(after)
        and if peers.has(peer) and before.has_room_for(queued.bulletin, capacity) {
          after.contents == before.contents + [queued]
        } else {
          identical(after, before)
        }
    }
  }
}

spec fn lacks_room(
  boxes: Map<Text, Outbox>,
  peer: Text,
  bulletin: Bulletin,
  capacity: Capacity,
) -> Bool {
  boxes.get(peer) is some(outbox) and not outbox.has_room_for(bulletin, capacity)
}

// Queues a new bulletin for its recipients. A repeat is queued only for those that haven't had it,
// so sending it again mends a gap and gives nobody a second copy.
pub fn Exchange.forward(
  edit self,
  bulletin: Frozen<Bulletin>,
  recipients: Recipients,
  now: MonotonicTime,
) -> Outcome {
  spec earlier = (old @history).recall(bulletin.fingerprint, now)

  // A bulletin is owed to its recipients, except those that are remembered to have had it.
  spec had_it = if earlier is some(seen) { seen.had_by[..] } else { [] }
  spec owed_to = recipients.names.filter(peer => not had_it.has(peer))

  // The operator's settings stay as they were.
  claim @capacity == old @capacity and @history.window == old @history.window

  // A bulletin is dropped just when it's remembered and all of its recipients have had it.
  claim (result is :repeat)
    == (earlier is not none and every peer in recipients.names { had_it.has(peer) })

  // It's queued for each peer that's owed it and has room, and for no other. Its wait begins now.
  claim was_offered(old @outboxes, @outboxes, Queued { bulletin, at: now }, owed_to, @capacity)

  // Those that were owed it and had no room have missed it, and nobody else has.
  claim if result is :queued(missed_by) {
    every peer: Text {
      missed_by.has(peer)
        == (owed_to.has(peer) and lacks_room(old @outboxes, peer, bulletin, @capacity))
    }
  }

  // Afterward it's remembered from its first arrival, along with just the peers that have had it.
  claim @history.recall(bulletin.fingerprint, now) is some(seen)
    and seen.at == (earlier?.at else now)
    and every peer: Text {
      seen.had_by.has(peer)
        == (had_it.has(peer)
          or (recipients.names.has(peer)
            and not lacks_room(old @outboxes, peer, bulletin, @capacity)))
    }

  // What's remembered of other bulletins stays as it was, unless the history is full.
  claim every other: Fingerprint {
    if other != bulletin.fingerprint and not (old @history).is_full() {
      @history.recall(other, now) == (old @history).recall(other, now)
    }
  }

  recalled = @history.recall(bulletin.fingerprint, now)
  if repeats.is_repeat(recalled, recipients.names) { return :repeat }

  var had_by = List<Text>(), owed: List<Text> = copy recipients.names
  if recalled is some(sighting) {
    owed.retain(peer => not sighting.had_by.has(peer))
    had_by = sighting.had_by.value
  }

  queued = Queued { bulletin, at: now }
  missed_by = offer(edit @outboxes, queued, owed, @capacity)
  owed.retain(peer => not missed_by.has(peer))
  @history.record(bulletin.fingerprint, if had_by.is_empty() { owed } else { had_by + owed }, now)
  if edit @journal is some(journal) {
    journal.note_seen(bulletin.fingerprint, @history.sightings[bulletin.fingerprint].had_by, now)
    journal.note_queued(queued, owed)
  }

  :queued(missed_by)
}

// Adds a bulletin to these peers' outboxes, and returns the names of those that had no room.
fn offer(
  edit boxes: Map<Text, Outbox>,
  queued: Queued,
  peers: [Text],
  capacity: Capacity,
) -> List<Text> {
  proved require has_no_duplicates(peers)
  claim was_offered(old boxes, boxes, queued, peers, capacity)
  claim has_no_duplicates(result)
  claim every peer: Text {
    result.has(peer) == (peers.has(peer) and lacks_room(old boxes, peer, queued.bulletin, capacity))
  }

  var missed_by = List<Text>()
  for at, peer in peers {
    invariant was_offered(old boxes, boxes, queued, peers[..at], capacity)
    invariant every name: Text { boxes.has(name) == (old boxes).has(name) }
    invariant has_no_duplicates(missed_by)
    invariant every name: Text {
      missed_by.has(name)
        == (peers[..at].has(name) and lacks_room(old boxes, name, queued.bulletin, capacity))
    }

    prove not peers[..at].has(peer)
    edit outbox = boxes[peer]
    if outbox.has_room_for(queued.bulletin, capacity) {
      outbox.add(queued)
      news_for(peer).wake_all()
    } else {
      missed_by.push(peer)
    }
  }

  missed_by
}

pub fn Exchange.are_outboxes_empty(self) -> Bool {
  @outboxes.all((_, outbox) => outbox.size() == 0)
}

pub fn Exchange.mark_written(edit self, peer: Str, count: Size) {
  // Only that peer's oldest bulletins are taken away, and they're still remembered.
  claim (old @outboxes).get(peer) is some(before)
    and @outboxes.get(peer) is some(after)
    and after.contents == before.contents[count..]
  claim every other: Text {
    if other != peer { identical(@outboxes.get(other), (old @outboxes).get(other)) }
  }

  claim identical(@history, old @history)

  @outboxes[peer].remove_oldest(count)
  progress.wake_all()
}

// Notes that the oldest of the peer's bulletins that were written, or are being written, won't be
// put back. They were acknowledged, given up, or left to the system at a stop.
pub fn Exchange.settle(edit self, peer: Str, count: Size) {
  claim identical(@outboxes, old @outboxes) and identical(@history, old @history)

  if count > 0 and edit @journal is some(journal) { journal.note_settled(peer, count) }
}

// Returns bulletins that were written and didn't arrive to the peer's outbox, even if it's full.
pub fn Exchange.put_back(edit self, peer: Str, copies: [Queued]) {
  // They go ahead of all that came after them, for that peer alone, and are still remembered.
  claim (old @outboxes).get(peer) is some(before)
    and @outboxes.get(peer) is some(after)
    and after.contents == copies + before.contents
  claim every other: Text {
    if other != peer { identical(@outboxes.get(other), (old @outboxes).get(other)) }
  }

  claim identical(@history, old @history)

  @outboxes[peer].put_back(copies)
}

// Counts bulletins that left the peer's outbox as missed by it, so that a resend reaches it.
pub fn Exchange.mark_missed(edit self, peer: Str, bulletins: [Frozen<Bulletin>]) {
  // Nothing is sent again by itself, and the operator's settings stay as they were.
  claim identical(@outboxes, old @outboxes)
  claim @capacity == old @capacity and @history.window == old @history.window

  // No bulletin is remembered for any more or less time.
  claim every fingerprint: Fingerprint {
    @history.sightings.get(fingerprint)?.at == (old @history).sightings.get(fingerprint)?.at
  }

  // That peer alone comes to be owed them, except for any that it has a copy of waiting.
  claim @outboxes.get(peer) is some(outbox) and every fingerprint: Fingerprint, name: Text {
    @history.is_owed(fingerprint, name)
      == ((old @history).is_owed(fingerprint, name)
        or (name == peer
          and @history.sightings.has(fingerprint)
          and has_copy(bulletins, fingerprint)
          and not is_waiting(outbox.contents, fingerprint)))
  }

  lost = @outboxes[peer].lacking(bulletins).keys()
  @history.mark_missed(lost, peer)
  if edit @journal is some(journal) { journal.note_missed(peer, lost) }
}

// Drops what has gone stale for the peer, and returns how many that was. It mustn't be called while
// a write holds that outbox.
pub fn Exchange.drop_stale(edit self, peer: Str, now: MonotonicTime) -> Size {
  spec before = (old @outboxes)[peer]

  // Only the routine ones among that peer's oldest bulletins go, and the rest stay in order.
  claim @outboxes.get(peer) is some(after)
    and after.passed_over + result <= before.contents.size
    and after.contents
      == revisions(before.contents[..after.passed_over + result])
        + before.contents[after.passed_over + result..]
    and after.contents.size == before.contents.size - result
  claim every other: Text {
    if other != peer { identical(@outboxes.get(other), (old @outboxes).get(other)) }
  }

  // No peer is left with a wrong report for want of its correction or amendment.
  claim revisions(@outboxes[peer].contents) == revisions(before.contents)

  // None goes before its time, or if the peer has no limit.
  claim every queued in routine(before.contents[..@outboxes[peer].passed_over + result]) {
    before.stale_limit is some(limit) and now - queued.at >= limit
  }

  // Behind the corrections and amendments that were passed over, the next hasn't waited its limit,
  // unless there were too many for one call.
  claim @outboxes.get(peer) is some(after)
    and if after.passed_over + result < before.passed_over + max_swept_at_once
        and after.contents.get(after.passed_over) is some(next) {
          not after.is_overdue(next, now)
        }

  // That peer alone comes to be owed them, except for any that it has a later copy of waiting.
  claim @outboxes.get(peer) is some(after) and every fingerprint: Fingerprint, name: Text {
    @history.is_owed(fingerprint, name)
      == ((old @history).is_owed(fingerprint, name)
        or (name == peer
          and @history.sightings.has(fingerprint)
          and is_waiting(routine(before.contents[..after.passed_over + result]), fingerprint)
          and not is_waiting(after.contents, fingerprint)))
  }

  edit outbox = @outboxes[peer]
  sweep = outbox.remove_stale(now, max_swept_at_once)
  stale = sweep.stale.map(queued => queued.bulletin)
  lost = outbox.lacking(stale)
  @history.mark_missed(lost.keys(), peer)
  if edit @journal is some(journal) { journal.note_sweep(peer, sweep, lost) }
  progress.wake_all()
  stale.size
}
