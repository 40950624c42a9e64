// The state that senders and peers share. It's edited in place, and isn't a shared_state, whose
// changes panic when memory is short. In a peer's task or the saver's, that would end the switch.
import tasks
import ./budget
import ./bulletins { Bulletin, Fingerprint }
import ./configuration { Peer, has_distinct_names }
import ./journals { Journal }
import ./outboxes { Capacity, Outbox, Queued, has_copy, is_waiting, revisions, routine }
import ./records { Entry, Record, Saved }
import ./repeats { History, Window, has_no_duplicates }

part exchange/incoming, exchange/outgoing, exchange/saved, exchange/stale

pub shared port Shared = Exchange {
  // The clock and the memory budget, in this file.
  now,
  working_room,
  forget_expired,

  // Routing, in exchange/incoming.stet.
  is_repeat,
  forward,

  // Delivering and stopping, in exchange/outgoing.stet.
  count_waiting,
  are_outboxes_empty,
  next_batch,
  mark_written,
  settle,
  put_back,
  mark_missed,

  // Sweeping, in exchange/stale.stet.
  needs_sweep,
  drop_stale,

  // Saving, in exchange/saved.stet.
  is_saved,
  weight,
  take_record,
  snapshot,
}

const outbox_filled = tasks.Notify.new()

// Wakes a stop that's waiting for the peers, when an outbox shrinks or a write ends.
pub const progress = tasks.Notify.new()

// Wakes the task that writes to this peer.
pub fn news_for(peer: Str) -> tasks.Notify { outbox_filled.derive_from_text(peer) }

pub type Exchange {
  outboxes: Map<Text, Outbox>,
  capacity: Capacity,
  history: History,
  journal: Journal? = none,
  clock_lead: Duration = 0s,
}

pub fn Exchange.new(peers: [Peer], capacity: Capacity, window: Window) -> Exchange {
  proved require has_distinct_names(peers)
  claim every peer in peers {
    result.outboxes.get(peer.name) is some(outbox)
      and outbox.contents.is_empty()
      and outbox.stale_limit == peer.stale_limit
  }

  claim result.capacity == capacity and result.history.window == window
  claim every fingerprint: Fingerprint { not result.history.sightings.has(fingerprint) }

  var empty = Map<Text, Outbox>()
  for peer in peers { empty.put(peer.name, Outbox.new(peer.stale_limit)) }

  Exchange { outboxes: empty, capacity, history: History.new(window) }
}

// The switch's own clock, which is steady, and carries on from the run before.
pub fn Exchange.now(self) -> MonotonicTime { Clock.monotonic() + @clock_lead }

pub fn Exchange.forget_expired(edit self) { @history.forget_expired(@now()) }

pub fn Exchange.working_room(self) -> Int { budget.working_room(@outboxes, @history, @journal) }
