// The state that senders and peers share. A change runs on a draft, so a panic can't leave a
// bulletin with only some of its peers.
import shared_state { SharedState, Table, Tx, Visitor }
import tasks
import ./bulletins { Bulletin }
import ./outboxes { Capacity, Outbox }
import ./repeats { Memory, Window }

pub shared port Shared = SharedState<Exchange>

const max_remembered = 1_000_000
const outbox_filled = tasks.Notify.new()
pub const batch_written = tasks.Notify.new()

// Wakes the task that writes to this peer.
pub fn news_for(peer: Str) -> tasks.Notify { outbox_filled.derive_from_text(peer) }

pub type Exchange { outboxes: Table<Text, Outbox>, capacity: Capacity, memory: Memory }

pub fn Exchange.new(peers: [Text], capacity: Capacity, window: Window) -> Exchange {
  var empty = Table<Text, Outbox>()
  for peer in peers { empty.put(peer, Outbox.new()) }

  Exchange { outboxes: empty, capacity, memory: Memory.new(window, max_remembered) }
}

pub fn Exchange.visit_tables(edit self, edit visitor: Visitor) {
  @outboxes.visit_with_rows(edit visitor, Outbox.visit_tables)
  @memory.visit_tables(edit visitor)
}

pub fn Exchange.outbox(self, peer: Str) -> read Outbox { @outboxes.at(peer) }

pub type Outcome = repeat | queued(missed_by: List<Text>)

// Queues a new bulletin for its recipients. A repeat is queued only for those that missed it, so
// sending it again mends a gap and gives nobody a second copy.
pub fn Exchange.forward(
  edit self,
  edit tx: Tx,
  bulletin: Frozen<Bulletin>,
  recipients: [Text],
  now: MonotonicTime,
) -> Outcome {
  spec earlier = (old @memory).recall(bulletin.fingerprint, now)

  // A bulletin is dropped just when it's remembered and every peer has had it.
  claim (result is :repeat) == (earlier is some(seen) and seen.missed_by.is_empty())

  // A repeat doesn't reach a peer that has had it, and a new one reaches only its recipients.
  claim every peer: Text {
    if not (if earlier is some(seen) { seen.missed_by.has(peer) } else { recipients.has(peer) }) {
      identical(@outboxes.get(peer), (old @outboxes).get(peer))
    }
  }

  // A new bulletin is added for each recipient that has room for it.
  claim every peer in recipients {
    if earlier is none
        and (old @outboxes).get(peer) is some(before)
        and before.has_room_for(bulletin, @capacity) {
      @outboxes.get(peer) is some(after)
        and after.bytes_waiting >= before.bytes_waiting + bulletin.message.size
    }
  }

  // Afterward it's remembered, along with the peers that are still owed it.
  claim if result is :queued(missed_by) {
    @memory.recall(bulletin.fingerprint, now) is some(seen) and seen.missed_by == missed_by
  }

  owed: List<Text> = match @memory.recall(bulletin.fingerprint, now) {
    some(sighting) if sighting.missed_by.is_empty() => return :repeat
    some(sighting) => copy sighting.missed_by
    none => copy recipients
  }

  missed_by = offer(edit @outboxes, edit tx, bulletin, owed, @capacity)
  @memory.record(bulletin.fingerprint, missed_by, now)
  :queued(missed_by)
}

// Adds a bulletin to these peers' outboxes, and returns the names of those that had no room.
fn offer(
  edit boxes: Table<Text, Outbox>,
  edit tx: Tx,
  bulletin: Frozen<Bulletin>,
  peers: [Text],
  capacity: Capacity,
) -> List<Text> {
  var missed_by = List<Text>()
  for at, peer in peers {
    invariant every name: Text {
      if (old boxes).get(name) is some(before) {
        boxes.get(name) is some(after)
          and if peers[..at].has(name) and before.has_room_for(bulletin, capacity) {
            after.bytes_waiting >= before.bytes_waiting + bulletin.message.size
          } else {
            identical(after, before)
          }
      }
    }

    edit outbox = boxes.at_to_edit(peer)
    if outbox.has_room_for(bulletin, capacity) {
      outbox.add(bulletin)
      tx.wake_all(news_for(peer))
    } else {
      missed_by.push(peer)
    }
  }

  missed_by
}

pub fn Exchange.mark_written(edit self, edit tx: Tx, peer: Str, count: Size) {
  @outboxes.at_to_edit(peer).remove_oldest(count)
  tx.wake_all(batch_written)
}
