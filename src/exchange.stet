// The state that senders and peers share. A change runs on a draft, so a panic can't leave a
// bulletin with only some of its peers.
import shared_state { SharedState, Table, Tx, Visitor }
import tasks
import ./bulletins { Bulletin }
import ./outboxes { Capacity, Outbox }

pub shared port Shared = SharedState<Exchange>

const outbox_filled = tasks.Notify.new()

// Wakes the task that writes to this peer.
pub fn news_for(peer: Str) -> tasks.Notify { outbox_filled.derive_from_text(peer) }

pub type Exchange { outboxes: Table<Text, Outbox>, capacity: Capacity }

pub fn Exchange.new(peers: [Text], capacity: Capacity) -> Exchange {
  var empty = Table<Text, Outbox>()
  for peer in peers { empty.put(peer, Outbox.new()) }

  Exchange { outboxes: empty, capacity }
}

pub fn Exchange.visit_tables(edit self, edit visitor: Visitor) {
  @outboxes.visit_with_rows(edit visitor, Outbox.visit_tables)
}

pub fn Exchange.outbox(self, peer: Str) -> read Outbox { @outboxes.at(peer) }

// Adds a bulletin to the recipients' outboxes, and returns the names of those that had no room.
pub fn Exchange.forward(
  edit self,
  edit tx: Tx,
  bulletin: Frozen<Bulletin>,
  recipients: [Text],
) -> List<Text> {
  var missed = List<Text>()
  for peer in recipients {
    edit outbox = @outboxes.at_to_edit(peer)
    if outbox.has_room_for(bulletin, @capacity) {
      outbox.add(bulletin)
      tx.wake_all(news_for(peer))
    } else {
      missed.push(peer)
    }
  }

  missed
}

pub fn Exchange.mark_written(edit self, peer: Str, count: Size) {
  @outboxes.at_to_edit(peer).remove_oldest(count)
}
