// Notes each change to the exchange until it's saved. A switch with no data folder has no journal.
import shared_state { Queue, Visitor }
import ./backlogs { Backlogs }
import ./bulletins { Bulletin }
import ./records { Entry }

pub type Journal { pub readonly backlogs: Backlogs, unsaved: Queue<Entry> = Queue() }

pub fn Journal.new(take backlogs: Backlogs) -> Journal { Journal { backlogs } }

pub fn Journal.visit_tables(edit self, edit visitor: Visitor) {
  @backlogs.visit_tables(edit visitor)
  @unsaved.visit(edit visitor)
}

pub fn Journal.note_queued(edit self, bulletin: Frozen<Bulletin>, peers: [Text]) {
  if peers.is_empty() { return }
  @backlogs.add(bulletin, peers)
  @unsaved.push_back(:queued(bulletin, peers))
}

pub fn Journal.note_settled(edit self, peer: Str, count: Size) {
  @backlogs.remove_oldest(peer, count)
  @unsaved.push_back(:settled(peer, count))
}

// Oldest first.
pub fn Journal.take_unsaved(edit self) -> List<Entry> {
  var entries = List<Entry>()
  while @unsaved.pop_front() is some(entry) { entries.push(entry) }

  entries
}
