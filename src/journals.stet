// Notes each change to the exchange until it's saved. A switch with no data folder has no journal.
import shared_state { Queue, Visitor }
import ./backlogs { Backlogs }
import ./bulletins { Fingerprint }
import ./outboxes { Queued }
import ./records { Entry }

pub type Journal { pub readonly backlogs: Backlogs, unsaved: Queue<Entry> = Queue() }

pub fn Journal.new(take backlogs: Backlogs, changes: [Entry]) -> Journal {
  var journal = Journal { backlogs }
  for entry in changes { journal.unsaved.push_back(entry) }

  journal
}

pub fn Journal.visit_tables(edit self, edit visitor: Visitor) {
  @backlogs.visit_tables(edit visitor)
  @unsaved.visit(edit visitor)
}

pub fn Journal.note_queued(edit self, queued: Queued, peers: [Text]) {
  if peers.is_empty() { return }
  @backlogs.add(queued, peers)
  @unsaved.push_back(:queued_at(queued.bulletin, peers, records.reading(queued.at)))
}

pub fn Journal.note_settled(edit self, peer: Str, count: Size) {
  @backlogs.remove_oldest(peer, count)
  @unsaved.push_back(:settled(peer, count))
}

pub fn Journal.note_stale(edit self, peer: Str, count: Size, left: Size) {
  @backlogs.remove_before_newest(peer, count, left)
  @unsaved.push_back(:went_stale(peer, count, left))
}

pub fn Journal.note_seen(
  edit self,
  fingerprint: Fingerprint,
  had_by: Frozen<List<Text>>,
  now: MonotonicTime,
) {
  @unsaved.push_back(:seen(fingerprint, had_by, records.reading(now)))
}

pub fn Journal.note_missed(edit self, peer: Str, fingerprints: [Fingerprint]) {
  @unsaved.push_back(:missed(peer, fingerprints))
}

// Oldest first.
pub fn Journal.take_unsaved(edit self) -> List<Entry> {
  var entries = List<Entry>()
  while @unsaved.pop_front() is some(entry) { entries.push(entry) }

  entries
}
