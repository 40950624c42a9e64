// Notes each change to the exchange until it's saved. A switch with no data folder has no journal.
import ./backlogs { Backlogs }
import ./bulletins { Fingerprint }
import ./outboxes { Queued }
import ./records { Entry }

pub type Journal { pub readonly backlogs: Backlogs, unsaved: List<Entry> }

pub fn Journal.new(take backlogs: Backlogs, changes: [Entry]) -> Journal {
  Journal { backlogs, unsaved: changes }
}

pub fn Journal.note_queued(edit self, queued: Queued, peers: [Text]) {
  if peers.is_empty() { return }
  @backlogs.add(queued, peers)
  @unsaved.push(:queued_at(queued.bulletin, peers, records.reading(queued.at)))
}

pub fn Journal.note_settled(edit self, peer: Str, count: Size) {
  @backlogs.remove_oldest(peer, count)
  @unsaved.push(:settled(peer, count))
}

pub fn Journal.note_stale(edit self, peer: Str, count: Size, left: Size) {
  @backlogs.remove_before_newest(peer, count, left)
  @unsaved.push(:went_stale(peer, count, left))
}

pub fn Journal.note_seen(
  edit self,
  fingerprint: Fingerprint,
  had_by: Frozen<List<Text>>,
  now: MonotonicTime,
) {
  @unsaved.push(:seen(fingerprint, had_by, records.reading(now)))
}

pub fn Journal.note_missed(edit self, peer: Str, fingerprints: [Fingerprint]) {
  @unsaved.push(:missed(peer, fingerprints))
}

// Oldest first.
pub fn Journal.take_unsaved(edit self) -> List<Entry> { replace(edit @unsaved, []) }
