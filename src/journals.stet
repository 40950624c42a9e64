// Notes each change to the exchange until it's saved. A switch with no data folder has no journal.
import tasks
import ./backlogs { Backlogs }
import ./bulletins { Fingerprint }
import ./budget
import ./outboxes { Queued, Sweep }
import ./records { Entry, Skip }

// Wakes the saver early, since a tenth of a second's traffic can be a lot of memory.
pub const filled = tasks.Notify.new()
const size_worth_saving = 1 << 20

pub type Journal {
  pub readonly backlogs: Backlogs,
  unsaved: List<Entry> = [],
  pub readonly unsaved_size: Int = 0,
  is_complete: Bool = true,  // None of the unsaved entries has been thrown away.
}

pub fn Journal.new(take backlogs: Backlogs, changes: [Entry]) -> Journal {
  var journal = Journal { backlogs }
  for entry in changes { journal.note(entry) }

  journal
}

fn Journal.note(edit self, take entry: Entry) {
  @unsaved_size += entry.rough_size()
  @unsaved.push(entry)
  if @unsaved_size >= size_worth_saving { filled.wake_all() }
}

pub fn Journal.note_queued(edit self, queued: Queued, peers: [Text]) {
  if peers.is_empty() { return }
  @backlogs.add(queued, peers)
  @note(:queued_at(queued.bulletin, peers, records.reading(queued.at)))
}

pub fn Journal.note_settled(edit self, peer: Str, count: Size) {
  @backlogs.remove_oldest(peer, count)
  @note(:settled(peer, count))
}

// `lost` is those of the stale bulletins that the peer has no later copy of.
pub fn Journal.note_sweep(edit self, peer: Str, sweep: Sweep, lost: Set<Fingerprint>) {
  if sweep.stale.is_empty() { return }
  still_waiting =
    sweep.stale.map(queued => queued.bulletin.fingerprint).filter(key => not lost.has(key))
  _ = @backlogs.remove_routine(peer, sweep.looked_at, sweep.left)
  @note(:skipped(Skip { peer, count: sweep.looked_at, left: sweep.left, still_waiting }))
}

pub fn Journal.note_seen(
  edit self,
  fingerprint: Fingerprint,
  had_by: Frozen<List<Text>>,
  now: MonotonicTime,
) {
  @note(:seen(fingerprint, had_by, records.reading(now)))
}

// This can't be refused as a bulletin can, and many peers may be reset at once. If there's no room
// to save all that they've missed, it's left to a snapshot, for which room is always kept.
pub fn Journal.note_missed(edit self, peer: Str, fingerprints: [Fingerprint]) {
  @note(:missed(peer, fingerprints))
  if @unsaved_size >= size_worth_saving and not budget.has_room_to_save(@unsaved_size) {
    (@unsaved, @unsaved_size, @is_complete) = ([], 0, false)
  }
}

// Oldest first, or none if some were thrown away.
pub fn Journal.take_unsaved(edit self) -> List<Entry>? {
  entries = replace(edit @unsaved, [])
  @unsaved_size = 0
  if replace(edit @is_complete, true) { entries } else { none }
}
