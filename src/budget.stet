// The memory budget. Only a new bulletin may be refused, so one is taken only while there's room
// for all that the switch may yet have to do with those that it holds. That's its *working room*.
//
// If you make the switch hold or copy more, count it here. The sizes are in bytes, and were
// measured. test/memory.stet, test/new_limit.stet and test/peaks.stet check them.
import runtime
import server/config
import ./exchange { Shared }
import ./journals { Journal }
import ./outboxes { Outbox, batch_size }
import ./repeats { History }

// For each remembered bulletin: for the history's list to double, and for a snapshot to copy it.
const growth_per_sighting = 48
const snapshot_per_sighting = 112

// For each waiting copy. Without a data folder, there's just the outbox's list to double.
const growth_per_copy = 24

// With one, the saved backlog's list doubles too, and a snapshot copies that.
const growth_and_snapshot_per_copy = 56

// A peer with no stale limit may be given one at the next start, and its outbox then counts each
// copy. This is kept in place of the room above, and not as well. So a start has to trim the lists
// that it restores, or they could have doubled too.
const counting_per_copy = 76

// What's unsaved has to be encoded, and the log holds that until it's synced.
const room_per_unsaved_byte = 3

// The memory that it may take, beyond what's in use, to deliver, save and restore what's held.
pub fn working_room(outboxes: Map<Text, Outbox>, history: History, journal: read Journal?) -> Int {
  is_saved = journal is not none
  var total = room_for_history(history, is_saved) + room_to_save(journal?.unsaved_size else 0)
  for _, outbox in outboxes { total += room_for_outbox(outbox, is_saved) }

  total
}

fn room_for_history(history: History, is_saved: Bool) -> Int {
  size = history.size()
  growth = growth_per_sighting * min(size, history.max_size - size)
  if is_saved { growth + snapshot_per_sighting * size } else { growth }
}

// A batch is copied to be written, and can go over its size by one message.
fn room_for_outbox(outbox: Outbox, is_saved: Bool) -> Int {
  batch = min(outbox.tally.bytes, batch_size + outbox.tally.largest_message)
  batch + outbox.size() * room_per_copy(is_saved, outbox.stale_limit is not none)
}

table room_per_copy(is_saved: Bool, has_stale_limit: Bool) -> Int {
  false | _     => growth_per_copy
  true  | true  => growth_and_snapshot_per_copy
  true  | false => counting_per_copy
}

fn room_to_save(unsaved_size: Int) -> Int { room_per_unsaved_byte * unsaved_size }

pub fn has_room_for_new_bulletin() -> Bool {
  if can_grow() { return true }

  // It's new bulletins that clear the old ones away, so they could be shut out for ever.
  Shared.forget_expired()
  can_grow()
}

pub fn has_room_to_save(unsaved_size: Int) -> Bool { can_borrow(room_to_save(unsaved_size)) }

// Whether what's held is under 70% of the limit, and leaves the working room.
fn can_grow() -> Bool {
  config.has_memory_for_growth() and can_borrow(Shared.working_room())
}

// Whether `bytes` more would fit for a while, which is up to about 90% of the limit.
fn can_borrow(bytes: Int) -> Bool { runtime.reserve(bytes, is_lasting: false) is not none }
