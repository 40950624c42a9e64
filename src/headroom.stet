// Decides what fits in the process's memory limit. Only a new bulletin may be refused, so room is
// kept for all that the switch may have to do with the ones that it has taken.
import runtime
import server/config

// Whether `bytes` more would fit for a while, which is up to about 90% of the limit.
pub fn can_borrow(bytes: Int) -> Bool { runtime.reserve(bytes, is_lasting: false) is not none }

// Whether what's held is under 70% of the limit, and leaves room to borrow `working_room`.
pub fn can_grow(working_room: Int) -> Bool {
  config.has_memory_for_growth() and can_borrow(working_room)
}

// A list keeps its room when it's emptied, which would go on counting as memory in use. This is the
// most that one has held since it last gave that back.
pub type Peak { size: Int = 0 }

const smallest_worth_shrinking = 4096

pub fn Peak.new() -> Peak { Peak {} }

// Call this after each removal. Returns whether the list should now be shrunk.
pub fn Peak.has_fallen_to(edit self, size: Int) -> Bool {
  has_fallen = @size >= max(4 * size, smallest_worth_shrinking)
  if has_fallen or size > @size { @size = size }
  has_fallen
}
