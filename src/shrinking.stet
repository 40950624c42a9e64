// A list keeps its room when it's emptied, which would go on counting as memory in use. This
// decides when to give that back.

const smallest_worth_shrinking = 4096

// The most that a list has held since it was last shrunk.
pub type Peak { size: Int = 0 }

pub fn Peak.new() -> Peak { Peak {} }

// Call this after each removal. Returns whether the list should now be shrunk.
pub fn Peak.has_fallen_to(edit self, size: Int) -> Bool {
  has_fallen = @size >= max(4 * size, smallest_worth_shrinking)
  if has_fallen or size > @size { @size = size }
  has_fallen
}
