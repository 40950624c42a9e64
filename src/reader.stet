// Turns one sender's bytes, however TCP splits them, into bulletins.
import ./bulletins { Bulletin }
import ./framing

// How long the rest of a binary or fax message is waited for. If its length is too long, that's how
// long it holds up the bulletins behind it. If it's only slow, it's searched through like damage.
const binary_patience = 2s

pub type Event =
  | bulletin(Bulletin)
  | malformed(bulletins.Malformed)
  | binary(size: Size)
  | lost_sync
  | regained_sync(bytes_skipped: Int)

pub type Reader {
  unread: List<u8> = [],
  bytes_skipped: Int = 0,                        // since the last sound message
  pub readonly deadline: MonotonicTime? = none,  // when to call `stop_waiting`
}

pub fn Reader.new() -> Reader { Reader {} }

pub fn Reader.read(edit self, bytes: [u8], now: MonotonicTime) -> List<Event> {
  @unread.extend(bytes)
  is_overdue = @deadline is some(deadline) and now >= deadline
  @take_events(next_deadline: if is_overdue { none } else { now + binary_patience })
}

// Gives up on the rest of a binary or fax message, and returns what was held up behind it.
pub fn Reader.stop_waiting(edit self) -> List<Event> { @take_events(next_deadline: none) }

// With no `next_deadline`, it doesn't wait for any binary or fax message.
fn Reader.take_events(edit self, next_deadline: MonotonicTime?) -> List<Event> {
  var events = List<Event>(), at = 0
  loop {
    rest = @unread[at..]
    piece = framing.first_piece(rest, waits_for_binary: next_deadline is not none)
    if piece is :text(_) | :binary(_) and @bytes_skipped > 0 {
      events.push(:regained_sync(replace(edit @bytes_skipped, 0)))
    }

    match piece {
      :text(size) => {
        events.push(text_event(rest[..size]))
        at += size
      }
      :binary(size) => {
        events.push(:binary(size))
        at += size
      }
      :damage(size) => {
        if @bytes_skipped == 0 { events.push(:lost_sync) }
        @bytes_skipped += size
        at += size
      }
      :incomplete => {
        @deadline = none
        break
      }
      :incomplete_binary => {
        // More bytes don't put off the deadline, or a trickle of bulletins would all be held up.
        is_same_message = at == 0 and @deadline is not none
        if not is_same_message { @deadline = next_deadline }
        break
      }
    }
  }

  @unread.remove_range(0, at)
  events
}

fn text_event(message: [u8]) -> Event {
  proved require framing.is_text_message(message, 0, message.size)

  :bulletin(bulletins.parse(message) catch flaw { return :malformed(flaw) })
}

// How many bytes have come since the last sound message.
pub fn Reader.leftover_size(self) -> Int { @bytes_skipped + @unread.size }
