// Turns one sender's bytes, however TCP splits them, into bulletins.
import ./bulletins { Bulletin }
import ./framing { is_text_message }
import ./layouts { is_well_formed }

// How long the rest of a binary or fax message is waited for. If its length is too long, that's how
// long it holds up the bulletins behind it. If it's only slow, it's searched through like damage.
const binary_patience = 2s

pub type Event =
  | bulletin(Frozen<Bulletin>)
  | malformed(bulletins.Malformed)
  | binary(size: Size)
  | lost_sync
  | regained_sync(bytes_skipped: Int)

pub type Reader {
  unread: List<u8> = [],
  bytes_skipped: Int = 0,                        // since the last sound message
  pub readonly deadline: MonotonicTime? = none,  // when to call `stop_waiting`
}

// Whether the reader keeps just the input that the events don't account for. That holds no whole
// text message, unless it begins with a binary or fax message and the reader has a deadline.
spec fn has_read(input: [u8], events: [Event], reader: Reader) -> Bool {
  used = input.size - reader.unread.size
  accounts_for(events, input, used)
    and reader.unread == input[used..]
    and if reader.deadline is none {
      every start: Int, end: Int { not is_text_message(reader.unread, start, end) }
    } else {
      reader.unread.size >= 10 and (reader.unread[8..10] == "BI" or reader.unread[8..10] == "FX")
    }
}

// Whether the events account for input[..used]. Their bulletins come from there. And whatever
// follows the input, each text message that begins there is reported, unless a binary one is.
spec fn accounts_for(events: [Event], input: [u8], used: Int) -> Bool {
  0 <= used <= input.size
    and every event in events { comes_from(event, input, used) }
    and (skips_binary(events) or every stream: [u8], start: Int, end: Int {
      if input.is_prefix_of(stream) and start < used and is_text_message(stream, start, end) {
        end <= used and any event in events { reports(event, input[start..end]) }
      }
    })
}

spec fn skips_binary(events: [Event]) -> Bool {
  any event in events { event is :binary(_) }
}

spec fn comes_from(event: Event, input: [u8], used: Int) -> Bool {
  event is not :bulletin(bulletin)
    or any start in 0..=used - bulletin.message.size { appears_at(input, bulletin.message, start) }
}

spec fn reports(event: Event, message: [u8]) -> Bool {
  match event {
    :bulletin(bulletin) => bulletin.message == message
    :malformed(_) => not is_well_formed(message)
    else => false
  }
}

pub fn Reader.new() -> Reader { Reader {} }

pub fn Reader.read(edit self, bytes: [u8], now: MonotonicTime) -> List<Event> {
  claim has_read(old @unread + bytes, result, self)

  @unread.extend(bytes)
  is_overdue = @deadline is some(deadline) and now >= deadline
  @take_events(next_deadline: if is_overdue { none } else { now + binary_patience })
}

// Gives up on the rest of a binary or fax message, and returns what was held up behind it.
pub fn Reader.stop_waiting(edit self) -> List<Event> {
  claim has_read(old @unread, result, self) and @deadline is none

  @take_events(next_deadline: none)
}

// With no `next_deadline`, it doesn't wait for any binary or fax message.
fn Reader.take_events(edit self, next_deadline: MonotonicTime?) -> List<Event> {
  spec input = old @unread
  claim has_read(input, result, self)
  claim if next_deadline is none { @deadline is none }

  var events = List<Event>(), at = 0
  loop {
    invariant @unread == input and accounts_for(events, input, at)

    rest = @unread[at..]
    piece = framing.first_piece(rest, waits_for_binary: next_deadline is not none)
    prove every stream: [u8], start: Int, end: Int {
      if input.is_prefix_of(stream) and at <= start and is_text_message(stream, start, end) {
        match piece {
          :text(size) => at + size <= start or (at == start and at + size == end)
          :damage(size) => at + size <= start
          else => true
        }
      }
    } by {
      framing.stops_before_the_next(stream, input, at, next_deadline is not none, start, end)
    }

    if piece is :text(_) | :binary(_) and @bytes_skipped > 0 {
      events.push(:regained_sync(replace(edit @bytes_skipped, 0)))
    }

    match piece {
      :text(size) => {
        events.push(text_event(rest[..size]))
        at += size
      }
      :binary(size) => {
        events.push(:binary(size))
        at += size
      }
      :damage(size) => {
        if @bytes_skipped == 0 { events.push(:lost_sync) }
        @bytes_skipped += size
        at += size
      }
      :incomplete => {
        @deadline = none
        break
      }
      :incomplete_binary => {
        // More bytes don't put off the deadline, or a trickle of bulletins would all be held up.
        is_same_message = at == 0 and @deadline is not none
        if not is_same_message { @deadline = next_deadline }
        break
      }
    }
  }

  @unread.remove_range(0, at)
  events
}

fn text_event(message: [u8]) -> Event {
  proved require framing.is_text_message(message, 0, message.size)
  claim reports(result, message)

  bulletin = bulletins.parse(message) catch flaw { return :malformed(flaw) }
  :bulletin(Frozen.of(bulletin))
}

// How many bytes have come since the last sound message.
pub fn Reader.leftover_size(self) -> Int { @bytes_skipped + @unread.size }
