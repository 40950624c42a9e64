// Turns one sender's bytes, however TCP splits them, into bulletins.
import ./bulletins { Bulletin }
import ./framing

pub type Event =
  | bulletin(Bulletin)
  | malformed(bulletins.Malformed)
  | lost_sync
  | regained_sync(bytes_skipped: Int)

pub type Reader {
  unread: List<u8> = [],
  bytes_skipped: Int = 0,  // since the last sound message
}

pub fn Reader.new() -> Reader { Reader {} }

pub fn Reader.read(edit self, bytes: [u8]) -> List<Event> {
  @unread.extend(bytes)
  var events = List<Event>(), at = 0
  loop {
    rest = @unread[at..]
    match framing.first_piece(rest) {
      :incomplete => break
      :damage(size) => {
        if @bytes_skipped == 0 { events.push(:lost_sync) }
        @bytes_skipped += size
        at += size
      }
      :text(size) => {
        if @bytes_skipped > 0 { events.push(:regained_sync(replace(edit @bytes_skipped, 0))) }
        events.push(text_event(rest[..size]))
        at += size
      }
    }
  }

  @unread.remove_range(0, at)
  events
}

fn text_event(message: [u8]) -> Event {
  proved require framing.is_text_message(message, 0, message.size)

  :bulletin(bulletins.parse(message) catch flaw { return :malformed(flaw) })
}

// How many bytes have come since the last sound message.
pub fn Reader.leftover_size(self) -> Int { @bytes_skipped + @unread.size }
