// Finds where messages begin and end in a sender's bytes. A message is a prefix, which is an
// eight-digit length and a two-letter type, and then that many bytes, from SOH through ETX.
must not panic

pub const soh: u8 = 0x01
pub const etx: u8 = 0x03
pub const prefix_size = 10

const length_digits = 8
const max_length = 500_000  // The most that the procedure allows a bulletin of any type.

// What the input begins with. Each size counts the prefix too.
pub type Piece =
  | text(size: Size)
  | binary(size: Size)  // a whole binary or fax message
  | damage(size: Size)
  | incomplete
  | incomplete_binary  // which may turn out to be a wrong length, with sound messages behind it

// Whether bytes[start..end] is one whole text message, with its own length and no part of another.
pub spec fn is_text_message(bytes: [u8], start: Int, end: Int) -> Bool {
  0 <= start
    and start + 12 <= end <= bytes.size
    and end - start - 10 <= 500_000
    and bytes[start..start + 8].parse_digits(10) is some(length)
    and length == end - start - 10
    and bytes[start + 8] == 'A'
    and bytes[start + 9] == 'N'
    and bytes[start + 10] == 0x01
    and bytes[end - 1] == 0x03
    and every i in start + 11..end - 1 { bytes[i] != 0x01 and bytes[i] != 0x03 }
}

// Whether bytes[start..end] has only data around it: no message ends just before it, and none has a
// starting line after it.
pub spec fn is_buried(bytes: [u8], start: Int, end: Int) -> Bool {
  0 < start <= end < bytes.size
    and bytes[start - 1] != 0x03
    and every at in end..bytes.size { not appears_at(bytes, "\x01\r\r\n", at) }
}

// Unless `waits_for_binary`, a binary or fax message that hasn't all arrived counts as damage.
pub fn first_piece(input: [u8], waits_for_binary: Bool) -> Piece {
  // What's taken for a message is a whole one, and a whole one is never taken for anything else.
  claim if result is :text(size) { is_text_message(input, 0, size) }
  claim every end: Int {
    if is_text_message(input, 0, end) { result is :text(size) and size == end }
  }

  // Skipping damage makes progress, and never passes the start of a later message, even one that
  // has only partly arrived: each place that's skipped is known to have no SOH after its prefix.
  claim if result is :damage(size) {
    1 <= size <= input.size - 10 and every start in 1..size { input[start + 10] != 0x01 }
  }

  // Only a binary or fax message is skipped by its length, and not if that ends in a text message.
  claim if result is :binary(size) {
    12 <= size <= input.size
      and input[..8].parse_digits(10) == size - 10
      and (input[8..10] == "BI" or input[8..10] == "FX")
      and every start: Int { not is_text_message(input, start, size) }
  }

  // What's skipped with it can look like a text message only if that's buried in its data.
  claim if result is :binary(size) {
    every start: Int, end: Int {
      if start < size and is_text_message(input, start, end) {
        is_buried(input[..size], start, end)
      }
    }
  }

  // No whole message is kept waiting, however long the one before it claims to be, except behind a
  // binary or fax message that the caller chose to wait for.
  claim if result is :incomplete_binary {
    waits_for_binary and (input[8..10] == "BI" or input[8..10] == "FX")
  }

  claim if result is :incomplete {
    every start: Int, end: Int { not is_text_message(input, start, end) }
  }

  // No length can make the switch hold more than one message's worth of input.
  claim if result is :incomplete | :incomplete_binary { input.size < 500_010 }

  if input.size <= prefix_size { return :incomplete }
  end = declared_end(input) else return damage(input)
  if has_binary_type(input) { return binary_piece(input, end, waits_for_binary) }
  is_text = input[length_digits] == 'A' and input[length_digits + 1] == 'N'
  if is_text { text_piece(input, end) } else { damage(input) }
}

// Text holds neither SOH nor ETX, so the first of them shows whether the length is right. There's
// no need to wait for all the bytes that a wrong length promises.
fn text_piece(input: [u8], end: Size) -> Piece {
  proved require input.size > prefix_size and end > prefix_size

  arrived = min(end, input.size)
  boundary = next_boundary(input[..arrived])
  if boundary == arrived and arrived < end { return :incomplete }
  if boundary == end - 1 and input[boundary] == etx { :text(end) } else { damage(input) }
}

// Binary data may hold any bytes, even some that look like a text message, so it's skipped whole.
// Its length can only be judged by where it ends.
fn binary_piece(input: [u8], end: Size, may_wait: Bool) -> Piece {
  proved require input.size > prefix_size

  if input.size < end {
    return if may_wait { :incomplete_binary } else { damage(input) }
  }

  message = input[..end]
  is_sound = message.ends_with("\r\r\n\x03") and not overruns_another_message(message)
  if is_sound { :binary(end) } else { damage(input) }
}

// Whether a length that ends at an ETX seems to have reached past its own message. It has if a
// message inside it ends there too, or has a neighbor: an ETX just before it, or a starting line
// after it. It also has if another binary or fax message begins on the way. Stopping at that one
// keeps nested prefixes from having the same bytes searched once for each.
fn overruns_another_message(message: [u8]) -> Bool {
  claim if not result {
    every start: Int, end: Int {
      if start > 0 and is_text_message(message, start, end) { is_buried(message, start, end) }
    }
  }

  var earliest_end = message.size  // of the messages that seem to begin inside this one
  for start in 1..message.size {
    invariant every from: Int, to: Int {
      if 0 < from < start and is_text_message(message, from, to) {
        earliest_end <= to < message.size
          and message[from - 1] != etx
          and every at in to..start { not appears_at(message, "\x01\r\r\n", at) }
      }
    }

    rest = message[start..]
    if start >= earliest_end and rest.starts_with("\x01\r\r\n") { return true }
    end = declared_end(rest) else continue
    if end == rest.size or message[start - 1] == etx or has_binary_type(rest) { return true }
    earliest_end = min(earliest_end, start + end)
  }

  false
}

fn has_binary_type(message: [u8]) -> Bool {
  proved require message.size >= prefix_size

  (message[length_digits], message[length_digits + 1]) is ('B', 'I') | ('F', 'X')
}

// However TCP splits a whole message, its first part is waited on, and isn't taken for damage.
pub proof fn waits_for_the_rest(message: [u8], arrived: Size, waits_for_binary: Bool) {
  require is_text_message(message, 0, message.size) and arrived < message.size
  claim first_piece(message[..arrived], waits_for_binary) is :incomplete
}

// However much of a stream has arrived, and wherever it's read from, no piece but a binary or fax
// message takes in the start of a later text message.
pub proof fn stops_before_the_next(
  stream: [u8],
  input: [u8],
  at: Size,
  waits_for_binary: Bool,
  start: Int,
  end: Int,
) {
  require input.is_prefix_of(stream) and at <= input.size
  require at <= start and is_text_message(stream, start, end)
  claim match first_piece(input[at..], waits_for_binary) {
    :text(size) => at + size <= start or (at == start and at + size == end)
    :damage(size) => at + size <= start
    else => true
  }
}

// Where the message at the start of the input says that it ends, if it has a length and an SOH.
fn declared_end(input: [u8]) -> Size? {
  if input.get(prefix_size) != soh { return none }
  length = try input[..length_digits].parse_digits(10)
  if 2 <= length <= max_length { prefix_size + length } else { none }
}

// The position of the first SOH or ETX after the message's own SOH, or else the message's size.
fn next_boundary(message: [u8]) -> Size {
  proved require message.size > prefix_size

  body = message[prefix_size + 1..]
  prefix_size + 1 + body[..body.find_or_end(soh)].find_or_end(etx)
}

// Gives up on the input's start, as far as the prefix before the next SOH. If there's no SOH yet,
// the last ten bytes are kept, since they may be that prefix.
fn damage(input: [u8]) -> Piece {
  proved require input.size > prefix_size

  :damage(1 + input[prefix_size + 1..].find_or_end(soh))
}
