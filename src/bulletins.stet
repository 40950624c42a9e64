// A text message whose starting line and abbreviated heading have been read.
import sha256
import ./framing
import ./layouts { Layout, has_layout, is_well_formed, substance }

const line_end = "\r\r\n"

// "TTAAii CCCC YYGGgg", in the symbols that `fits` reads.
pub const heading_shape = "AAAA99 AXXX 999999"

// The line "TTAAii CCCC YYGGgg BBB".
pub data Heading {
  category: Text,  // TTAAii
  center: Text,    // CCCC
  time: Text,      // YYGGgg, the day of the month, the hour and the minute
  marker: Text?,   // BBB, such as CCA for a correction, AAA for an amendment or RRA for a late one
}

pub Heading is Shown {
  fn text(self) -> Text {
    line = "{@category} {@center} {@time}"
    if @marker is some(marker) { "{line} {marker}" } else { line }
  }
}

// Whether it's a correction or an amendment.
pub fn Heading.is_revision(self) -> Bool {
  @marker is some(marker) and (marker.starts_with("CC") or marker.starts_with("AA"))
}

// A digest of the heading, with its marker, and the text. It leaves out the starting line, so that
// a repeat has the same one under any sequence number.
pub type Fingerprint = [u8; 32]

pub type Bulletin {
  pub readonly message: List<u8>,  // as it came, with its length and type
  pub readonly heading: Heading,
  pub readonly fingerprint: Fingerprint,
}
  // A fragment can't be made into a Bulletin, and neither can two messages that ran together.
  claim framing.is_text_message(@message, 0, @message.size)

// A bulletin is saved as its message, which has to pass the same checks when it's read back.
pub Bulletin is StandIn {
  fn stand_in(self) -> List<u8> { copy @message }

  fn from_stand_in(take message: List<u8>) -> Bulletin? {
    :text(size) = framing.first_piece(message, waits_for_binary: false) else return none
    if size != message.size { return none }
    parse(message) catch _ { return none }
  }
}

pub type Malformed = starting_line | heading

pub Malformed is Shown {
  fn text(self) -> LogLine {
    match self {
      :starting_line => "its starting line is malformed"
      :heading => "its heading is malformed"
    }
  }
}

// Whether the heading's groups are those of bytes[at..end].
spec fn is_spelled_by(heading: Heading, bytes: [u8], at: Int, end: Int) -> Bool {
  0 <= at
    and at + 18 <= end <= bytes.size
    and heading.category.bytes == bytes[at..at + 6]
    and heading.center.bytes == bytes[at + 7..at + 11]
    and heading.time.bytes == bytes[at + 12..at + 18]
    and if heading.marker is some(marker) {
      end == at + 22 and marker.bytes == bytes[at + 19..end]
    } else {
      end == at + 18
    }
}

pub fn parse(message: [u8]) -> Bulletin fails Malformed {
  proved require framing.is_text_message(message, 0, message.size)
  claim if succeeds { result.message == message }
  claim succeeds == is_well_formed(message)

  // Its heading and fingerprint come from its own bytes.
  claim every at: Layout {
    if has_layout(message, at) {
      succeeds
        and is_spelled_by(result.heading, message, at.heading_start, at.heading_end)
        and result.fingerprint[..] == sha256.sha256_of(
          substance(message[at.heading_start..at.heading_end], message[at.text_start..])
        )
    }
  }

  number_end = sequence_number_end(message) else fail :starting_line
  start = next_line_start(message, number_end) else fail :starting_line
  end = heading_end(message, start) else fail :heading
  text_start = next_line_start(message, end) else fail :heading
  prove has_layout(message, Layout {
    number_end,
    heading_start: start,
    heading_end: end,
    text_start,
  })

  line = message[start..end]
  fingerprint = sha256.sha256(concat([line, line_end, message[text_start..]]))
  Bulletin { message, heading: split_heading(line), fingerprint }
}

fn sequence_number_end(message: [u8]) -> Size? {
  end = try shape_end(message, framing.prefix_size + 1, "\r\r\n999")
  shape_end(message, end, "99") else end
}

// Where the next line starts, if only spaces are left of this one.
fn next_line_start(message: [u8], at: Size) -> Size? {
  shape_end(message, message.skip(at, " "), line_end)
}

// Only the shape is checked. What the letters and the time mean is for the peers to judge.
fn heading_end(message: [u8], start: Size) -> Size? {
  end = try shape_end(message, start, heading_shape)
  shape_end(message, end, " AAA") else end
}

// Where the shape ends, if the bytes have it at `start`.
fn shape_end(bytes: [u8], start: Size, shape: [u8]) -> Size? {
  group = try bytes.slice(start, start + shape.size)
  for i, byte in group {
    if not fits(byte, shape[i]) { return none }
  }

  start + shape.size
}

// In a shape, A stands for a capital letter, 9 for a digit and X for either.
pub table fits(byte: u8, symbol: u8) -> Bool {
  'A'..='Z' | 'A' or 'X' => true
  '0'..='9' | '9' or 'X' => true
  _         | _          => byte == symbol
}

fn split_heading(line: [u8]) -> Heading {
  marker = line.slice(19, 22).map(group => group.utf8_lossy())
  Heading {
    category: line[..6].utf8_lossy(),
    center: line[7..11].utf8_lossy(),
    time: line[12..18].utf8_lossy(),
    marker,
  }
}
