// A text message whose starting line and abbreviated heading have been read.
import sha256
import ./framing

const line_end = "\r\r\n"

// The line "TTAAii CCCC YYGGgg BBB".
pub data Heading {
  category: Text,  // TTAAii
  center: Text,    // CCCC
  time: Text,      // YYGGgg, the day of the month, the hour and the minute
  marker: Text?,   // BBB, such as CCA for a correction, AAA for an amendment or RRA for a late one
}

pub Heading is Shown {
  fn text(self) -> Text {
    line = "{@category} {@center} {@time}"
    if @marker is some(marker) { "{line} {marker}" } else { line }
  }
}

// Whether it's a correction or an amendment.
pub fn Heading.is_revision(self) -> Bool {
  @marker is some(marker) and (marker.starts_with("CC") or marker.starts_with("AA"))
}

// A digest of the heading, with its marker, and the text. It leaves out the starting line, so that
// a repeat has the same one under any sequence number.
pub type Fingerprint = [u8; 32]

pub type Bulletin {
  pub readonly message: List<u8>,  // as it came, with its length and type
  pub readonly heading: Heading,
  pub readonly fingerprint: Fingerprint,
}
  // A fragment can't be made into a Bulletin, and neither can two messages that ran together.
  claim framing.is_text_message(@message, 0, @message.size)

pub type Malformed = starting_line | heading

pub Malformed is Shown {
  fn text(self) -> LogLine {
    match self {
      :starting_line => "its starting line is malformed"
      :heading => "its heading is malformed"
    }
  }
}

pub fn parse(message: [u8]) -> Bulletin fails Malformed {
  proved require framing.is_text_message(message, 0, message.size)
  claim if succeeds { result.message == message }

  after_soh = message[framing.prefix_size + 1..]
  (number, rest) = (after_soh.strip_prefix(line_end) else fail :starting_line).cut_bytes(line_end)
  if not is_sequence_number(number) { fail :starting_line }
  (line, after_heading) = (rest else fail :starting_line).cut_bytes(line_end)
  text = after_heading else fail :heading
  heading = parse_heading(line) else fail :heading
  fingerprint = sha256.sha256(concat(["{heading}{line_end}", text]))
  Bulletin { message, heading, fingerprint }
}

fn is_sequence_number(number: [u8]) -> Bool {
  (number.size == 3 or number.size == 5) and number.all(byte => byte.is_digit())
}

// Only the shape is checked. What the letters and the time mean is for the peers to judge.
fn parse_heading(line: [u8]) -> Heading? {
  heading = match (try line.utf8()).trim_end_chars(" ").split(' ').list() {
    [category, center, time] => Heading { category, center, time, marker: none }
    [category, center, time, marker] => Heading { category, center, time, marker }
    else => return none
  }

  is_well_formed = has_shape(heading.category, "AAAA99")
    and has_shape(heading.center, "AXXX")
    and has_shape(heading.time, "999999")
    and (heading.marker is not some(marker) or has_shape(marker, "AAA"))
  if is_well_formed { heading } else { none }
}

// In a shape, A stands for a capital letter, 9 for a digit and X for either.
fn has_shape(group: [u8], shape: [u8]) -> Bool {
  if group.size != shape.size { return false }
  for i, byte in group {
    fits = (byte is 'A'..='Z' and shape[i] != '9') or (byte.is_digit() and shape[i] != 'A')
    if not fits { return false }
  }

  true
}
