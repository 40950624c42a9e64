// What a well-formed bulletin is, byte by byte. Only claims use this, and it shares nothing with
// the parser that they judge.

// Where the parts of a message lie.
pub spec data Layout { number_end: Int, heading_start: Int, heading_end: Int, text_start: Int }

pub spec fn is_well_formed(message: [u8]) -> Bool {
  any at: Layout { has_layout(message, at) }
}

// After its SOH, a bulletin has a sequence number and a heading, each on a line of its own. Spaces
// may follow either.
pub spec fn has_layout(message: [u8], at: Layout) -> Bool {
  (at.number_end == 17 or at.number_end == 19)
    and at.number_end <= at.heading_start - 3
    and at.heading_start <= at.heading_end <= at.text_start - 3
    and at.text_start <= message.size
    and ends_line(message, 11)
    and are_digits(message, 14, at.number_end)
    and are_spaces(message, at.number_end, at.heading_start - 3)
    and ends_line(message, at.heading_start - 3)
    and is_heading(message, at.heading_start, at.heading_end)
    and are_spaces(message, at.heading_end, at.text_start - 3)
    and ends_line(message, at.text_start - 3)
}

// Whether bytes[at..end] is "TTAAii CCCC YYGGgg", with or without " BBB".
spec fn is_heading(bytes: [u8], at: Int, end: Int) -> Bool {
  0 <= at
    and at + 18 <= end <= bytes.size
    and are_capitals(bytes, at, at + 4)
    and are_digits(bytes, at + 4, at + 6)
    and bytes[at + 6] == ' '
    and bytes[at + 7] is 'A'..='Z'
    and (every i in at + 8..at + 11 { bytes[i] is 'A'..='Z' | '0'..='9' })
    and bytes[at + 11] == ' '
    and are_digits(bytes, at + 12, at + 18)
    and (end == at + 18
      or (end == at + 22 and bytes[at + 18] == ' ' and are_capitals(bytes, at + 19, end)))
}

spec fn ends_line(bytes: [u8], at: Int) -> Bool {
  0 <= at
    and at + 3 <= bytes.size
    and bytes[at] == '\r'
    and bytes[at + 1] == '\r'
    and bytes[at + 2] == '\n'
}

spec fn are_digits(bytes: [u8], from: Int, to: Int) -> Bool {
  0 <= from and to <= bytes.size and every i in from..to { bytes[i] is '0'..='9' }
}

spec fn are_spaces(bytes: [u8], from: Int, to: Int) -> Bool {
  0 <= from and to <= bytes.size and every i in from..to { bytes[i] == ' ' }
}

spec fn are_capitals(bytes: [u8], from: Int, to: Int) -> Bool {
  0 <= from and to <= bytes.size and every i in from..to { bytes[i] is 'A'..='Z' }
}

// What a fingerprint is a digest of.
pub spec fn substance(heading: [u8], text: [u8]) -> [u8] { heading + ['\r', '\r', '\n'] + text }

// Two bulletins have the same bytes digested just when they have the same heading and text.
pub proof fn only_repeats_share_a_substance(
  heading: [u8],
  text: [u8],
  other_heading: [u8],
  other_text: [u8],
) {
  require is_heading(heading, 0, heading.size) and is_heading(other_heading, 0, other_heading.size)
  claim (substance(heading, text) == substance(other_heading, other_text))
    == (heading == other_heading and text == other_text)
}
