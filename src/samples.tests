// Messages for the tests, written from the procedure and with none of the switch's code.

pub const synop_heading = "SMUK01 EGRR 061200"
pub const synop_text = "AAXX 06124\r\r\n03772 41470 82312 10084="

// The part of a message from SOH through ETX.
fn body(heading: Str, text: Str, number: Str = "001") -> Text {
  "\x01\r\r\n{number}\r\r\n{heading}\r\r\n{text}\r\r\n\x03"
}

pub fn framed(contents: Str, kind: Str = "AN") -> Text {
  "{contents.size.zero_pad(8)}{kind}{contents}"
}

pub fn message(heading: Str, text: Str = synop_text, number: Str = "001") -> Text {
  framed(body(heading, text, number))
}

// A text of `size` bytes, or more if the label needs them. Texts with different labels differ.
pub fn filler(size: Size, label: Str = "") -> Text { "{label} ".pad_end(size, '7') }

// A message that has `size` bytes in all, prefix included.
pub fn sized(
  size: Size,
  label: Str = "",
  heading: Str = synop_heading,
  number: Str = "001",
) -> Text {
  message(heading, filler(size - message(heading, "", number).size, label), number)
}

// Forty small ones, from FTUK01 to FTUK40.
pub fn corrections(number: Str) -> List<Text> {
  List.filled_by(40, i => message("FTUK{(i + 1).zero_pad(2)} EGRR 061100 CCA", "NIL=", number))
}

pub fn with_length(sound: Str, length: Int) -> Text { "{length.zero_pad(8)}{sound[8..]}" }

pub fn binary(contents: Str, kind: Str = "BI") -> Text {
  framed(body("HTXA50 EGRR 061200", contents), kind)
}
