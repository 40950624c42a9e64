// Messages for the tests, written from the procedure and with none of the switch's code.

pub const synop_heading = "SMUK01 EGRR 061200"
pub const synop_text = "AAXX 06124\r\r\n03772 41470 82312 10084="

// The part of a message from SOH through ETX.
pub fn body(heading: Str, text: Str, number: Str = "001") -> Text {
  "\x01\r\r\n{number}\r\r\n{heading}\r\r\n{text}\r\r\n\x03"
}

pub fn framed(contents: Str, kind: Str = "AN") -> Text {
  "{contents.size.zero_pad(8)}{kind}{contents}"
}

pub fn message(heading: Str, text: Str = synop_text, number: Str = "001") -> Text {
  framed(body(heading, text, number))
}

pub fn with_length(sound: Str, length: Int) -> Text { "{length.zero_pad(8)}{sound[8..]}" }

pub fn binary(contents: Str, kind: Str = "BI") -> Text {
  framed(body("HTXA50 EGRR 061200", contents), kind)
}
