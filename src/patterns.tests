import ./samples { message, synop_heading }

fn pattern(text: Str) -> Pattern { Pattern.read(text) else panic("a bad pattern") }

fn with_at(line: Str, at: Size, character: Char) -> Text {
  "{line[..at]}{character}{line[at + 1..]}"
}

const taf = Heading { category: "FTUK31", center: "EGGY", time: "061100", marker: none }

test "a pattern matches group by group, and a group that's left out matches anything" {
  text =
    each("*", "F*", "FTUK31", "FTUK31*", "FT??31 EG*", "* EGGY", "* * ??11*", "FTUK31 EGGY 061100")
  expect pattern(text).matches(taf)
}

test "every group that's given has to match" {
  text = each("S*", "FTUK32", "FT??31 LF*", "* EGRR", "* * ??12*", "UK*", "EGGY*")
  expect not pattern(text).matches(taf)
}

test "a pattern that could never match is refused" {
  text = each("", "FT", "FTUK311*", "ft*", "F*31", "**", "FT* EG", "FT* * 11", "* * * CCA", "É*")
  expect Pattern.read(text) is none
}

test "a pattern with a letter where headings have a digit, or the reverse, is refused" {
  expect Pattern.read(each("SMUKO1", "F0*", "SA* 0612*", "SA* * EG*", "* * ??12Z?")) is none
}

test "a pattern may ask for a character just where a bulletin's heading can have it" {
  at = each(0..synop_heading.size)
  if synop_heading[at] == ' ' { return }
  character = Char(u8(each(Int('+')..=Int('z'))))
  if character == '?' { return }
  (mask, heading) =
    (with_at("?????? ???? ??????", at, character), with_at(synop_heading, at, character))
  bulletin = bulletins.parse(message(heading)) catch _ {
    expect Pattern.read(mask) is none
    return
  }

  expect pattern(mask).matches(bulletin.heading)
}

test "an exception overrides the patterns that match" {
  headings = [pattern("S*"), pattern("F*")]
  expect Selection { headings, exceptions: [pattern("FC*")] }.includes(taf)
  expect not Selection { headings, exceptions: [pattern("* EGGY")] }.includes(taf)
  expect not Selection { headings: [], exceptions: [] }.includes(taf)
}
