// The operator's heading patterns, such as "SA*" or "FT??31 EG*".
import ./bulletins { Heading, heading_shape }

// A mask for each of the heading's first three groups, in which ? stands for any character.
pub type Pattern { category: Text, center: Text, time: Text }

pub Pattern is Shown, FromText {
  misfit = "must be a pattern for TTAAii CCCC YYGGgg, such as SA* or FT??31 EG*"

  fn text(self) -> Text { "{@category} {@center} {@time}" }

  fn read(text: Str) -> Pattern? {
    groups = text.words().list()
    if groups.size > 3 { return none }
    Pattern {
      category: try parse_mask(try groups.first(), heading_shape[..6]),
      center: try parse_mask(groups.get(1) else "*", heading_shape[7..11]),
      time: try parse_mask(groups.get(2) else "*", heading_shape[12..]),
    }
  }
}

// A group of the wrong shape could never match, so it's refused and not left to lose bulletins.
fn parse_mask(group: Str, shape: [u8]) -> Text? {
  mask: Text = if group.strip_suffix("*") is some(start) {
    start.pad_end(shape.size, '?')
  } else {
    group
  }

  if mask.size != shape.size { return none }
  for i, byte in mask.bytes {
    if byte != '?' and not bulletins.fits(byte, shape[i]) { return none }
  }

  mask
}

fn fits(mask: [u8], group: [u8]) -> Bool {
  claim result == agrees(mask, group)

  if mask.size != group.size { return false }
  for i, byte in mask {
    if byte != '?' and byte != group[i] { return false }
  }

  true
}

fn Pattern.matches(self, heading: Heading) -> Bool {
  fits(@category, heading.category) and fits(@center, heading.center) and fits(@time, heading.time)
}

spec fn agrees(mask: [u8], group: [u8]) -> Bool {
  mask.size == group.size and every i in 0..mask.size { mask[i] == '?' or mask[i] == group[i] }
}

spec fn covers(pattern: Pattern, heading: Heading) -> Bool {
  agrees(pattern.category, heading.category)
    and agrees(pattern.center, heading.center)
    and agrees(pattern.time, heading.time)
}

// What one peer asks for.
pub data Selection { headings: List<Pattern>, exceptions: List<Pattern> }

pub fn Selection.includes(self, heading: Heading) -> Bool {
  claim result
    == ((any pattern in @headings { covers(pattern, heading) })
      and not any pattern in @exceptions { covers(pattern, heading) })

  @headings.any(pattern => pattern.matches(heading))
    and not @exceptions.any(pattern => pattern.matches(heading))
}

// No choice of patterns can give a peer a bulletin and leave out its correction or amendment.
pub proof fn corrections_follow_originals(selection: Selection, original: Heading, marker: Text) {
  claim selection.includes(Heading { ..original, marker }) == selection.includes(original)
}
