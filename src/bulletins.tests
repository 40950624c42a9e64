import ./samples { framed, message, synop_heading }

test "a heading's groups are read, under a sequence number of three or five digits" {
  sent = message("FTUK31 EGGY 061100 AAB", number: each("000", "12345"))
  bulletin = parse(sent)
  expect bulletin.message == sent.bytes
  expect bulletin.heading
    == Heading { category: "FTUK31", center: "EGGY", time: "061100", marker: "AAB" }
}

test "the marker is optional, and spaces may follow the heading" {
  expect "{parse(message(synop_heading + each("", " "))).heading}" == synop_heading
}

test "just the markers that begin CC or AA are corrections and amendments" {
  expect parse(message("{synop_heading} {each("CCA", "CCZ", "AAA", "AAX")}")).heading.is_revision()
  other = each("", " RRA", " PAA", " ACC", " CAA")
  expect not parse(message(synop_heading + other)).heading.is_revision()
}

test "a malformed heading is refused" {
  heading = each(
    "",
    "SMUK01 EGRR",
    "SMUK1 EGRR 061200",
    "SMU001 EGRR 061200",
    "smuk01 EGRR 061200",
    "SMUK01 EGRRR 061200",
    "SMUK01 EGRR 06120Z",
    "SMUK01  EGRR 061200",
    "SMUK01 EGRR 061200 CC",
    "SMUK01 EGRR 061200 CCA CCB",
  )
  expect parse(message(heading)) fails :heading
}

test "nothing but spaces may follow a heading" {
  heading = synop_heading + each("", " CCA") + each("", " ")
  padding = each("\t", "\r", "\n", "\r\n", "\x0b", "\x0c", "\x00") + each("", " ")
  expect parse(message(heading + padding)) fails :heading
}

test "a heading has to end its line" {
  expect parse(framed("\x01\r\r\n001\r\r\n{synop_heading}\x03")) fails :heading
}

test "a malformed starting line is refused" {
  expect parse(message(synop_heading, number: each("", "01", "0001", "00A"))) fails :starting_line
  expect parse(framed("\x01\x03")) fails :starting_line
  expect parse(framed("\x01\r\n001\r\n{synop_heading}\r\nNIL\r\n\x03")) fails :starting_line
}

test "a fingerprint ignores the sequence number, and any spaces after it" {
  again = message(synop_heading, number: each("002", "00001") + " ".repeat(each(0, 1, 2, 5000)))
  expect parse(again).fingerprint == parse(message(synop_heading)).fingerprint
}

test "a fingerprint ignores spaces after the heading, and not those in the text" {
  original = parse(message(synop_heading, "NIL=")).fingerprint
  expect parse(message("{synop_heading}  ", "NIL=")).fingerprint == original
  expect parse(message(synop_heading, each(" NIL=", "NIL= ", "NIL=\r\r\n"))).fingerprint != original
}

test "a fingerprint depends on every character of the heading and the text" {
  original = message("{synop_heading} CCA")
  at = each(20..original.size - 4)
  var changed = copy original.bytes
  if not changed[at].is_letter() and not changed[at].is_digit() { return }
  changed[at] = if changed[at].is_digit() { '5' } else { 'Z' }
  expect parse(changed).fingerprint != parse(original).fingerprint
}
