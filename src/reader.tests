import ./samples { binary, filler, message, sized, synop_heading, with_length }

fn first() -> Text { message(synop_heading) }

fn second() -> Text {
  message("SAUK31 EGGY 061220", "METAR EGLL 061220Z 24010KT CAVOK=", "002")
}

// The messages that are found in a stream that arrives `chunk_size` bytes at a time.
fn found_in(stream: Str, chunk_size: Int = 1 << 20) -> List<Text> {
  var reader = Reader.new()
  read_all(edit reader, stream, chunk_size)
}

fn read_all(edit reader: Reader, stream: Str, chunk_size: Int = 1 << 20) -> List<Text> {
  var found = List<Text>()
  for chunk in stream.bytes.chunks(chunk_size) {
    found += messages_in(reader.read(chunk, Clock.monotonic()))
  }

  found
}

fn messages_in(events: [Event]) -> List<Text> {
  events.filter_map(event => if event is :bulletin(bulletin) {
    bulletin.message.utf8_lossy()
  } else {
    none
  })
}

test "messages are found however the stream is split" {
  expect found_in(first() + second(), each(1..200)) == [first(), second()]
}

test "a wrong length costs only its own message, even if it reaches to a later ETX" {
  length = each(0..400)
  if length == first().size - 10 { return }
  stream = with_length(first(), length) + second() + second()
  expect found_in(stream, each(1, 1000)) == [second(), second()]
}

test "a garbled prefix costs only its own message" {
  prefix =
    each("0000x072AN", "+0000072AN", "      72AN", "99999999AN", "00500000AN", "00000072", "")
  expect found_in(prefix + first()[10..] + second(), each(1, 1000)) == [second()]
}

test "a message that's cut off anywhere isn't passed on" {
  expect found_in(first()[..each(0..first().size)] + second()) == [second()]
}

test "a cut message isn't completed by a next one that fills its length exactly" {
  long = message(synop_heading, filler(200))
  expect found_in(long[..long.size - second().size] + second()) == [second()]
}

test "a message may be 500,000 bytes long, and no longer" {
  (longest, too_long) = (sized(500_010), sized(500_011))  // The length leaves out the prefix.
  expect found_in(too_long + longest, 65_536) == [longest]
}

test "a stretch of damage is reported once, with its size" {
  var reader = Reader.new()
  expect reader.read("noise \x01 and more noise \x01 and more", Clock.monotonic()) == [:lost_sync]
  expect reader.read(second(), Clock.monotonic()) is [:regained_sync(33), :bulletin(_)]
  expect reader.leftover_size() == 0
}

test "a message with a bad heading costs only itself" {
  expect found_in(message("NO HEADING") + second()) == [second()]
}

test "a binary or fax message is skipped whole, even if its data looks like a text message" {
  stream = binary("GRIB{first()}{each("", "\x01\x03")}7777", each("BI", "FX")) + second()
  expect found_in(stream, each(1, 1000)) == [second()]
}

test "a binary message's wrong length costs only itself, even if it reaches to a later ETX" {
  sound = binary("GRIB7777")
  length = each(0..sound.size * 2 + first().size + second().size - 9)
  stream = with_length(sound, length) + first() + sound + second()
  expect found_in(stream, each(1, 1000)) == [first(), second()]
}

test "a bulletin between two binary messages survives when both have wrong lengths" {
  tail = first() + with_length(binary("GRIB7777"), 3)
  head = binary("BUFR7777")
  expect found_in(with_length(head, head.size - 10 + tail.size) + tail) == [first()]
}

// A binary message whose length takes in all that follows it.
fn overrunning(head: Str, tail: Str) -> Text {
  with_length(head, head.size - 10 + tail.size) + tail
}

test "a bulletin survives between a binary length that's too long and a garbled one" {
  garbled = each("0000x072AN", "99999999AN", "00000003AN", "00000072", "") + second()[10..]
  sound = binary("GRIB7777", each("BI", "FX"))
  head = sound[..each(sound.size, sound.size - 1, 11)]
  expect found_in(overrunning(head, first() + garbled), each(1, 1000)) == [first()]
}

test "a bulletin survives behind a binary length that reaches to a message with no start" {
  stream = overrunning(binary("GRIB7777"), first() + second()[each(11, 40)..])
  expect found_in(stream, each(1, 1000)) == [first()]
}

test "each binary message has two seconds of its own" {
  var reader = Reader.new()
  (sound, start) = (binary("GRIB7777"), Clock.monotonic())
  expect reader.read(sound[..20], start) == [] and reader.deadline == start + 2s
  expect reader.read(sound[20..] + sound[..20], start + 1s) == [:binary(sound.size)]
  expect reader.deadline == start + 3s
}

test "thousands of nested binary prefixes are each looked at once" {
  var stream = ""
  for left in reverse 0..20_000 { stream.add("{(left * 11 + 250_001).zero_pad(8)}BI\x01") }

  stream.add("7".repeat(249_996) + "\r\r\n\x03")
  expect found_in(stream + second()) == [second()]
}

type Part = sound(u8) | wrong_length(u8) | cut_short(u8) | noise(List<u8>)

test "just the sound messages are found among damaged ones" (parts: List<Part>, split: u8) {
  var stream = "", expected = List<Text>()
  for part in parts {
    match part {
      :sound(size) => {
        sound = message(synop_heading, "7".repeat(size))
        stream.add(sound)
        expected.push(sound)
      }
      // Its own is 72.
      :wrong_length(length) => stream.add(with_length(first(), Int(length) * 2 + 1))
      :cut_short(size) => stream.add(first()[..Int(size) % first().size])
      // Noise that ended in ETX could complete a message that was cut short, so it has none.
      :noise(bytes) => for byte in bytes { stream.add(["0", "AN", "\x01", "\r\r\n"][byte % 4]) }
    }
  }

  expect found_in(stream, Int(split) + 1) == expected
}

type Kind = text | binary
type Length = right | garbled | too_short | too_long | reaches_last | reaches_next

// A length that reaches to a later ETX looks right, and chance would seldom give one.
test "no mix of wrong lengths, of text or binary, costs a sound message" {
  set_time_limit(120s)
  var stream = "", expected = List<Text>(), next_size = 0
  for number in ["004", "003", "002", "001"] {
    kind = each(Kind.all)
    sound = if kind is :text { message(synop_heading, number: number) } else { binary("GRIB7777") }
    length = sound.size - 10
    sent = match each(Length.all) {
      :right => sound
      :garbled => "x{sound[1..]}"
      :too_short => with_length(sound, length - 1)
      :too_long => with_length(sound, 400_000)
      :reaches_last => with_length(sound, length + stream.size)
      :reaches_next => with_length(sound, length + next_size)
    }

    if kind is :text and sent == sound { expected.insert(0, sound) }
    stream = sent + stream
    next_size = sent.size
  }

  var reader = Reader.new()
  found = read_all(edit reader, stream)
  expect found + messages_in(reader.stop_waiting()) == expected
}
