// These tests run the real main on a simulated network and clock.
import fake_net { Network }
import tasks
import server/scenarios {
  checkpoint, close, listen_at, send_sigterm, start, wait, write_bytes, write_file,
}
import ./peers { break_connections }
import ./samples { binary, filler, message, synop_heading, with_length }
import ./scenes {
  PeerSetup, Setup, expect_mistake, logged_of, received_by, send_on, stop, with_switch,
}

with scenarios

const both_down = Setup {
  peers: [
    PeerSetup { name: "archive", port: 9001, except: `["N*"]` },
    PeerSetup { name: "airport", port: 9002, headings: `["SA*", "FT* EG*", "* EGGY"]` },
  ],
}

const both_up = Setup { ..both_down, up: ["archive", "airport"] }

const metar_heading = "SAUK31 EGGY 061220"

// Ten kilobytes each, and all different.
fn large_metars(count: Size) -> List<Text> {
  List.filled_by(count, i => message(metar_heading, filler(10_000, "{i}")))
}

test "bulletins go unchanged, and in order, to just the peers that ask for them" {
  with_switch(both_up, () => {
    since = checkpoint()
    synop = message(synop_heading, number: "00017")
    metar = message(metar_heading, "METAR EGLL 061220Z 24010KT CAVOK=", "018")
    send_on("sender", synop + message("NOXX01 LSSW 061200") + metar)
    expect received_by("archive") == synop + metar
    expect received_by("airport") == metar
    expect since.was_logged(`no peer asks for "NOXX01 LSSW 061200"`)
  })
}

const example_configuration: [u8] = embed "../switch.json"

test "the example configuration routes as its patterns say" {
  with_switch(both_down, () => {
    stop()
    write_file("switch.json", example_configuration)
    start([])
    listen_at("archive", 9001)
    listen_at("airport", 9002)
    expect received_by("archive") == "" and received_by("airport") == ""

    since = checkpoint()
    headings: List<Text> = [
      "SMUK01 EGRR 061200",
      "SAUK31 EGRR 061200",
      "FTUK31 EGRR 061100",
      "FTUK32 EGRR 061100",
      "NOXX01 LSSW 061200",
    ]
    sent = headings.map(heading => message(heading))
    send_on("sender", sent.join(""))
    expect received_by("archive") == sent[..4].join("")
    expect received_by("airport") == sent[1..3].join("")
    expect since.was_logged(`no peer asks for "NOXX01 LSSW 061200"`)
  })
}

test "a heading's day and time are only checked for their shape" {
  with_switch(Setup { up: ["a"] }, () => {
    send_on("sender", message("SAUK31 EGRR 329999"))
    expect received_by("a") == message("SAUK31 EGRR 329999")
  })
}

test "the switch carries on after a wrong length" {
  with_switch(both_up, () => {
    since = checkpoint()
    send_on("sender", with_length(message(synop_heading), each(20, 9000)) + message(metar_heading))
    expect received_by("archive") == message(metar_heading)
    expect since.was_logged("synchronized after 82 bytes")
  })
}

test "a message that's cut off by a disconnection isn't finished by the next connection" {
  with_switch(both_up, () => {
    send_on("sender", message(synop_heading)[..50])
    close("sender")
    send_on("sender", message(synop_heading)[50..] + message(metar_heading))
    expect received_by("archive") == message(metar_heading)
  })
}

test "binary and fax messages are dropped, and text goes on" {
  with_switch(both_up, () => {
    since = checkpoint()
    send_on("sender", binary("GRIB\x01\x037777") + binary("chart", "FX") + message(synop_heading))
    expect received_by("archive") == message(synop_heading)
    expect since.was_logged("dropped a binary or fax message")
  })
}

test "a binary message whose length is too long holds up a bulletin for two seconds at most" {
  with_switch(both_up, () => {
    send_on("sender", with_length(binary("GRIB7777"), 400_000) + message(synop_heading))
    sent_at = checkpoint().at
    match each("stays silent", "keeps sending", "hangs up") {
      "keeps sending" => while checkpoint().at < sent_at + 2000 {
        send_on("sender", message("NOXX01 LSSW 061200"))
      }
      "hangs up" => close("sender")
      else => wait(2s)
    }

    expect received_by("archive", 200ms) == message(synop_heading)
  })
}

test "the rest of a binary message is awaited for two seconds" {
  with_switch(both_up, () => {
    sent = binary("GRIB{message(synop_heading)}7777")
    send_on("sender", sent[..sent.size - 1])
    wait(1700ms)
    send_on("sender", sent[sent.size - 1..] + message(metar_heading))
    expect received_by("archive") == message(metar_heading)
  })
}

test "a circuit stays up through a long silence, even in the middle of a message" {
  with_switch(both_up, () => {
    since = checkpoint()
    send_on("sender", message(synop_heading)[..50])
    wait(2h, jumps: 10)
    send_on("sender", message(synop_heading)[50..])
    expect received_by("archive") == message(synop_heading)
    expect logged_of("archive", since) == []
  })
}

test "a peer that was down gets what it missed, once" {
  with_switch(both_down, () => {
    send_on("sender", message(synop_heading))
    wait(1m)
    listen_at("archive", 9001)
    expect received_by("archive", 6s) == message(synop_heading)

    close("archive")
    send_on("sender", message(metar_heading))
    listen_at("archive", 9001)
    expect received_by("archive", 6s) == message(metar_heading)
  })
}

test "however long a peer has been down, it's dialed again within five seconds" {
  with_switch(both_down, () => {
    wait(5m + Duration.from_seconds(each(0..6)))
    listen_at("archive", 9001)
    expect write_bytes("archive", "", 5010ms).end is not :refused
  })
}

test "each outage is logged once, and its dials start out quickly again" {
  with_switch(both_down, () => {
    wait(1m)
    listen_at("archive", 9001)
    expect received_by("archive", 6s) == ""
    since = checkpoint()
    close("archive")
    wait(300ms)
    listen_at("archive", 9001)
    expect write_bytes("archive", "", 500ms).end is not :refused
    expect logged_of("archive", since).count(line => line.starts_with("down")) == 1
  })
}

test "a new connection to a peer isn't used for half a second" {
  with_switch(both_down, () => {
    send_on("sender", message(synop_heading))
    listen_at("archive", 9001)
    while write_bytes("archive", "", 10ms).end is :refused {}
    expect received_by("archive", 450ms) == ""
    expect received_by("archive", 100ms) == message(synop_heading)
  })
}

test "what a peer writes back is ignored, even a bulletin" {
  with_switch(both_up, () => {
    expect write_bytes("archive", large_metars(50).join(""), 1s).bytes().is_empty()
    send_on("sender", message(metar_heading))
    expect received_by("archive") == message(metar_heading)
    expect received_by("airport") == message(metar_heading)
  })
}

test "a peer that hangs up as soon as it's dialed loses nothing" {
  with_switch(both_down, () => {
    send_on("sender", message(synop_heading))
    listen_at("archive", 9001)
    while write_bytes("archive", "", 10ms).end is :refused {}
    close("archive")
    listen_at("archive", 9001)
    expect received_by("archive", 6s) == message(synop_heading)
  })
}

test "a peer that stops reading delays no other, and catches up later" {
  with_switch(both_up, () => {
    stream = large_metars(50).join("")
    send_on("sender", stream)
    expect received_by("archive") == stream
    wait(5m)
    expect received_by("airport") == stream
  })
}

test "after a break in the middle of a message, the next connection begins with a whole one" {
  with_switch(both_up, () => {
    long = message(metar_heading, filler(400_000))
    send_on("sender", long)
    close("airport")
    listen_at("airport", 9002)
    expect received_by("airport", 6s) == long
  })
}

test "a peer that hangs up while it's behind gets what its system hadn't acknowledged" {
  with_switch(both_up, () => {
    bulletins = large_metars(each(6, 50))
    send_on("sender", bulletins.join(""))
    break_connections(9002)
    close("airport")
    listen_at("airport", 9002)

    // Its system had acknowledged 32 KB, which is three bulletins.
    expect received_by("airport", 6s) == bulletins[3..].join("")
  })
}

test "a full outbox turns away routine bulletins, and still takes corrections and amendments" {
  with_switch(Setup { ..both_down, outbox_bytes: "25000" }, () => {
    since = checkpoint()
    routine = large_metars(4)
    revisions = message("{metar_heading} CCA") + message("{metar_heading} AAA")
    send_on("sender", routine.join("") + message("{metar_heading} RRA") + revisions)
    listen_at("airport", 9002)
    expect received_by("airport", 6s) == routine[..3].join("") + revisions
    expect since.was_logged(`peer airport: outbox full, so it missed "SAUK31 EGGY 061220"`)
  })
}

test "corrections have as much room again as routine bulletins, and no more" {
  with_switch(Setup { ..both_down, outbox_bytes: "25000" }, () => {
    since = checkpoint()
    corrections = List.filled_by(6, i => message("{metar_heading} CCA", filler(10_000, "{i}")))
    send_on("sender", corrections.join(""))
    listen_at("airport", 9002)
    expect received_by("airport", 6s) == corrections[..5].join("")
    expect since.was_logged(`peer airport: outbox full, so it missed "SAUK31 EGGY 061220 CCA"`)
  })
}

test "a repeat is dropped under any sequence number, from any sender" {
  with_switch(both_up, () => {
    send_on("first", message(synop_heading) + message(synop_heading))
    send_on(
      "second",
      message(synop_heading, number: "002") + message(synop_heading, number: "00003"),
    )
    expect received_by("archive") == message(synop_heading)
  })
}

test "a space after the sequence number is forwarded, and doesn't make a bulletin new" {
  with_switch(both_up, () => {
    since = checkpoint()
    spaced = "00000040AN\x01\r\r\n123 \r\r\nSMUK01 EGRR 061200\r\r\nNIL=\r\r\n\x03"
    send_on("sender", spaced + message(synop_heading, "NIL=", "124"))
    expect received_by("archive") == spaced
    expect since.was_logged("dropped a repeat")
  })
}

test "nothing but spaces may follow the sequence number" {
  with_switch(both_up, () => {
    since = checkpoint()
    spaced = message(metar_heading, number: "00123   ")
    malformed = message(metar_heading, "FG=", each("123\t", " 123", "12 ", "123 4"))
    send_on("sender", spaced + malformed)
    expect received_by("archive") == spaced and received_by("airport") == spaced
    expect since.was_logged("its starting line is malformed")
  })
}

test "each new correction or amendment gets through, and only its repeat is dropped" {
  with_switch(both_up, () => {
    stream = [
      message(metar_heading, "CAVOK="),
      message("{metar_heading} CCA", "CAVOK="),  // Only the marker is new.
      message("{metar_heading} CCA", "FG="),     // Only the text is new.
      message("{metar_heading} CCB", "FG="),
      message("{metar_heading} AAA", "FG="),
      message(metar_heading, "FG="),
    ].join("")
    send_on("sender", stream + stream)
    expect received_by("airport") == stream
  })
}

test "a damaged copy doesn't make the sound one a repeat" {
  with_switch(both_up, () => {
    send_on("sender", with_length(message(synop_heading), 71) + message(synop_heading))
    expect received_by("archive") == message(synop_heading)
  })
}

test "a bulletin is remembered for a set time from when it first came" {
  with_switch(Setup { ..both_up, remember_seconds: "60" }, () => {
    for number in ["001", "002", "003"] {
      send_on("sender", message(synop_heading, number: number))
      wait(40s)
    }

    expect received_by("archive") == message(synop_heading) + message(synop_heading, number: "003")
  })
}

test "by default, a bulletin is remembered for 24 hours" {
  with_switch(both_up, () => {
    send_on("sender", message(synop_heading))
    expect received_by("archive") == message(synop_heading)
    wait(24h - 10s, jumps: 10)
    send_on("sender", message(synop_heading, number: "002"))
    expect received_by("archive") == ""
    wait(10s)
    send_on("sender", message(synop_heading, number: "003"))
    expect received_by("archive") == message(synop_heading, number: "003")
  })
}

test "sending a bulletin again gives it to just the peer that missed it" {
  with_switch(Setup { ..both_down, outbox_bytes: "1" }, () => {
    listen_at("archive", 9001)
    (early, late) = (message(metar_heading, "CAVOK="), message(metar_heading, "FG="))
    for bulletin in [early, late] {
      send_on("sender", bulletin)
      expect received_by("archive", 6s) == bulletin
    }

    listen_at("airport", 9002)
    expect received_by("airport", 6s) == early
    for expected in [late, ""] {
      send_on("sender", early + late)
      expect received_by("airport") == expected
      expect received_by("archive") == ""
    }
  })
}

type Report = original | correction | other
type Step = send(Report) | send_damaged(Report) | let_time_pass
type Steps = List<Step> where it.size <= 12

fn report_message(report: Report, number: Str) -> Text {
  match report {
    :original => message(metar_heading, "CAVOK=", number)
    :correction => message("{metar_heading} CCA", "CAVOK=", number)
    :other => message(metar_heading, "FG=", number)
  }
}

// An outbox is full after a bulletin or two. The archive keeps up, and the airport is down at
// first.
test "the switch agrees with a plain list of what each peer is owed" (steps: Steps) {
  with_switch(Setup { ..both_down, outbox_bytes: "50", remember_seconds: "100" }, () => {
    listen_at("archive", 9001)
    expect received_by("archive", 2s) == ""
    var remembered = List<Report>(), missed = List<Report>(), for_airport = ""
    for i, step in steps {
      match step {
        :send(report) => {
          sent = report_message(report, i.zero_pad(3))
          send_on("sender", sent)
          is_new = not remembered.has(report)
          expect received_by("archive") == if is_new { sent } else { "" }
          if is_new {
            remembered.push(report)
            has_room = for_airport.size < if report is :correction { 100 } else { 50 }
            if has_room { for_airport.add(sent) } else { missed.push(report) }
          }
        }
        :send_damaged(report) => send_on("sender", with_length(report_message(report, "999"), 400))
        :let_time_pass => {
          wait(100s)
          (remembered, missed) = ([], [])
        }
      }
    }

    listen_at("airport", 9002)
    expect received_by("airport", 6s) == for_airport
    for report in remembered {
      again = report_message(report, "00000")
      send_on("sender", again)
      expect received_by("airport") == if missed.has(report) { again } else { "" }
      expect received_by("archive") == ""
    }
  })
}

test "senders that act at once get one copy of each bulletin through, and none is mixed up" {
  with_switch(both_up, () => {
    common = message(synop_heading)
    own = List.filled_by(3, i => message(metar_heading, "METAR {i}="))
    _ = simulate(only: [], () => tasks.map_index(3, i => {
      send_on("sender-{i}", own[i][..30])
      send_on("sender-{i}", own[i][30..] + common)
    }))

    received = received_by("archive")
    expect (own + [common]).all(bulletin => received.count(bulletin) == 1)
    expect received.size == own.join("").size + common.size
  })
}

// What the archive gets of bulletins that are sent all at once, if it reads as fast as they come.
// Work takes no time here, so any delay in the network would make it a slow peer.
fn received_of_burst(streams: [Text]) -> Text {
  Network.set_faults(fake_net.no_faults)
  (_, received) = tasks.all(
    () => tasks.map_index(streams.size, i => send_on("sender-{i}", streams[i])),
    () => received_by("archive"),
  )
  received
}

fn burst_of(sender: Int, count: Size, size: Size) -> List<Text> {
  List.filled_by(count, i => message(synop_heading, filler(size, "{sender} {i}")))
}

test "a peer that keeps up misses nothing when twenty senders send at once" {
  with_switch(Setup { ..both_up, outbox_bytes: "500000" }, () => {
    streams = List.filled_by(20, sender => burst_of(sender, 100, 1000).join(""))
    expect received_of_burst(streams).count("\x03") == 2000
  })
}

test "a peer that keeps up misses nothing of a burst that's larger than its outbox" {
  with_switch(Setup { ..both_up, outbox_bytes: "25000" }, () => {
    expect received_of_burst([burst_of(0, 50, 1000).join("")]).count("\x03") == 50
  })
}

test "a peer that keeps up misses nothing when many senders each send a little at once" {
  with_switch(Setup { ..both_up, outbox_bytes: "2000" }, () => {
    for sender in 0..50 { send_on("sender-{sender}", "") }

    streams = List.filled_by(50, sender => burst_of(sender, 1, 1000).join(""))
    expect received_of_burst(streams).count("\x03") == 50
  })
}

data Burst { count: u8, size: u8, is_held_up: Bool }
type Bursts = List<Burst> where it.size <= 8

// Bulletins that were held up behind a binary message are all released at the same moment.
test "a peer that keeps up gets each sender's bulletins in order, whatever its outbox holds" (
  bursts: Bursts,
  outbox_bytes: u16,
) {
  with_switch(Setup { ..both_up, outbox_bytes: "{Int(outbox_bytes) + 1}" }, () => {
    sent =
      List.filled_by(bursts.size, i => burst_of(i, bursts[i].count % 32, Int(bursts[i].size) * 16))
    hold_up = with_length(binary("GRIB7777"), 400_000)
    streams = List.filled_by(
      sent.size,
      i => (if bursts[i].is_held_up { hold_up } else { "" }) + sent[i].join(""),
    )
    var received = received_of_burst(streams)
    if bursts.any(burst => burst.is_held_up) { received.add(received_by("archive", 3s)) }

    messages = received.split('\x03').map(part => "{part}\x03")
    for own in sent { expect messages.filter(part => own.has(part)) == own }

    expect received.size == sent.sum(own => own.join("").size)
  })
}

test "a sender whose address isn't listed is hung up on" {
  with_switch(Setup { ..both_up, senders: `["192.0.2.0/24", "2001:db8::1"]` }, () => {
    expect write_bytes("stranger", message(synop_heading), 1s).is_closed()
    expect received_by("archive") == ""
  })
}

test "a web page can't post a bulletin through its visitor's browser" {
  with_switch(both_up, () => {
    request = "POST / HTTP/1.1\r\nHost: 127.0.0.1\r\n\r\n{message(synop_heading)}"
    expect write_bytes("browser", request, 1s).is_closed()
    expect received_by("archive") == ""
  })
}

test "a connection that begins as TLS does is closed, and its bulletin isn't remembered" {
  with_switch(Setup { up: ["a"] }, () => {
    hello: List<u8> = [0x16, 0x03, 0x01, 0x02, 0x00, 0x01, 0x00, 0x01, 0xfc, 0x03, 0x03]
    expect write_bytes("browser", concat([hello, message("SAUK31 EGRR 061200")]), 1s).is_closed()
    again = message("SAUK31 EGRR 061200", number: "002")
    send_on("sender", again)
    expect received_by("a") == again
  })
}

test "a mistake in the configuration is named, and the switch doesn't start" {
  peer = `{"name": "a", "address": "127.0.0.1:9001", "headings": ["SA*"]}`
  (entries, complaint) = each(
    (peer.replace("SA*", "SA"), "must be a pattern"),
    (peer.replace(":9001", ""), "must be HOST:PORT"),
    (peer.replace("headings", "headers"), "isn't allowed here"),
    ("{peer}, {peer}", "two are named a"),
    ("", "at least one"),
  )
  expect_mistake("\{\"peers\": [{entries}]}", complaint)
}

test "a bulletin can be remembered for 1 second to 27 days" {
  (seconds, is_allowed) = each((0, false), (1, true), (2_332_800, true), (2_332_801, false))
  setup = Setup { ..both_up, remember_seconds: "{seconds}" }
  if is_allowed {
    with_switch(setup, () => {})
  } else {
    expect_mistake(setup.configuration(), "remember_seconds")
  }
}

test "an outbox can hold from 1 byte to a terabyte" {
  with_switch(Setup { outbox_bytes: each("1", "1099511627776") }, stop)
}

test "any other outbox_bytes is a mistake" {
  setup = Setup { outbox_bytes: each("0", "-1", "1.5", "1099511627777") }
  expect_mistake(setup.configuration(), "outbox_bytes")
}

test "a shutdown drops a half-sent bulletin, and logs its size" {
  with_switch(Setup { up: ["a"] }, () => {
    (r1, r2) = (message("SAUK31 EGRR 061200", "R1="), message("SAUK31 EGRR 061200", "R2="))
    since = checkpoint()
    send_on("sender", r1 + r2[..20])
    wait(1400ms)
    stop()
    expect received_by("a") == r1 and since.was_logged("ended with 20 bytes left over")
  })
}

test "a shutdown doesn't wait for an idle sender" {
  with_switch(both_up, () => {
    send_on("sender", message(synop_heading))
    since = checkpoint()
    send_sigterm()
    expect since.exit_codes() == [0]
    expect checkpoint().at - since.at < 1000
  })
}

test "a shutdown lets a peer that's behind catch up" {
  with_switch(both_up, () => {
    stream = large_metars(50).join("")
    send_on("sender", stream)
    expect received_by("archive") == stream
    since = checkpoint()
    (_, received) = tasks.all(send_sigterm, () => {
      _ = tasks.sleep(1s)
      received_by("airport")
    })

    expect received == stream
    expect since.exit_codes() == [0]
    expect not since.was_logged("left unsent")
  })
}

test "a shutdown finishes the write that it interrupts, and counts exactly what's left" {
  with_switch(both_up, () => {
    bulletins = large_metars(50)
    send_on("sender", bulletins.join(""))
    expect received_by("archive") == bulletins.join("")
    since = checkpoint()
    (_, received) = tasks.all(send_sigterm, () => {
      _ = tasks.sleep(3200ms)
      received_by("airport")
    })

    count = received.count("\x03")
    expect 0 < count < 50 and received == bulletins[..count].join("")
    expect since.exit_codes() == [0]
    expect logged_of("airport", since) == ["bulletins left unsent: {50 - count}"]
    expect logged_of("archive", since) == []
  })
}

// The simulated network can't enlarge a connection's buffer, so this is the last resort.
// test/shutdown.stet has a stuck peer on a real one.
test "a shutdown doesn't wait long for a peer that's down or stuck, and logs what it loses" {
  with_switch(both_down, () => {
    listen_at("airport", 9002)
    expect received_by("airport", 6s) == ""
    send_on("sender", large_metars(50).join(""))
    since = checkpoint()
    send_sigterm()
    expect since.exit_codes() == [0]
    expect checkpoint().at - since.at < 4000
    expect logged_of("archive", since) == ["bulletins left unsent: 50"]

    // Its system had acknowledged 32 KB, which is three bulletins, and drops them at the reset.
    expect logged_of("airport", since) == [
      "reset in the middle of a write, and may lose what it hasn't read",
      "bulletins left unsent: 47",
    ]
    reply = write_bytes("airport", "", 1s)
    expect reply.end is :truncated and reply.bytes().is_empty()
  })
}

test "bulletins that are still on their way at shutdown are logged, and delivered" {
  with_switch(both_up, () => {
    stream = large_metars(6).join("")
    send_on("sender", stream)
    expect received_by("archive") == stream
    since = checkpoint()
    send_sigterm()
    expect logged_of("airport", since) == ["bulletins sent that may not arrive: 3"]
    expect received_by("airport") == stream
  })
}
