// What a resend mends, in the real main on a simulated network. Peers a and b both ask for
// everything. Peer a is played on a socket of its own, so that it can end in different ways.
import net
import tasks
import server/scenarios { checkpoint, listen_at, send_sigterm, wait, write_bytes }
import ./main
import ./samples { corrections, filler, message, synop_heading }

with scenarios

const peers = `
  "peers": [
    {"name": "a", "address": "127.0.0.1:9001", "headings": ["*"]},
    {"name": "b", "address": "127.0.0.1:9002", "headings": ["*"]}
  ]
  `

const doubt = "peer a: bulletins that may not have been read"

// The scenario is given a's listener.
fn with_switch(extra: Str = "", scenario: fn(net.Conn)) {
  scenarios.run(
    main.main,
    settings: ["--listen", "127.0.0.1:8090", "--config", "switch.json"],
    files: [("switch.json", "\{{extra}{peers}}")],
    () => {
      listen_at("b", 9002)
      expect received_by_b() == ""
      scenario(net.listen("127.0.0.1", 9001))
    },
  )
}

// Waits until the switch has dialed, and the connection has settled.
fn next_circuit(door: net.Conn) -> net.Conn {
  :ok(circuit) = tasks.limit_waits(6s, () => Net.accept(door)) else panic("nobody dialed")
  wait(600ms)
  circuit
}

fn send(bulletins: [Text]) { _ = write_bytes("sender", bulletins.join(""), 100ms) }

fn received_by_b() -> Text { write_bytes("b", "", 1s).bytes().utf8_lossy() }

// Reads until the switch has been silent for a second.
fn received(circuit: net.Conn) -> Text {
  var bytes = List<u8>()
  while tasks.limit_waits(1s, () => Net.read(circuit, edit bytes, 64 << 10)) is :ok(_) {}

  bytes.utf8_lossy()
}

fn doubts(since: scenarios.Checkpoint) -> List<Text> {
  since.log_lines().filter(line => line.starts_with(doubt))
}

fn count_repeats(since: scenarios.Checkpoint) -> Int {
  since.log_lines().count(line => line.contains("dropped a repeat"))
}

test "a resend gives a peer that was reset what it hadn't read, once, and no other peer" {
  with_switch(scenario: door => {
    hung = next_circuit(door)
    since = checkpoint()
    send(corrections("001"))
    expect received_by_b() == corrections("001").join("")
    net.reset(hung)
    a = next_circuit(door)
    expect doubts(since)
      == ["{doubt}: 40, from \"FTUK01 EGRR 061100 CCA\" to \"FTUK40 EGRR 061100 CCA\""]
    expect received(a) == ""

    send(corrections("002"))
    expect received(a) == corrections("002").join("")
    expect count_repeats(since) == 0
    send(corrections("003"))
    expect count_repeats(since) == 40
    expect received(a) == "" and received_by_b() == ""
  })
}

test "a peer that closes in good order leaves nothing in doubt" {
  with_switch(scenario: door => {
    first = next_circuit(door)
    since = checkpoint()
    send(corrections("001"))
    expect received(first) == corrections("001").join("")
    Net.close(first)
    a = next_circuit(door)
    send(corrections("002"))
    expect doubts(since) == [] and count_repeats(since) == 40
    expect received(a) == ""
  })
}

test "a shutdown with no data folder leaves nothing in doubt, even if it resets a stuck peer" {
  with_switch(scenario: door => {
    _stuck = next_circuit(door)
    since = checkpoint()
    send(corrections("001") + [message(synop_heading, filler(each(10, 400_000)))])
    send_sigterm()
    expect since.exit_codes() == [0] and doubts(since) == []
  })
}

test "a peer that stays down after a reset has each resent bulletin queued once" {
  with_switch(scenario: door => {
    hung = next_circuit(door)
    send(corrections("001"))
    Net.close(door)
    net.reset(hung)
    wait(1s)
    fresh = [message(synop_heading)]
    send(corrections("002") + corrections("003") + fresh)
    a = next_circuit(net.listen("127.0.0.1", 9001))
    expect received(a) == (corrections("002") + fresh).join("")
    expect received_by_b() == (corrections("001") + fresh).join("")
  })
}

test "a bulletin in doubt is still owed after a copy finds the outbox full" {
  with_switch(`"outbox_bytes": 1,`, door => {
    (lost, other) = (message(synop_heading, "NIL="), message(synop_heading))
    hung = next_circuit(door)
    send([lost])
    net.reset(hung)
    wait(50ms)
    since = checkpoint()
    send([other, lost])
    expect since.was_logged("peer a: outbox full")
    a = next_circuit(door)
    expect received(a) == other
    send([lost])
    expect received(a) == lost and received_by_b() == lost + other
  })
}

test "a bulletin in doubt is remembered no longer than before" {
  with_switch(`"remember_seconds": 60,`, door => {
    hung = next_circuit(door)
    send(corrections("001"))
    wait(50s)
    net.reset(hung)
    a = next_circuit(door)
    wait(10s)
    send(corrections("002"))
    expect received(a) == corrections("002").join("")
    expect received_by_b() == (corrections("001") + corrections("002")).join("")
  })
}

test "centers that resend at once give a peer that was reset one copy of each bulletin" {
  with_switch(scenario: door => {
    hung = next_circuit(door)
    sent = corrections("001").join("")
    send([sent])
    net.reset(hung)
    a = next_circuit(door)
    _ = simulate(only: [], () => tasks.map_index(3, i => write_bytes("center-{i}", sent, 100ms)))
    expect received(a) == sent and received_by_b() == sent
  })
}

fn long_correction(number: Str) -> Text { message("{synop_heading} CCA", filler(400_000), number) }

fn hang_up_after_length(circuit: net.Conn) {
  var length = List<u8>()
  expect Net.read(circuit, edit length, 8) is :ok(8)
  net.reset(circuit)
}

test "a resend gives a peer a bulletin that was given up for it, once, and no other peer" {
  with_switch(scenario: door => {
    since = checkpoint()
    send([long_correction("001")])
    for _ in 0..3 { hang_up_after_length(next_circuit(door)) }

    a = next_circuit(door)
    expect since.was_logged("peer a: gave up on overlong") and received(a) == ""
    send([long_correction("002")])
    expect received(a) == long_correction("002")
    send([long_correction("003")])
    expect count_repeats(since) == 1
    expect received(a) == "" and received_by_b() == long_correction("001")
  })
}
