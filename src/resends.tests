// What a resend mends, in the real main on a simulated network. Peers a and b both ask for
// everything. Peer a is played on a socket of its own, so that it can end in different ways.
import net
import tasks
import server/scenarios { checkpoint, wait, write_bytes }
import ./peers { received }
import ./samples { corrections, filler, message, synop_heading }
import ./scenes {
  Setup, bring_up, count_repeats, next_circuit, peer_a, peer_b, received_by, send, stop,
  with_switch,
}

with scenarios

const usual = Setup { peers: [peer_a, peer_b], up: ["b"] }

const doubt = "peer a: bulletins that may not have been read"

fn open_door() -> net.Conn { net.listen("127.0.0.1", peer_a.port) }

fn doubts(since: scenarios.Checkpoint) -> List<Text> {
  since.log_lines().filter(line => line.starts_with(doubt))
}

test "a resend gives a peer that was reset what it hadn't read, once, and no other peer" {
  with_switch(usual, () => {
    door = open_door()
    hung = next_circuit(door)
    since = checkpoint()
    send(corrections("001"))
    expect received_by("b") == corrections("001").join("")
    net.reset(hung)
    a = next_circuit(door)
    expect doubts(since)
      == ["{doubt}: 40, from \"FTUK01 EGRR 061100 CCA\" to \"FTUK40 EGRR 061100 CCA\""]
    expect received(a) == ""

    send(corrections("002"))
    expect received(a) == corrections("002").join("")
    expect count_repeats(since) == 0
    send(corrections("003"))
    expect count_repeats(since) == 40
    expect received(a) == "" and received_by("b") == ""
  })
}

test "a peer that closes in good order leaves nothing in doubt" {
  with_switch(usual, () => {
    door = open_door()
    first = next_circuit(door)
    since = checkpoint()
    send(corrections("001"))
    expect received(first) == corrections("001").join("")
    Net.close(first)
    a = next_circuit(door)
    send(corrections("002"))
    expect doubts(since) == [] and count_repeats(since) == 40
    expect received(a) == ""
  })
}

test "a shutdown with no data folder leaves nothing in doubt, even if it resets a stuck peer" {
  with_switch(usual, () => {
    door = open_door()
    _stuck = next_circuit(door)
    since = checkpoint()
    send(corrections("001") + [message(synop_heading, filler(each(10, 400_000)))])
    stop()
    expect doubts(since) == []
  })
}

test "a peer that stays down after a reset has each resent bulletin queued once" {
  with_switch(usual, () => {
    door = open_door()
    hung = next_circuit(door)
    send(corrections("001"))
    Net.close(door)
    net.reset(hung)
    wait(1s)
    fresh = [message(synop_heading)]
    send(corrections("002") + corrections("003") + fresh)
    a = bring_up()
    expect received(a) == (corrections("002") + fresh).join("")
    expect received_by("b") == (corrections("001") + fresh).join("")
  })
}

test "a bulletin in doubt is still owed after a copy finds the outbox full" {
  with_switch(Setup { ..usual, outbox_bytes: "1" }, () => {
    door = open_door()
    (lost, other) = (message(synop_heading, "NIL="), message(synop_heading))
    hung = next_circuit(door)
    send([lost])
    net.reset(hung)
    wait(50ms)
    since = checkpoint()
    send([other, lost])
    expect since.was_logged("peer a: outbox full")
    a = next_circuit(door)
    expect received(a) == other
    send([lost])
    expect received(a) == lost and received_by("b") == lost + other
  })
}

test "a bulletin in doubt is remembered no longer than before" {
  with_switch(Setup { ..usual, remember_seconds: "60" }, () => {
    door = open_door()
    hung = next_circuit(door)
    send(corrections("001"))
    wait(50s)
    net.reset(hung)
    a = next_circuit(door)
    wait(10s)
    send(corrections("002"))
    expect received(a) == corrections("002").join("")
    expect received_by("b") == (corrections("001") + corrections("002")).join("")
  })
}

test "centers that resend at once give a peer that was reset one copy of each bulletin" {
  with_switch(usual, () => {
    door = open_door()
    hung = next_circuit(door)
    sent = corrections("001").join("")
    send([sent])
    net.reset(hung)
    a = next_circuit(door)
    _ = simulate(only: [], () => tasks.map_index(3, i => write_bytes("center-{i}", sent, 100ms)))
    expect received(a) == sent and received_by("b") == sent
  })
}

fn long_correction(number: Str) -> Text { message("{synop_heading} CCA", filler(400_000), number) }

fn hang_up_after_length(circuit: net.Conn) {
  var length = List<u8>()
  expect Net.read(circuit, edit length, 8) is :ok(8)
  net.reset(circuit)
}

test "a resend gives a peer a bulletin that was given up for it, once, and no other peer" {
  with_switch(usual, () => {
    door = open_door()
    since = checkpoint()
    send([long_correction("001")])
    for _ in 0..3 { hang_up_after_length(next_circuit(door)) }

    a = next_circuit(door)
    expect since.was_logged("peer a: gave up on overlong") and received(a) == ""
    send([long_correction("002")])
    expect received(a) == long_correction("002")
    send([long_correction("003")])
    expect count_repeats(since) == 1
    expect received(a) == "" and received_by("b") == long_correction("001")
  })
}
