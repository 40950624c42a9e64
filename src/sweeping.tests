// What `stale_seconds` drops, in the real main on a simulated disk and network. Peers a and b both
// ask for everything, and are down at first. Only a has the setting.
import codec
import net
import tasks
import server/scenarios { checkpoint, kill, move_clock, power_loss, start, wait, write_file }
import ./peers { break_connections, received }
import ./samples { message, sized }
import ./scenes {
  PeerSetup, Setup, bring_up, configure, count_repeats, expect_mistake, peer_a, peer_b, send, stop,
  with_switch,
}

with scenarios

fn stale_after(stale_seconds: Text?, has_data: Bool = false) -> Setup {
  Setup { peers: [PeerSetup { ..peer_a, stale_seconds }, peer_b], has_data }
}

const usual = stale_after("10")
const saving = stale_after("10", has_data: true)

// The count in each of a's lines.
fn drops(since: scenarios.Checkpoint) -> List<Int> {
  since.log_lines()
    .filter_map(line => line.strip_prefix("peer a: bulletins dropped as stale: ")?.to_int())
}

// Plays the scenario and then stops the switch, after which a's lines have to add up to `dropped`.
fn check_drops(setup: Setup, dropped: Int? = none, scenario: fn(scenarios.Checkpoint)) {
  with_switch(setup, () => {
    since = checkpoint()
    scenario(since)
    stop()
    if dropped is some(count) { expect drops(since).sum() == count }
    expect not drops(since).has(0) and not since.was_logged("peer b: bulletins dropped as stale")
  })
}

fn wait_until(since: scenarios.Checkpoint, time: Duration) {
  left = time - Duration.from_ms(checkpoint().at - since.at)
  expect left >= 0s
  wait(left)
}

fn reports(which: [Int], number: Str = "001", size: Size = 1024) -> List<Text> {
  which.map(i => sized(size, "R{i}", "SAUK31 EGRR 061200", number))
}

test "a peer that's down skips what has gone stale, and one without the setting keeps it all" {
  check_drops(usual, dropped: 3, scenario: since => {
    send(reports([1, 2, 3]))
    wait_until(since, 12s)
    send(reports([4]))
    expect received(bring_up()) == reports([4]).join("")
    expect received(bring_up(9002)) == reports([1, 2, 3, 4]).join("")
  })
}

test "bulletins that arrived in time aren't dropped or missed" {
  check_drops(usual, dropped: 0, scenario: since => {
    send(reports([1, 2, 3]))
    wait_until(since, 2s)
    a = bring_up()
    expect received(a) == reports([1, 2, 3]).join("")
    wait_until(since, 12s)
    send(reports([1, 2, 3]))
    expect received(a) == ""
  })
}

test "a resend of a stale bulletin reaches just the peer that skipped it" {
  check_drops(usual, dropped: 2, scenario: _ => {
    b = bring_up(9002)
    send(reports([1, 2]))
    wait(12s)
    send(reports([1], "002"))
    expect received(bring_up()) == reports([1], "002").join("")
    expect received(b) == reports([1, 2]).join("")
  })
}

test "a repeat doesn't start the wait again" {
  check_drops(usual, dropped: 1, scenario: since => {
    send(reports([1]))
    wait_until(since, 8s)
    send(reports([1]))
    wait_until(since, 12s)
    expect received(bring_up()) == ""
  })
}

test "stale bulletins leave room for new ones within a second" {
  time = each(11s, 12s)
  check_drops(Setup { ..usual, outbox_bytes: "2048" }, dropped: 2, scenario: since => {
    send(reports([1, 2]))
    wait_until(since, time)
    send(reports([3, 4]))
    expect received(bring_up()) == reports([3, 4]).join("")
    expect received(bring_up(9002)) == reports([1, 2]).join("")
  })
}

// Returns what was logged at once about the saved bulletins.
fn start_with(stale_seconds: Text?) -> List<Text> {
  configure(stale_after(stale_seconds))
  since = checkpoint()
  start([])
  wait(10ms)
  since.log_lines().filter(line => line.contains("restored") or line.contains("stale"))
}

test "bulletins that go stale during a stop are restored, dropped for good, and missed" {
  check_drops(saving, dropped: 3, scenario: since => {
    sent = reports([1, 2, 3])
    send(sent)
    stop()
    wait_until(since, 12s)
    expect start_with("10") == [
      "peer a: bulletins restored: 3",
      "peer b: bulletins restored: 3",
      "peer a: bulletins dropped as stale: 3",
    ]
    expect received(bring_up()) == "" and received(bring_up(9002)) == sent.join("")

    stop()
    expect start_with(none) == []
    send(sent)
    expect received(bring_up()) == sent.join("") and received(bring_up(9002)) == ""
  })
}

test "a new setting applies to what's already waiting" {
  check_drops(stale_after(none, has_data: true), dropped: 1, scenario: since => {
    send(reports([1]))
    wait_until(since, 30s)
    send(reports([2]))
    stop()
    _ = start_with("25")
    expect received(bring_up()) == reports([2]).join("")
  })
}

test "stale_seconds is from 1 second to 27 days" {
  check_drops(stale_after(each("1", "2332800")), dropped: 0, scenario: _ => {})
}

test "any other stale_seconds is a mistake" {
  setup = stale_after(each("0", "-5", "2332801", `"soon"`, "0.999", "1e30", "null", `"10"`))
  expect_mistake(setup.configuration(), "stale_seconds")
}

test "drops are logged at once, then at most once a minute, and at a stop" {
  check_drops(usual, dropped: 6, scenario: since => {
    for i in 0..3 {
      wait_until(since, 1s * i)
      send(reports([i]))
    }

    for (time, count) in [(9900ms, 0), (10_200ms, 1), (69_900ms, 1), (70_300ms, 2), (200s, 2)] {
      wait_until(since, time)
      expect drops(since) == [1, 2][..count]
    }

    for i in 3..6 {
      send(reports([i]))
      wait(11s)
      expect drops(since) == [1, 2, 1]
    }
  })
}

// The simulated system takes 64 KiB for a peer that isn't reading. With 1,024 bytes each, that ends
// between two bulletins.
fn count_reached(size: Size) -> Int { 65_536 / size + 1 }

test "a stuck peer gets the rest of the bulletin that was being written, and skips those behind it" {
  (size, has_data) = (each(1000, 1024, 10_000, 100_000), each(false, true))
  sent = reports(List.filled_by(300_000 / size, i => i), size: size)
  reached = count_reached(size)
  check_drops(Setup { ..usual, has_data }, dropped: sent.size - reached, scenario: since => {
    stuck = bring_up()
    send(sent)
    wait(9s)
    expect drops(since) == []
    wait(1900ms)
    expect drops(since) != []

    send(sent)
    expect count_repeats(since) == reached
    expect received(stuck) == sent.join("")
  })
}

test "a stuck write doesn't hold on to a peer's room" {
  check_drops(Setup { ..usual, outbox_bytes: "2048" }, dropped: 0, scenario: _ => {
    stuck = bring_up()
    long = reports([1], size: 400_000)
    send(long)
    wait(10_900ms)
    send(reports([2, 3]))
    expect received(stuck) == (long + reports([2, 3])).join("")
  })
}

test "after a crash, what was on its way to a stuck peer is restored, and what it skipped isn't" {
  check_drops(saving, dropped: 13, scenario: _ => {
    _stuck = bring_up()
    sent = reports(List.filled_by(20, i => i), size: 10_000)
    send(sent)
    wait(75s)
    send(reports([20]))
    wait(1s)
    kill()

    // Its system had acknowledged three, and the write had reached the seventh.
    expect start_with(none).has("peer a: bulletins restored: 5")
    send(sent)
    expect received(bring_up()) == (sent[3..7] + reports([20]) + sent[7..]).join("")
  })
}

test "a broken connection doesn't start the wait again" {
  time = each(6s, 15s)
  check_drops(usual, dropped: 3, scenario: since => {
    _stuck = bring_up()
    sent_at = checkpoint()
    sent = reports([1, 2, 3, 4, 5, 6], size: 10_000)
    send(sent)
    wait_until(sent_at, time)
    expect drops(since) == []
    break_connections(9001)
    wait_until(sent_at, max(time, 10s) + 1s)

    // Its system had acknowledged the other three, which are in doubt.
    expect drops(since) == [3]
    a = bring_up()
    expect received(a) == ""
    send(sent)
    expect received(a) == sent.join("")
  })
}

test "breaks on an overlong bulletin that went stale don't count against the next" {
  check_drops(stale_after("20"), dropped: 1, scenario: _ => {
    long = reports([1, 2], size: 400_000)
    for bulletin in long {
      wait(20s)
      send([bulletin])
      for _ in 0..2 {
        _stuck = bring_up()
        break_connections(9001)
      }
    }

    expect received(bring_up()) == long[1]
  })
}

test "a stop that resets a stuck peer drops what had gone stale on its way" {
  check_drops(saving, dropped: 17, scenario: since => {
    _stuck = bring_up()
    send(reports(List.filled_by(20, i => i), size: 10_000))
    wait(12s)
    stop()
    expect not since.was_logged("peer a: bulletins left unsent")
    expect start_with(none) == ["peer b: bulletins restored: 20"]
  })
}

test "a wait goes on through a stop or a crash, whatever happens to the date" {
  (is_crash, change) = (each(false, true), each(0s, 24h, -24h))
  check_drops(stale_after("30", has_data: true), dropped: 1, scenario: since => {
    send(reports([1]))
    move_clock(change)
    wait(5s)
    if is_crash { power_loss() } else { stop() }
    wait(10s)
    _ = start_with("30")
    wait_until(since, 29_900ms + change)  // A checkpoint goes by the date.
    expect drops(since) == []
    wait(300ms)
    expect drops(since) == [1]
  })
}

test "a longer setting, or none, keeps what the old one would have dropped during the stop" {
  check_drops(saving, dropped: 0, scenario: _ => {
    send(reports([1]))
    stop()
    wait(1m)
    fail_to_start()
    _ = start_with(each("100", none))
    expect received(bring_up()) == reports([1]).join("")
  })
}

fn fail_to_start() {
  _taken = net.listen("127.0.0.1", 8090)
  failed = scenarios.run_command(saving.arguments())
  expect failed.exit_code == 1 and not failed.stderr.contains("peer a")
}

// What the last version without `stale_seconds` saved, with one report waiting for a and b.
const old_log = """
  CjIxODQyMTM0OTYgMSAKCjM3OTg1NDQwNzQgMTUggysI2Mar7R6yq1dSaGQGH7kkn68AAAAIYcLAphwAYNcdFB+yIZ+v
  AAAACAoKMzM0MzgwMzEyMiA3NCCDKwjYxqvtHltWX1JoZAYfXc+mrwAAAAhiwy+WWCBXSVGOjTWKf7U7J5P7uxiEMhOP
  y+lN921PLnMhjBytPTViQWFBYh+ylqavAAAACMJkWlgwMDAwMDAwMzhBTgENDftKMDAxDQ37SlNBVUszMSBFR1JSIDA2
  MTIwMA0N+0pSMT0NDftKA2JBYUFiCgozMjM0NjM5NzM3IDIyOSCDKwjYxqvtHsUCZ1JoZAYfy3uurwAAAAhgCgoyMzk2
  NTEzMTk5IDI3MSCDKwjYxqvtHjmsblJoZAYfPyW2rwAAAAhgCgozNzA4Mzc1NDEyIDMxMyCDKwjYxqvtHvFXdlJoZAYf
  99C9rwAAAAhgCgoxNDIyNzEwNjAgMzU1IIMrCNjGq+0ebgF+UmhkBh91esWvAAAACGAKCjQwOTg3NjQ2NzQgMzk2IIMr
  CNjGq+0eG6qFUmhkBh8iI82vAAAACGAKCjMwMjI2MDA0MiA0MzgggysI2Mar7R4tVI1SaGQGHzPN1K8AAAAIYAoKMjc3
  MzI1NTAzNyA0NzkggysI2Mar7R4oj5RSaGQGHy8I3K8AAAAIYAoKNzA0NTk3NzUzID01MjEK
  """

test "what an earlier version saved begins its wait at the first start, and not at the next" {
  check_drops(saving, dropped: 1, scenario: _ => {
    stop()
    write_file("data/switch.0", codec.from_base64(old_log) else panic("a bad sample"))
    write_file("data/switch.1", "\n{"-".repeat(62)}\n")
    write_file("data/switch.end", "\n682875854 521 10 1 15\n")
    move_clock(100_000h)
    fail_to_start()
    wait(1m)

    first_start = checkpoint()
    restored: List<Text> = ["peer a: bulletins restored: 1", "peer b: bulletins restored: 1"]
    expect start_with(each("30", none)) == restored
    wait(5s)
    if each(false, true) { power_loss() } else { stop() }
    expect start_with("30") == restored
    wait_until(first_start, 29_900ms)
    expect drops(first_start) == []
    wait(300ms)
    expect drops(first_start) == [1]
    expect received(bring_up(9002)) == message("SAUK31 EGRR 061200", "R1=")
  })
}

test "centers that resend at once give a peer one copy of each bulletin that it skipped" {
  check_drops(usual, dropped: 3, scenario: _ => {
    sent = reports([1, 2, 3]).join("")
    send([sent])
    wait(11s)
    _ = simulate(
      only: [],
      () => tasks.map_index(3, i => scenarios.write_bytes("center-{i}", sent, 100ms)),
    )
    expect received(bring_up()) == sent and received(bring_up(9002)) == sent
  })
}

test "whatever fails while bulletins are dropped, a resend gives the peer each of them once" {
  set_time_limit(120s)
  check_drops(stale_after("2", has_data: true), scenario: _ => {
    sent = reports([1, 2, 3])
    send(sent)
    wait(1700ms)
    configure(stale_after(none))  // A start after a crash won't drop them again.
    simulate(() => wait(600ms))

    wait(30s)  // The log may take this long to try a failed disk again.
    power_loss()
    start([])
    send(sent)
    expect received(bring_up()) == sent.join("") and received(bring_up(9002)) == sent.join("")
  })
}

test "thousands that go stale together are all dropped at once" {
  check_drops(usual, dropped: 2500, scenario: since => {
    send(reports(List.filled_by(2500, i => i), size: 60))
    wait_until(since, 10_200ms)
    expect drops(since) == [2500]
  })
}

fn forecast(marker: Str = "") -> Text {
  sized(1024, "TAF", "FTUK31 EGRR 061100 {marker}".trim_end())
}

test "a correction or amendment waits in its place while those around it go stale" {
  check_drops(usual, dropped: 3, scenario: _ => {
    first = bring_up()
    send([forecast()])
    expect received(first) == forecast()
    Net.close(first)

    send(reports([1]) + [forecast("CCA")] + reports([2]) + [forecast("AAA"), forecast("RRA")])
    wait(12s)
    send(reports([3]))
    a = bring_up()
    expect received(a) == forecast("CCA") + forecast("AAA") + reports([3]).join("")
    send([forecast("CCA")] + reports([2]))
    expect received(a) == reports([2]).join("")
  })
}

test "stale_seconds may have a fraction, and only markers that begin CC or AA outlast it" {
  check_drops(
    Setup { peers: [PeerSetup { ..peer_a, stale_seconds: "10.5" }] },
    dropped: 2,
    scenario: since => {
      send([forecast("PAA"), forecast("CCZ"), forecast("ACC"), forecast("AAX")])
      wait_until(since, 10_200ms)
      expect drops(since) == []
      wait_until(since, 12s)
      expect received(bring_up()) == forecast("CCZ") + forecast("AAX")
    },
  )
}

test "a correction outlasts its original through a stop or a crash" {
  is_crash = each(false, true)
  check_drops(saving, dropped: 2, scenario: _ => {
    send([forecast(), forecast("CCA")] + reports([1]))
    wait(2s)
    if is_crash { kill() } else { stop() }
    wait(12s)
    expect start_with("10").has("peer a: bulletins restored: 3")
    expect received(bring_up()) == forecast("CCA")
  })
}

test "an old correction keeps its room, and the stale bulletins behind it give up theirs" {
  check_drops(Setup { ..usual, outbox_bytes: "3072" }, dropped: 2, scenario: since => {
    send([forecast("CCA")] + reports([1, 2]))
    wait(12s)
    send(reports([3, 4, 5]))
    expect received(bring_up()) == forecast("CCA") + reports([3, 4]).join("")
    expect since.log_lines().count(line => line.starts_with("peer a: outbox full")) == 1
  })
}

test "thousands of old corrections hold up no drop, and come through a crash in order" {
  sent = List.filled_by(4500, i => {
    message(
      if i < 1500 or i % 2 == 0 { "SAUK31 EGRR 061200 CCA" } else { "SAUK31 EGRR 061200" },
      "{i}",
    )
  })

  check_drops(saving, dropped: 1500, scenario: since => {
    send(sent)
    wait_until(since, 10_200ms)
    expect drops(since) == [1500]
    wait(1s)
    kill()
    expect start_with("10").has("peer a: bulletins restored: 3000")
    expect received(bring_up()) == sent.filter(bulletin => bulletin.contains("CCA")).join("")
  })
}

// A backlog for b would keep a stop waiting.
const only_a = Setup { peers: [PeerSetup { ..peer_a, stale_seconds: "10" }] }

// Without the setting, the peer's last write is finished if it reads in the first 3.5 s of a stop.
// With 65,537 bytes, that write has just one left.
test "a stop ends between two bulletins for a peer that reads in time, however much is stale" {
  (size, has_data) =
    each((1000, false), (1024, true), (10_000, true), (100_000, false), (65_537, true))
  (time_stuck, delay) = (each(0s, 8s, 12s), each(0s, 1s, 3300ms))
  sent = reports(List.filled_by(300_000 / size, i => i), size: size)
  check_drops(Setup { ..only_a, has_data }, scenario: since => {
    slow = bring_up()
    send(sent)
    wait(time_stuck)
    (_, got) = tasks.all(stop, () => {
      _ = tasks.sleep(delay)
      received(slow)
    })

    count = got.size / size
    expect got == sent[..count].join("") and Net.peek(slow) is not :broken
    unsent = since.log_lines()
      .filter_map(line => line.strip_prefix("peer a: bulletins left unsent: ")?.to_int())
    expect count + drops(since).sum() + unsent.sum() == sent.size
    start([])
  })
}
