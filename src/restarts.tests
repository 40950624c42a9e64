// What `--data` keeps, in the real main on a simulated disk and network. Peers a and b both ask for
// everything, unless a test says otherwise. Peer b stays up and reads it all.
import net
import tasks
import server/scenarios {
  checkpoint, close, kill, listen_at, move_clock, power_loss, send_sigterm, set_disk_fault, start,
  wait, write_bytes, write_file,
}
import ./peers { accept, received }
import ./samples { corrections, filler, message, sized, synop_heading }
import ./scenes {
  PeerSetup, Setup, bring_up, configure, peer_a, peer_b, received_by, send, stop, with_switch,
}

with scenarios

const usual = Setup { peers: [peer_a, peer_b], up: ["b"], has_data: true }
const only_b = Setup { ..usual, peers: [peer_b] }
const peer_c = PeerSetup { name: "c", port: 9003 }

type End = stop | crash | power_failure

fn end_switch(how: End = :stop) {
  if how is not :stop { wait(1s) }
  match how {
    :stop => stop()
    :crash => kill()
    :power_failure => power_loss()
  }

  close("b")
}

// Returns what was logged about the saved bulletins.
fn start_switch() -> List<Text> {
  since = checkpoint()
  listen_at("b", 9002)
  start([])
  since.log_lines().filter(line => line.contains("restored") or line.contains("saved bulletins"))
}

fn restart(how: End = :stop) -> List<Text> {
  end_switch(how)
  start_switch()
}

// All different, and every 25th is a correction.
fn synops(count: Size, size: Size = 100, number: Str = "001") -> List<Text> {
  List.filled_by(count, i => {
    heading = if i % 25 == 24 { "{synop_heading} CCA" } else { "{synop_heading}" }
    sized(size, "{i}", heading, number)
  })
}

const fresh: List<Text> = [message(synop_heading, "NIL=")]

test "the backlog and the repeats are kept through a stop, a crash or a power failure" {
  how = each(End.all)
  with_switch(usual, () => {
    send(synops(1000))
    expect received_by("b") == synops(1000).join("")
    expect restart(how) == ["peer a: bulletins restored: 1000"]

    send(synops(1000, number: "002") + fresh)
    a = bring_up()
    expect received(a) == (synops(1000) + fresh).join("")
    expect received_by("b") == fresh.join("")

    expect restart(how) == []
    expect received(bring_up()) == "" and received_by("b") == ""
  })
}

test "after a crash, a peer is sent just what its system hadn't acknowledged" {
  (how, count) = (each(End.crash, End.power_failure), each(6, 50))
  with_switch(usual, () => {
    stuck = bring_up()
    sent = synops(count, 10_000)
    send(sent)
    expect received_by("b") == sent.join("")

    // Its system had acknowledged 32 KB, which is three bulletins.
    expect restart(how) == ["peer a: bulletins restored: {count - 3}"]
    Net.close(stuck)
    expect received(bring_up()) == sent[3..].join("")
  })
}

test "a stop between two bulletins leaves the rest for the next start, however small the outbox" {
  with_switch(usual, () => {
    slow = bring_up()
    sent = synops(1000, 1024)
    send(sent)
    expect received_by("b") == sent.join("")

    // The simulated network can't enlarge a buffer, so the peer has to read for the write to end.
    (_, before) = tasks.all(
      () => end_switch(),
      () => {
        _ = tasks.sleep(3200ms)
        received(slow)
      },
    )

    count = before.size / 1024
    expect 0 < count < 1000 and before == sent[..count].join("")
    configure(Setup { ..usual, outbox_bytes: "1024" })
    expect start_switch() == ["peer a: bulletins restored: {1000 - count}"]
    send(fresh)
    expect received(bring_up()) == sent[count..].join("")
  })
}

test "everything is kept through the snapshots that replace the log" {
  how = each(End.all)
  peers: List<PeerSetup> = [peer_a, PeerSetup { ..peer_c, headings: `["SA*"]` }, peer_b]
  with_switch(Setup { ..usual, peers }, () => {
    sent = List.filled_by(30, i => {
      message(if i % 3 == 0 { "SAUK31 EGRR 061200" } else { synop_heading }, filler(300_000, "{i}"))
    })

    for bulletin in sent {
      send([bulletin])
      expect received_by("b") == bulletin
    }

    expect restart(how) == ["peer a: bulletins restored: 30", "peer c: bulletins restored: 10"]
    send(sent)
    expect received_by("b") == "" and received(bring_up()) == sent.join("")
    expect received(bring_up(9003)) == sent.filter(bulletin => bulletin.contains("SAUK")).join("")
  })
}

test "a second switch can't use the folder, and nor can any once it's damaged" {
  with_switch(usual, () => {
    send(synops(3))
    second = scenarios.run_command(usual.arguments().replace("8090", "9090"))
    expect second.exit_code == 1 and second.stderr.contains("the data folder data:")
    send(fresh)
    expect received_by("b") == (synops(3) + fresh).join("")

    end_switch()
    for name in ["0", "1", "end"] { write_file("data/switch.{name}", "x".repeat(4096)) }

    third = scenarios.run_command(usual.arguments())
    expect third.exit_code == 1
      and third.stdout == ""
      and third.stderr.contains("the data folder data:")
  })
}

const doubt = "peer a: bulletins that may not have been read"

test "bulletins that a reset left in doubt are still missed after a restart" {
  how = each(End.all)
  with_switch(usual, () => {
    hung = bring_up()
    since = checkpoint()
    send(corrections("001"))
    expect received_by("b") == corrections("001").join("")
    net.reset(hung)
    wait(1s)
    expect since.was_logged("{doubt}: 40")

    expect restart(how) == []
    a = bring_up()
    expect received(a) == ""
    send(corrections("002"))
    expect received(a) == corrections("002").join("") and received_by("b") == ""
  })
}

test "a bulletin that found an outbox full is still missed after a restart" {
  how = each(End.all)
  with_switch(Setup { ..usual, outbox_bytes: "1" }, () => {
    sent = synops(2)
    for bulletin in sent {
      send([bulletin])
      expect received_by("b") == bulletin
    }

    expect restart(how) == ["peer a: bulletins restored: 1"]
    a = bring_up()
    expect received(a) == sent[0]
    send(sent)
    expect received(a) == sent[1] and received_by("b") == ""
  })
}

fn remembering(seconds: Int) -> Setup { Setup { ..only_b, remember_seconds: "{seconds}" } }

// Sends the same bulletin each time, and returns whether b got it.
fn is_new() -> Bool {
  send(fresh)
  received_by("b") == fresh.join("")
}

test "time spent stopped counts toward how long a bulletin is remembered" {
  with_switch(remembering(6), () => {
    sent_at = checkpoint().at
    expect is_new()
    expect restart() == [] and not is_new()
    expect checkpoint().at < sent_at + 5000
    end_switch()
    wait(Duration.from_ms(sent_at + 7000 - checkpoint().at))
    expect start_switch() == [] and is_new()
  })
}

test "a date that goes backward during a stop counts as no time, and loses none that had passed" {
  how = each(End.all)
  with_switch(remembering(60), () => {
    expect is_new()
    wait(50s)
    end_switch(how)
    move_clock(-24h)
    wait(1m)
    expect start_switch() == [] and not is_new()
    wait(9s)
    expect is_new()
  })
}

test "a change of the date while the switch runs counts for nothing" {
  (how, change) = (each(End.all), each(24h, -24h))
  with_switch(remembering(60), () => {
    expect is_new()
    move_clock(change)
    expect restart(how) == [] and not is_new()
    end_switch(how)
    wait(1m)
    expect start_switch() == [] and is_new()
  })
}

test "a new remember_seconds applies to just the bulletins that are still remembered" {
  how = each(End.all)
  (running, stopped, seconds, is_forgotten) =
    each((10s, 0s, 3600, false), (10s, 0s, 5, true), (30s, 0s, 3600, true), (0s, 30s, 3600, true))
  with_switch(remembering(20), () => {
    expect is_new()
    wait(running)
    end_switch(how)
    wait(stopped)
    configure(remembering(seconds))
    expect start_switch() == [] and received_by("b") == ""

    // A later start with a long time brings nothing back.
    configure(remembering(3600))
    expect restart(how) == []
    wait(1m)
    expect is_new() == is_forgotten
  })
}

test "by default a waiting bulletin never expires, and once it's forgotten its next copy is new" {
  with_switch(usual, () => {
    expect is_new()
    end_switch()
    move_clock(1000h)
    expect start_switch() == ["peer a: bulletins restored: 1"] and is_new()
    expect received(bring_up()) == (fresh + fresh).join("")
  })
}

test "bulletins that may not arrive after a stop aren't sent again, but count as missed" {
  with_switch(usual, () => {
    _stuck = bring_up()
    sent = synops(6, 10_000)
    send(sent)
    expect received_by("b") == sent.join("")
    since = checkpoint()
    expect restart() == []
    expect since.was_logged("peer a: bulletins sent that may not arrive: 3")
    expect not since.was_logged(doubt)

    a = bring_up()
    expect received(a) == ""
    send(sent + sent)
    expect received(a) == sent[3..].join("") and received_by("b") == ""
  })
}

test "a stop that resets a peer keeps what it hadn't acknowledged, and leaves the rest in doubt" {
  with_switch(usual, () => {
    _stuck = bring_up()
    sent = synops(50, 10_000)
    send(sent)
    expect received_by("b") == sent.join("")
    since = checkpoint()
    expect restart() == ["peer a: bulletins restored: 47"]
    expect since.was_logged("{doubt}: 3,") and since.was_logged("peer a: bulletins left unsent: 47")

    send(sent)
    expect received(bring_up()) == (sent[3..] + sent[..3]).join("") and received_by("b") == ""
  })
}

test "a bulletin that was given up isn't restored, and is still missed" {
  how = each(End.all)
  with_switch(usual, () => {
    long = synops(1, 400_000)
    send(long + fresh)
    expect received_by("b") == (long + fresh).join("")
    for _ in 0..3 { net.reset(bring_up()) }

    expect restart(how) == ["peer a: bulletins restored: 1"]
    send(long + fresh)
    expect received(bring_up()) == (fresh + long).join("") and received_by("b") == ""
  })
}

fn reset_unread(times: Size) {
  for _ in 0..times {
    stuck = accept(net.listen("127.0.0.1", peer_a.port))
    wait(1s)
    net.reset(stuck)
  }
}

test "the breaks on an overlong bulletin are counted afresh at each start" {
  with_switch(Setup { has_data: true }, () => {
    long = message(synop_heading, filler(400_000))
    since = checkpoint()
    send([long])
    reset_unread(2)
    stop()
    start([])
    reset_unread(2)
    expect received(bring_up()) == long and not since.was_logged("gave up")

    // The switch saw each of the four breaks.
    expect since.log_lines().count(line => line.contains("to be sent again: 1")) == 4
  })
}

const mixed: List<Text> = [
  message("SAUK31 EGRR 061200"),
  message("FTUK31 EGRR 061100"),
  message("FTUK31 EGRR 061100 CCA"),
]

test "a backlog follows its peer's name, and a resend fills a new peer or a wider route" {
  how = each(End.all)
  with_switch(Setup { ..usual, peers: [peer_a, peer_c, peer_b] }, () => {
    send(mixed)
    expect received_by("b") == mixed.join("")

    moved_a = PeerSetup { ..peer_a, port: 9011 }
    peer_d = PeerSetup { name: "d", port: 9004, headings: `["FT*"]` }
    configure(Setup {
      ..usual,
      peers: [PeerSetup { ..moved_a, headings: `["SA*"]` }, peer_d, peer_b],
    })

    expect restart(how) == [
      "peer a: bulletins restored: 1",
      "peer a: saved bulletins that it no longer asks for: 2",
      "peer c: saved bulletins that it no longer asks for: 3",
    ]
    (a, d) = (bring_up(9011), bring_up(9004))
    expect received(a) == mixed[0] and received(d) == ""
    send(mixed)
    expect received(d) == mixed[1..].join("") and received(a) == "" and received_by("b") == ""

    configure(Setup { ..usual, peers: [moved_a, peer_d, peer_b] })
    expect restart(how) == []
    (wider_a, same_d) = (bring_up(9011), bring_up(9004))
    send(mixed)
    expect received(wider_a) == mixed[1..].join("")
    expect received(same_d) == "" and received_by("b") == ""
  })
}

test "a peer that comes back is owed what was dropped, and not what it had" {
  how = each(End.all)
  with_switch(usual, () => {
    a = bring_up()
    send(mixed[..1])
    expect received(a) == mixed[0]
    Net.close(a)
    send(mixed[1..])
    expect received_by("b") == mixed.join("")

    configure(only_b)
    expect restart(how) == ["peer a: saved bulletins that it no longer asks for: 2"]
    expect received_by("b") == ""
    configure(usual)
    expect restart(how) == []
    send(mixed + mixed)
    expect received(bring_up()) == mixed[1..].join("") and received_by("b") == ""
  })
}

test "a start that fails loses nothing, whatever its configuration" {
  how = each(End.all)
  with_switch(usual, () => {
    send(mixed)
    expect received_by("b") == mixed.join("")
    end_switch(how)
    wait(5s)

    _taken = net.listen("127.0.0.1", 9090)
    write_file("other.json", remembering(1).configuration())
    failed = scenarios.run_command("--listen 127.0.0.1:9090 --config other.json --data data")
    expect failed.exit_code == 1 and not failed.stderr.contains("peer a")

    expect start_switch() == ["peer a: bulletins restored: 3"]
    send(mixed)
    expect received(bring_up()) == mixed.join("") and received_by("b") == ""
  })
}

// All that's logged that isn't about a sender or a peer.
fn other_lines(since: scenarios.Checkpoint) -> List<Text> {
  since.log_lines()
    .filter(line => not line.starts_with("sender ") and not line.starts_with("peer "))
}

test "a failure to save is logged once, forwarding goes on, and everything is saved later" {
  (fault, how) = (each(scenarios.DiskFault.full, scenarios.DiskFault.error), each(End.all))
  with_switch(usual, () => {
    sent = synops(30, 10_000)
    since = checkpoint()
    for third in 0..3 {
      if third == 1 { set_disk_fault(fault) }
      part = sent[third * 10..third * 10 + 10]
      send(part)
      expect received_by("b") == part.join("")
      wait(5s)
    }

    expect other_lines(since) is [line] and line.starts_with("saving failed")
    later = checkpoint()
    set_disk_fault(:ok)
    wait(if fault is :full { 1s } else { 6s })  // The log backs off after failed syncs.
    expect other_lines(later) == ["saving works again, and everything has been saved"]

    send(fresh)
    expect received_by("b") == fresh.join("")
    expect restart(how) == ["peer a: bulletins restored: 31"]
    send(sent)
    expect received(bring_up()) == (sent + fresh).join("") and received_by("b") == ""
  })
}

test "a stop exits with 1 if it can't save, and saves everything if it just can" {
  (fault, is_mended) =
    (each(scenarios.DiskFault.full, scenarios.DiskFault.error), each(false, true))
  with_switch(only_b, () => {
    sent = synops(20, 10_000)
    send(sent[..10])
    expect received_by("b") == sent[..10].join("")
    wait(1s)
    set_disk_fault(fault)
    send(sent[10..])
    expect received_by("b") == sent[10..].join("")
    wait(5s)

    if is_mended { set_disk_fault(:ok) }
    since = checkpoint()
    send_sigterm()
    expect since.exit_codes() == [if is_mended { 0 } else { 1 }]
    expect checkpoint().at - since.at < 6000
    set_disk_fault(:ok)
    power_loss()
    close("b")
    expect start_switch() == []
    send(sent)
    expect received_by("b") == if is_mended { "" } else { sent[10..].join("") }
  })
}

test "a switch that starts on a full disk forwards what was saved, and saves again later" {
  how = each(End.all)
  with_switch(usual, () => {
    send(mixed)
    expect received_by("b") == mixed.join("")
    end_switch(how)
    set_disk_fault(:full)
    expect start_switch() == ["peer a: bulletins restored: 3"]
    sent = synops(20, 10_000)
    send(sent)
    expect received_by("b") == sent.join("")
    since = checkpoint()
    set_disk_fault(:ok)
    expect scenarios.becomes_true(10s, () => since.was_logged("everything has been saved"))
    expect restart(:power_failure) == ["peer a: bulletins restored: 23"]
  })
}

fn folder_size() -> Int {
  ["0", "1"].sum(name => scenarios.read_file_bytes("data/switch.{name}")?.size else 0)
}

test "the folder doesn't grow with traffic that has been delivered" {
  with_switch(only_b, () => {
    for bulletin in synops(30, 400_000) {
      send([bulletin])
      expect received_by("b") == bulletin and folder_size() < 2 << 20
    }
  })
}

test "the folder shrinks when a backlog is delivered, or dropped" {
  is_dropped = each(false, true)
  with_switch(usual, () => {
    sent = synops(12, 400_000)
    send(sent)
    expect received_by("b") == sent.join("") and folder_size() > 4 << 20
    if is_dropped {
      configure(only_b)
      _ = restart()
      wait(1s)
    } else {
      expect received(bring_up()) == sent.join("")
    }

    expect folder_size() < 2 << 20
  })
}

type Route = everything | metars | forecasts | gone

type Step =
  | send(which: u8)
  | deliver
  | let_time_pass
  | restart(how: End, route: Route, is_small: Bool, has_stale_limit: Bool)

type Steps = List<Step> where it.size <= 10

data Waiting { which: Int, message: Text, is_old: Bool = false }

// The last of `mixed` is a correction.
fn Waiting.is_stale(self) -> Bool { @is_old and @which != 2 }

// What a is owed, in plain lists. Each of `mixed` is known by its position.
type Model {
  route: Route = :everything,
  outbox_bytes: Int = 1000,
  has_stale_limit: Bool = false,
  remembered: Set<Int> = Set(),
  had: Set<Int> = Set(),
  waiting: List<Waiting> = [],
}

fn Model.asks_for(self, which: Int) -> Bool {
  match @route {
    :everything => true
    :metars => which == 0
    :forecasts => which != 0
    :gone => false
  }
}

fn Model.setup(self) -> Setup {
  a = PeerSetup { ..peer_a, stale_seconds: if @has_stale_limit { "600" } else { none } }
  peers: List<PeerSetup> = match @route {
    :everything => [a, peer_b]
    :metars => [PeerSetup { ..a, headings: `["SA*"]` }, peer_b]
    :forecasts => [PeerSetup { ..a, headings: `["FT*"]` }, peer_b]
    :gone => [peer_b]
  }

  Setup { ..usual, peers, remember_seconds: "600", outbox_bytes: "{@outbox_bytes}" }
}

fn Model.unsent(self) -> Text { @waiting.map(sent => sent.message).join("") }

fn Model.send(edit self, which: Int, number: Int) {
  sent = mixed[which].replace("\n001\r", "\n{number.zero_pad(3)}\r")
  send([sent])
  expect received_by("b") == if @remembered.add(which) { sent } else { "" }
  has_room = @unsent().size < @outbox_bytes * if which == 2 { 2 } else { 1 }
  if @asks_for(which) and has_room and @had.add(which) {
    @waiting.push(Waiting { which, message: sent })
  }
}

fn Model.restart(edit self, how: End) {
  dropped = @waiting.filter(sent => not @asks_for(sent.which))
  @waiting = @waiting.filter(sent => @asks_for(sent.which))
  for sent in dropped { @had.swap_remove(sent.which) }

  var lines = List<Text>()
  if @waiting.size > 0 { lines.push("peer a: bulletins restored: {@waiting.size}") }
  if dropped.size > 0 {
    lines.push("peer a: saved bulletins that it no longer asks for: {dropped.size}")
  }

  configure(@setup())
  expect restart(how) == lines and received_by("b") == ""
  @go_stale()
}

fn Model.go_stale(edit self) {
  if not @has_stale_limit { return }
  stale = @waiting.filter(sent => sent.is_stale())
  @waiting.retain(sent => not sent.is_stale())
  for sent in stale {
    if not @waiting.any(later => later.which == sent.which) { @had.swap_remove(sent.which) }
  }
}

// Peer a is down, except in a step that delivers to it.
fn check_restarts(steps: [Step]) {
  var model = Model {}
  ending: List<Step> = [
    :restart(:stop, :everything, false, false),
    :send(0),
    :send(1),
    :send(2),
    :deliver,
  ]
  with_switch(
    model.setup(),
    () => for i, step in steps + ending {
      match step {
        :send(which) => model.send(which % 3, i)
        :deliver => if model.route is not :gone {
          expect received(bring_up()) == model.unsent()
          model.waiting.clear()
        }
        :let_time_pass => {
          end_switch()
          move_clock(10m)
          _ = start_switch()
          expect received_by("b") == ""
          (model.remembered, model.had) = (Set(), Set())
          for edit sent in model.waiting { sent.is_old = true }

          model.go_stale()
        }
        :restart(how, route, is_small, has_stale_limit) => {
          model.has_stale_limit = has_stale_limit
          (model.route, model.outbox_bytes) = (route, if is_small { 50 } else { 1000 })
          model.restart(how)
        }
      }
    },
  )
}

test "restarts and new routes agree with a plain list of what each peer is owed" (steps: Steps) {
  check_restarts(steps)
}

test "a copy that's stale at the start isn't missed if a later one is waiting" {
  check_restarts([
    :send(0),
    :send(1),
    :let_time_pass,
    :send(0),
    :restart(each(End.all), :everything, false, true),
  ])
}

test "whatever fails, what was saved is kept, and a resend gives the peer each bulletin once" {
  set_time_limit(240s)
  (size, is_stopped) = each((100, false), (100, true), (300_000, false))
  with_switch(usual, () => {
    send(mixed)
    wait(1s)

    // The long ones are enough for a snapshot.
    sent = synops(4, size)
    simulate(() => {
      send(sent)
      wait(700ms)
      if is_stopped { start([]) }
    })

    send(sent)
    wait(30s)  // The log may take this long to try a failed disk again.
    power_loss()
    start([])
    expect received(bring_up()) == (mixed + sent).join("")
  })
}

test "centers that resend at once after a restart give a new peer one copy of each bulletin" {
  with_switch(only_b, () => {
    sent = corrections("001").join("")
    send([sent])
    expect received_by("b") == sent
    configure(usual)
    expect restart() == []
    _ = simulate(only: [], () => tasks.map_index(3, i => write_bytes("center-{i}", sent, 100ms)))
    expect received_by("b") == ""
    expect restart(:crash) == ["peer a: bulletins restored: 40"] and received(bring_up()) == sent
  })
}

test "acknowledgments are saved even if the peer keeps writing back" {
  with_switch(usual, () => {
    chatty = bring_up()
    sent = synops(6, 10_000)
    send(sent)
    expect received_by("b") == sent.join("")
    tasks.cancel_when(
      () => {
        expect received(chatty) == sent.join("")
        kill()
      },
      () => while tasks.sleep(20ms) is :woke and Net.write(chatty, "hello") is :sent {},
    )
    expect start_switch() == []
  })
}
