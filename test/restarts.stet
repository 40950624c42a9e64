// Stops and kills the built switch, with its data on a real disk. Peers a and b both ask for
// everything.
import io
import tasks
import ./rig {
  Peer, Setup, bring_up, connect, flush, kill, message, read_through, read_to_end, send, stop,
  stream,
}

const a_door = 1
const b_door = 2

fn saving_to(folder: Literal) -> Setup {
  Setup { peers: [Peer { name: "a", door: a_door }, Peer { name: "b", door: b_door }], folder }
}

fn check_refused(folder: Literal) {
  server = saving_to(folder).launch()
  if rig.comes_to_listen(server)
      or Exec.wait(server) is not :exited(1)
      or not rig.log().contains("{folder}") {
    panic("{folder} wasn't refused:\n{rig.log()}")
  }
}

fn check_kill_in_a_stream() {
  sent = stream(0, 100_000, 100)
  first = saving_to("killed").start()
  b = bring_up(b_door)
  _ = tasks.sleep(600ms)
  (before, _) = tasks.all(
    () => read_to_end(b, may_be_reset: true),
    () => {
      sender = connect()
      sender.add(sent[..3_000_000])
      _ = tasks.sleep(500ms)
      sender.add(sent[3_000_000..7_000_050])
      kill(first)
    },
  )

  second = saving_to("killed").start()
  after = flush(bring_up(b_door), sent, last: message(1, 60))
  if not sent.starts_with(before)
      or not sent.ends_with(after)
      or before.size + after.size < sent.size {
    panic("b didn't get each bulletin")
  }

  a = bring_up(a_door)
  if not flush(a, "", last: message(2, 60)).starts_with(sent) {
    panic("a didn't get each bulletin once, in order")
  }

  // An idle switch still notices the last acknowledgments.
  _ = tasks.sleep(1s)
  kill(second)
  third = saving_to("killed").start()
  if flush(bring_up(a_door), sent, last: message(3, 60)) != "" {
    panic("a was sent something again")
  }

  kill(third)
}

fn check_stop_with_a_stuck_peer() {
  sent = stream(0, 1000, 1024)
  first = saving_to("stopped").start()
  stuck = bring_up(a_door)
  send(sent)
  _ = read_through(bring_up(b_door), message(999, 1024))
  stop(first)
  before = read_to_end(stuck)

  second = Setup { ..saving_to("stopped"), outbox_bytes: 1024 }.start()
  a = bring_up(a_door)
  after = read_through(a, message(999, 1024))
  if before.size % 1024 != 0 or before + after != sent { panic("a didn't get just the rest") }
  stop(second)
}

fn folder_size(folder: Path) -> Int { io.list(folder).sum(entry => entry.stat.size) }

fn check_size() {
  server = Setup { ..saving_to("shrunk"), remember_seconds: 3 }.start()
  (a, b) = (bring_up(a_door), bring_up(b_door))
  sent = stream(0, 100_000, 60) + stream(0, 40, 500_010)
  last = message(39, 500_010)
  _ = tasks.all(() => send(sent), () => read_through(a, last), () => read_through(b, last))
  _ = tasks.sleep(4s)
  size = folder_size("shrunk")
  if size > 1_500_000 {
    panic("with nothing waiting or remembered, the folder has {size} bytes")
  }

  stop(server)
}

fn check_damage() {
  io.save("file", "notes")
  check_refused("file")

  server = saving_to("damaged").start()
  send(stream(0, 3, 100))
  _ = tasks.sleep(1500ms)
  kill(server)
  var saved = io.read("damaged/switch.0")
  saved[saved.find_bytes("77777") else panic("no bulletin was saved")] = '8'
  io.save("damaged/switch.0", saved)
  check_refused("damaged")
}

fn main() {
  tasks.limit_waits(55s, () => {
    check_kill_in_a_stream()
    check_stop_with_a_stuck_peer()
    check_size()
    check_damage()
  })
}
