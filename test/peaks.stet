// Does what takes the most memory to a built switch that's already full. A container would kill it
// for going over its limit even for a moment.
import exec
import io
import net
import tasks
import ./rig {
  Setup, accept, bring_up, is_taken, kill, open, peers_at, read_exactly, received, stop, stream,
}

fn check_peak(server: exec.Child, megabytes: Int, what: Str) {
  status = io.read("/proc/{Exec.pid(server)}/status").utf8_lossy()
  peak = status.lines()
    .filter_map(line => line.strip_prefix("VmHWM:")?.trim_suffix("kB").trim().to_int())
  [kilobytes] = peak else panic("the switch died of {what}")
  if kilobytes > megabytes << 10 { panic("{what} took {kilobytes >> 10} MB") }
}

fn check_resets(sent: Str, size: Size) {
  setup = Setup { peers: peers_at([1] + List.filled(30, 2)), memory: "128M", folder: "resets" }
  first = setup.start()
  door = open(2)
  circuits = List.filled_by(30, _ => accept(door))
  _ = tasks.sleep(600ms)
  (_, sizes) =
    tasks.all(() => is_taken(sent), () => tasks.map(circuits, circuit => received(circuit).size))
  for circuit in circuits { net.reset(circuit) }

  Net.close(door)
  tasks.limit_waits(
    30s,
    () => while rig.log().count("may not have been read") < 30 {
      if tasks.sleep(100ms) is not :woke { panic("the resets weren't all logged") }
    },
  )

  _ = tasks.sleep(4s)  // for the snapshot
  check_peak(first, 128, "thirty resets")
  kill(first)

  // It saved what's in doubt, and what's waiting.
  second = setup.start()
  taken = sent[..sizes[0]]
  last = taken.last_bytes(size)
  again = open(2)
  if not is_taken(last)
      or List
        .filled_by(30, _ => accept(again))
        .any(circuit => read_exactly(circuit, size) != last) {
    panic("a bulletin in doubt wasn't sent again")
  }

  if received(bring_up(1)) != taken { panic("the peer that was down lost its backlog") }
  stop(second, 20s)
}

fn check_new_stale_limit(sent: Str, peer_count: Size, folder: Literal) {
  setup = Setup { peers: peers_at(List.filled(peer_count, 1)), memory: "256M", folder }
  first = setup.start()

  // A snapshot that's under way may turn the sender away early.
  for _ in 0..3 {
    if is_taken(sent) { panic("memory wasn't filled") }
    _ = tasks.sleep(1s)
  }

  check_peak(first, 256, "filling")
  kill(first)

  second = Setup { ..setup, stale_seconds: 3600 }.start()
  _ = tasks.sleep(2s)
  check_peak(second, 256, "a start with stale_seconds")
  if not tasks.limit_waits(5s, () => is_taken(sent[..55])) {
    panic("there's no room to read a repeat")
  }

  stop(second, 20s)
}

fn main() {
  sent = stream(0, 300_000, 55)
  check_resets(sent, 55)
  check_new_stale_limit(sent, 20, "twenty")
  check_new_stale_limit(sent, 12, "doubled")  // The last bulletin that fits doubles every list.
}
