// Lets a full outbox go stale in the built switch, while peer a is down or stuck. What the system
// has taken for a stuck peer, and how that connection ends, only show on real sockets.
import tasks
import ./rig { Setup, bring_up, flush, send, stop, stream }

type Trouble = down | stuck

// Returns how many bulletins the peer skipped.
fn play(trouble: Trouble, size: Size) -> Int {
  count = (32 << 20) / size
  (old_weather, fresh) = (stream(0, count, size), stream(count, count + 3, size))
  stuck = if trouble is :stuck { bring_up(1) } else { none }
  send(old_weather)
  _ = tasks.sleep(5s)

  circuit = take stuck else bring_up(1)
  late = flush(circuit, "", last: fresh)
  if not old_weather.starts_with(late) or late.size % size != 0 {
    panic("a didn't get whole bulletins, in order")
  }

  if late.size > if trouble is :stuck { 8 << 20 } else { 0 } {
    panic("a got {late.size} stale bytes")
  }

  count - late.size / size
}

fn check(trouble: Trouble, size: Size, folder: Literal) {
  setup = Setup { stale_seconds: 3, folder }
  server = setup.start()
  skipped = tasks.limit_waits(25s, () => play(trouble, size))
  stop(server)
  logged = setup.counts("bulletins dropped as stale")[0]
  if logged != skipped { panic("a skipped {skipped}, and the log says {logged}") }
}

fn main() {
  check(:down, 1024, "down")
  check(:stuck, 1024, "stuck")
  check(:stuck, 500_010, "largest")
}
