// Stops the built switch while a peer with `stale_seconds` is stuck. What the system does with a
// write that was shortened only shows on real sockets.
import tasks
import ./rig { Setup, accept, open, read_to_end, send, stop, stream }

fn check_stop(setup: Setup, size: Size, delay: Duration) {
  count = 2_000_000 / size
  sent = stream(0, count, size)
  door = open(1)
  server = setup.start()
  stuck = accept(door)
  send(sent)
  _ = tasks.sleep(delay)
  stop(server)

  got = read_to_end(stuck)
  if got.size % size != 0 or not sent.starts_with(got) { panic("the peer got part of a bulletin") }
  logged = setup.counts("bulletins dropped as stale")[0] + setup.counts("bulletins left unsent")[0]
  if got.size / size + logged != count {
    panic("it got {got.size / size}, and {logged} are logged")
  }
}

fn main() {
  check_stop(Setup { stale_seconds: 4 }, 1000, 7s)

  // The write may have reached the start, the middle or the end of a bulletin, and be shortened
  // before the stop or during it.
  check_stop(Setup { stale_seconds: 2, folder: "data" }, 1024, 3s)
  check_stop(Setup { stale_seconds: 2 }, 64, 0s)
  check_stop(Setup { stale_seconds: 2 }, 15_010, 3s)
  check_stop(Setup { stale_seconds: 2 }, 100_000, 3s)
}
