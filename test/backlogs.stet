// Starts the built switch on full outboxes that are all stale. A simulated switch drops them in no
// time.
import tasks
import ./rig { Setup, accept, open, peers_at, received, send, stop, stream }

const full = 335_544

// Returns the setup to start again with. The stop waits three seconds for the peers.
fn leave_stale_backlogs(peer_count: Size, folder: Literal) -> Setup {
  setup = Setup { peers: peers_at(List.filled(peer_count, 1)), memory: "16G", folder }
  server = setup.start()
  send(stream(0, full))
  stop(server, 20s)
  Setup { ..setup, stale_seconds: 2 }
}

fn check_counts(setup: Setup) {
  dropped = setup.counts("bulletins dropped as stale")
  if dropped.any(count => count != full) { panic("it dropped {dropped}") }
}

fn check_fresh_weather() {
  setup = leave_stale_backlogs(10, "ten")
  door = open(1)
  server = setup.start()
  fresh = stream(full - 1, full + 1) + stream(0, 1, heading: "FTUK31 EGRR 061100 CCA")
  send(fresh)
  circuits = List.filled_by(10, _ => accept(door))
  if tasks.map(circuits, circuit => received(circuit)).any(got => got != fresh) {
    panic("a peer didn't get just the resend, the new report and the correction")
  }

  stop(server, 20s)
  check_counts(setup)
}

fn check_stop() {
  setup = leave_stale_backlogs(30, "thirty")
  _door = open(1)
  server = setup.start()
  _ = tasks.sleep(500ms)
  began = Clock.monotonic()
  stop(server, 20s)
  if Clock.monotonic() - began > 7s { panic("the stop took over seven seconds") }
  check_counts(setup)
}

fn main() {
  check_fresh_weather()
  check_stop()
}
