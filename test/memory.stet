// Fills the built switch's memory with the backlogs of ten peers that are down. A simulated switch
// has no memory limit.
import exec
import net
import tasks
import ./rig { Setup, accept, bring_up, is_taken, open, peers_at, received, stop, stream }

const ten_down: List<Int> = [1, 2, 2, 2, 2, 2, 2, 2, 2, 2]

fn check_reset_by_a_healthy_peer(sent: Str) {
  server = Setup { peers: peers_at(ten_down + [3]), memory: "512M" }.start()
  door = open(3)
  healthy = accept(door)
  _ = tasks.all(() => is_taken(sent), () => received(healthy))
  net.reset(healthy)
  _again = accept(door)
  if not rig.log().contains("peer 10: bulletins that may not have been read") {
    panic("the bulletins in doubt weren't logged")
  }

  backlog = received(bring_up(1))
  if backlog.size < 300_000 * 100 or backlog.size % 100 != 0 or not sent.starts_with(backlog) {
    panic("a peer that was down got {backlog.size} bytes, or not the first")
  }

  stop(server, 20s)
}

fn check_saving(sent: Str) {
  setup = Setup { peers: peers_at(ten_down), memory: "512M", folder: "full" }
  first = setup.start()
  _ = is_taken(sent)
  _ = tasks.sleep(5s)
  if Exec.has_ended(first) { panic("the switch died:\n{rig.end_of_log()}") }
  stop(first, 20s)

  stop(setup.start(), 20s)
  restored = setup.counts("bulletins restored")
  if restored.any(count => count < 150_000) { panic("it restored {restored}") }
}

// The large bulletins only fit if the lists that held the small ones have given their memory back.
fn check_recovery(sent: Str) {
  server = Setup {
    peers: peers_at(ten_down),
    memory: "64M",
    stale_seconds: 3,
    remember_seconds: 3,
  }.start()

  if is_taken(sent) { panic("memory wasn't filled") }
  _ = tasks.sleep(5s)
  if not is_taken(stream(0, 3000, 10_000)) { panic("the shortage didn't end") }
  stop(server, 20s)
}

fn main() {
  sent = stream(0, 700_000)
  check_reset_by_a_healthy_peer(sent)
  check_saving(sent)
  check_recovery(sent)
}
