// Gives `stale_seconds` to ten peers whose saved backlogs fill much of the built switch's memory.
import tasks
import ./rig { Setup, bring_up, is_taken, peers_at, read_exactly, stop, stream }

fn main() {
  before = Setup { peers: peers_at([1, 2, 2, 2, 2, 2, 2, 2, 2, 2]), memory: "512M", folder: "data" }
  first = before.start()
  _ = is_taken(stream(0, 190_000))
  stop(first, 20s)
  _ = tasks.sleep(10s)

  after = Setup { ..before, stale_seconds: 10 }
  second = after.start()
  fresh = stream(190_000, 190_001)
  if not is_taken(fresh) or read_exactly(bring_up(1), fresh.size) != fresh {
    panic("a new report didn't come first")
  }

  stop(second, 20s)
  (restored, dropped) =
    (after.counts("bulletins restored"), after.counts("bulletins dropped as stale"))
  if restored.has(0) or dropped != restored {
    panic("it restored {restored}, and dropped {dropped}")
  }
}
