// Gives `stale_seconds` to ten peers whose saved backlogs fill much of the built switch's memory.
import tasks
import ./rig { Setup, accept, open, read_exactly, send, stop, stream }

fn main() {
  before = Setup { doors: [1, 2, 2, 2, 2, 2, 2, 2, 2, 2], memory: "512M", folder: "data" }
  first = before.start()
  _ = send(stream(0, 190_000))
  stop(first)
  _ = tasks.sleep(10s)

  after = Setup { ..before, stale_seconds: 10 }
  second = after.start()
  fresh = stream(190_000, 190_001)
  if not send(fresh) or read_exactly(accept(open(1)), fresh.size) != fresh {
    panic("a new report didn't come first")
  }

  stop(second)
  (restored, dropped) =
    (after.counts("bulletins restored"), after.counts("bulletins dropped as stale"))
  if restored.has(0) or dropped != restored {
    panic("it restored {restored}, and dropped {dropped}")
  }
}
