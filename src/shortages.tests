// What the real main does while memory is short, on a simulated disk and network. The one peer is
// down, except in a step that brings it up.
import net
import runtime
import tasks
import server/scenarios { checkpoint, kill, start, wait }
import ./peers { break_connections, received }
import ./samples { message, sized, synop_heading }
import ./scenes { PeerSetup, Setup, bring_up, configure, is_taken, peer_a, stop, with_switch }

with scenarios

// Longer than all the steps take, apart from those that let time pass.
const stale_limit = 100s

fn synop(serial: Int) -> Text { sized(10_000, "{serial}") }

type Step =
  | send(count: u8)
  | switch_shortage
  | deliver(is_reset: Bool)
  | break_while_stuck
  | let_time_pass
  | restart(is_crash: Bool, has_stale_limit: Bool)

type Steps = List<Step> where it.size <= 8

data Waiting { message: Text, is_old: Bool = false }

type Model {
  has_data: Bool,
  has_stale_limit: Bool,
  is_short: Bool = false,
  next_serial: Int = 0,
  waiting: List<Waiting> = [],
}

fn Model.setup(self) -> Setup {
  stale_seconds: Text? = if @has_stale_limit { "{stale_limit.seconds()}" } else { none }
  Setup { peers: [PeerSetup { ..peer_a, stale_seconds }], has_data: @has_data }
}

fn Model.play(edit self, step: Step) {
  match step {
    // What's turned away is sent again by the next step, and mustn't be taken for a repeat.
    :send(count) => for _ in 0..=count % 8 {
      expect is_taken(synop(@next_serial)) == not @is_short
      if @is_short { break }
      @waiting.push(Waiting { message: synop(@next_serial) })
      @next_serial += 1
    }
    :switch_shortage => {
      @is_short = not @is_short
      runtime.simulate_memory_shortage(@is_short)
    }
    :deliver(is_reset) => {
      a = bring_up()
      expect received(a) == @waiting.map(sent => sent.message).join("")
      if is_reset { net.reset(a) }
      @waiting.clear()
    }
    :break_while_stuck => {
      _stuck = bring_up()
      break_connections(9001)
      @waiting.remove_range(0, min(3, @waiting.size))  // Its system had acknowledged 32 KB.
    }
    :let_time_pass => {
      wait(stale_limit)
      for edit sent in @waiting { sent.is_old = true }
    }
    :restart(is_crash, has_stale_limit) => if @has_data {
      if is_crash { kill() } else { stop() }
      @has_stale_limit = has_stale_limit
      configure(@setup())
      start([])
    }
  }

  wait(1s)
  if @has_stale_limit { @waiting.retain(sent => not sent.is_old) }
}

test "a shortage of memory turns away new bulletins, and changes nothing else" (
  steps: Steps,
  has_data: Bool,
  has_stale_limit: Bool,
) {
  set_time_limit(120s)
  var model = Model { has_data, has_stale_limit }
  (opening, ending): (List<Step>, List<Step>) = ([:send(7), :switch_shortage], [:deliver(false)])
  with_switch(model.setup(), () => {
    for step in opening + steps + ending { model.play(step) }

    stop()
  })
}

test "a sender is reset for a new bulletin that doesn't fit, which is logged, but not for a repeat" {
  with_switch(Setup { has_data: each(false, true) }, () => {
    expect is_taken(synop(0))
    runtime.simulate_memory_shortage(true)
    since = checkpoint()
    expect is_taken(synop(0)) and since.was_logged("dropped a repeat")
    expect not is_taken(message("{synop_heading} CCA"))
    expect since.was_logged("reset, as memory is too short for \"{synop_heading} CCA\"")
  })
}

test "senders that are turned away at once don't hold up their resends" {
  with_switch(Setup {}, () => {
    runtime.simulate_memory_shortage(true)
    taken = simulate(only: [], () => tasks.map_index(3, i => is_taken(synop(0), "center-{i}")))
    expect taken == [false, false, false]
    runtime.simulate_memory_shortage(false)
    expect tasks.map_index(3, i => is_taken(synop(0), "center-{i}")) == [true, true, true]
    expect received(bring_up()) == synop(0)
  })
}
