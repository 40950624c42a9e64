// Stops the built switch while peers are behind. What the system holds for them, and what it does
// with that at the end, only shows on real sockets.
import net
import tasks
import ./rig { Peer, Setup, accept, message, open, read_exactly, read_to_end, send, stop }

const bulletin_count = 1000

fn first_messages(count: Size) -> Text {
  List.filled_by(count, i => message(i, if i % 100 == 99 { 15_010 } else { 1011 })).join("")
}

fn check(peer: Str, received: Str, log: Str) {
  count = received.count("\x03")
  if received != first_messages(count) { panic("{peer} got part of a bulletin") }
  if not log.lines().has("peer {peer}: bulletins left unsent: {bulletin_count - count}") {
    panic("{peer} got {count} bulletins, but the log says:\n{log}")
  }
}

// Closes a circuit once the switch has had time to fill it.
fn hang_up_unread(take listener: net.Conn) {
  circuit = accept(listener)
  _ = circuit.next()
  _ = tasks.sleep(1s)
}

fn main() {
  names: List<Text> = ["prompt", "slow", "stuck", "broken"]
  peers = List.filled_by(names.size, i => Peer { name: names[i], door: 1 + i })
  var listeners = peers.map(peer => open(peer.door))
  server = Setup { peers }.start()
  tasks.limit_waits(50s, () => {
    (prompt, slow, stuck) = (accept(listeners[0]), accept(listeners[1]), accept(listeners[2]))
    sent = first_messages(bulletin_count)
    send(sent)

    // Once one peer has had every bulletin, they're all in the others' outboxes.
    received = read_exactly(prompt, sent.size)
    hang_up_unread(listeners.remove(3))
    (_, to_slow) = tasks.all(() => stop(server), () => read_to_end(slow, pause: 50ms))
    log = rig.log()
    check("slow", to_slow, log)
    check("stuck", read_to_end(stuck), log)
    if not log.contains("peer broken: bulletins not acknowledged, to be sent again") {
      panic("what was on its way when a connection broke isn't logged:\n{log}")
    }

    if received + read_to_end(prompt) != sent { panic("prompt didn't get them all") }
  })
}
