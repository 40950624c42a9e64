// Keeps a connection open to each peer, and writes its outbox there. In the procedure, it's the
// sending side that dials. Each peer has its own task, so a slow one delays no other.
import backoff
import net
import tasks
import server/listener
import ./bulletins { Bulletin }
import ./circuits { Circuit, Ending }
import ./configuration { Peer }
import ./exchange { Shared }
import ./framing
import ./outboxes { Queued, batch_size }
import ./sweeping { Sweeper }
import ./writing { Writes }

const first_redial_delay = 250ms
const longest_redial_delay = 5s
const shutdown_grace = 3s

// How often acknowledgments are looked for, if they're being saved.
const count_interval = 100ms

// Only its system acknowledges, so a peer that accepts and hangs up at once, as a proxy does for a
// dead server, would swallow the outbox. A new connection has to last this long before it's used,
// which is longer than a round trip between continents.
const settling_time = 500ms

// A peer may hang up on a bulletin that's longer than the procedure allows text to be. It would
// then never get the ones behind it, so it's only sent such a bulletin a few times.
const standard_size = framing.prefix_size + 15_000
const tries_if_overlong = 3

// How many connections have broken on one copy, while it was the oldest that wasn't acknowledged.
type Breaks { on: Queued? = none, count: Int = 0 }

// Runs until it's canceled, and then logs what each peer didn't get.
pub fn serve_peers(peers: [Peer], dropped_at_start: Map<Text, Int>) {
  _ = tasks.map(peers, peer => {
    log_remainder(peer.name, serve_peer(peer, dropped_at_start.get(peer.name) else 0))
  })
}

// Gives the peers a last chance to take what's waiting, while `serve_peers` is still running.
pub fn finish() {
  _ = exchange.progress.wait_until(
    shutdown_grace,
    () => Writes.have_all_ended() and Shared.are_outboxes_empty(),
  )
}

fn log_remainder(peer: Str, ending: Ending?) {
  unsent = Shared.count_waiting(peer)
  match ending {
    some(:clean(unacknowledged)) => if not unacknowledged.is_empty() {
      Log.line("peer {peer}: bulletins sent that may not arrive: {unacknowledged.size}")
    }
    some(:reset(_)) =>
      Log.line("peer {peer}: reset in the middle of a write, and may lose what it hasn't read")
    none => {}
  }

  if unsent > 0 { Log.line("peer {peer}: bulletins left unsent: {unsent}") }
}

// Returns how the peer's circuit ended at shutdown, if it had one.
fn serve_peer(peer: Peer, dropped_at_start: Int = 0) -> Ending? {
  with Sweeper = sweeping.State { unlogged: dropped_at_start } {
    ending = tasks.cancel_when(() => keep_dialing(peer), () => sweeping.keep_sweeping(peer.name))
    sweeping.finish(peer.name)
    ending
  }
}

fn keep_dialing(peer: Peer) -> Ending? {
  var failures = 0  // since the last connection that settled
  var breaks = Breaks {}
  loop {
    dialed_at = Clock.monotonic()
    {
      return dial_and_deliver(peer, edit failures, edit breaks)
    } catch why {
      if tasks.is_canceled() { return none }
      if failures == 0 {
        Log.line("peer {peer.name}: down, and will be dialed again: {why}")
      }
    }

    failures += 1
    delay = redial_delay(failures, Clock.monotonic() - dialed_at)
    if tasks.sleep(delay) is not :woke { return none }
  }
}

// An unanswered dial lasts ten seconds, in which the system keeps trying. That counts toward the
// wait for the next one.
fn redial_delay(failures: Int, since_last_dial: Duration) -> Duration {
  // A peer is neither forgotten nor flooded with dials.
  claim result >= 250ms
  claim if since_last_dial >= 0s { result == 250ms or since_last_dial + result <= 5s }

  delay = backoff.delay_after(failures, first_redial_delay, longest_redial_delay)
  max(min(delay, longest_redial_delay - since_last_dial), first_redial_delay)
}

// Returns at shutdown, and fails if the connection does.
fn dial_and_deliver(peer: Peer, edit failures: Int, edit breaks: Breaks) -> Ending {
  socket = net.connect(peer.address.host, peer.address.port)
  var circuit = Circuit.new(socket.id(), if Shared.is_saved() { count_interval } else { forever })
  deliver(peer, socket, edit circuit, edit failures) catch reason {
    if not tasks.is_canceled() {
      is_orderly = reason is :closed and circuit.has_closed_in_good_order()
      unacknowledged = circuit.unacknowledged()
      acknowledged = circuit.last_acknowledged()
      Shared.settle(peer.name, circuit.count_newly_acknowledged())
      if not acknowledged.is_empty() { breaks = Breaks {} }
      send_again(peer.name, unacknowledged, edit breaks)
      if not is_orderly { doubt(peer.name, acknowledged) }
      Net.shutdown(socket)
      fail reason
    }
  }

  ending = circuit.close()
  if ending is :reset(discarded) { Shared.put_back(peer.name, discarded) }

  if Shared.is_saved() { prepare_for_restart(peer.name, edit circuit, ending) }
  ending
}

fn prepare_for_restart(peer: Str, edit circuit: Circuit, ending: Ending) {
  Shared.settle(peer, circuit.count_newly_acknowledged())
  match ending {
    :clean(unacknowledged) => {
      Shared.settle(peer, unacknowledged.size)
      uncertain = unacknowledged.map(queued => queued.bulletin)
      Shared.mark_missed(peer, uncertain)
    }
    :reset(_) => doubt(peer, circuit.last_acknowledged())
  }
}

// The peer may have had one whose acknowledgment was lost, but a second copy does less harm than a
// gap.
fn send_again(peer: Str, copies: [Queued], edit breaks: Breaks) {
  first = copies.first()?.bulletin else return
  if breaks.on != copies[0] { breaks = Breaks { on: copies[0] } }  // The last may have gone stale.
  breaks.count += 1
  if breaks.count < tries_if_overlong or first.message.size <= standard_size {
    return put_back(peer, copies)
  }

  Log.line("peer {peer}: gave up on overlong {first.heading} after {breaks.count} breaks")
  breaks = Breaks {}
  Shared.settle(peer, 1)
  put_back(peer, copies[1..])
  Shared.mark_missed(peer, [first])
}

fn put_back(peer: Str, copies: [Queued]) {
  if copies.is_empty() { return }
  Shared.put_back(peer, copies)
  Log.line("peer {peer}: bulletins not acknowledged, to be sent again: {copies.size}")
}

// The peer has probably read most of these, so they're only sent again if a center resends them.
// This comes after the unacknowledged ones are put back, so that those count as waiting.
fn doubt(peer: Str, bulletins: [Frozen<Bulletin>]) {
  if bulletins.is_empty() { return }
  Shared.mark_missed(peer, bulletins)
  (oldest, newest) = (bulletins[0].heading, bulletins[bulletins.size - 1].heading)
  Log.line(
    "peer {peer}: bulletins that may not have been read: {bulletins.size}, from {oldest} to {newest}"
  )
}

fn deliver(peer: Peer, socket: net.Conn, edit circuit: Circuit, edit failures: Int) {
  var connection = listener.wrap_outgoing(socket.id(), forever)
  news = exchange.news_for(peer.name)
  if connection.wait_for(news, settling_time, () => false) is :peer_closed {
    fail listener.EndReason.closed
  }

  failures = 0
  Log.line("peer {peer.name}: connected")
  while not tasks.is_canceled() {
    connection.skip(connection.buffered_size())  // A circuit is one-way, so its input is ignored.
    Shared.settle(peer.name, circuit.count_newly_acknowledged())
    timeout = circuit.time_to_next_count()
    wake = connection.wait_for_more_input_or(news, timeout, () => has_waiting(peer.name))
    if wake is not :condition_met { circuit.note_acknowledged() }
    sweeping.sweep(peer.name)
    batch = Shared.next_batch(peer.name, batch_size)
    if batch.is_empty() { continue }
    writing.write_batch(peer.name, edit circuit, batch, sweeping.patience(peer.name, batch[0]))
  }
}

fn has_waiting(peer: Str) -> Bool { Shared.count_waiting(peer) > 0 }
