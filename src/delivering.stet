// Keeps a connection open to each peer, and writes its outbox there. In the procedure, it's the
// sending side that dials. Each peer has its own task, so a slow one delays no other.
import backoff
import net
import shared_state
import tasks
import server/listener
import ./bulletins { Bulletin }
import ./configuration { Peer }
import ./exchange { Shared }

const batch_size = 64 << 10
const first_redial_delay = 250ms
const longest_redial_delay = 5s
const shutdown_grace = 3s

// Nothing is acknowledged, so a peer that accepts and hangs up at once, as a proxy does for a dead
// server, would swallow the outbox. A new connection has to last this long before it's used,
// which is longer than a round trip between continents.
const settling_time = 500ms

// Runs until it's canceled.
pub fn serve_peers(peers: [Peer]) { _ = tasks.map(peers, peer => serve_peer(peer)) }

// Gives the peers a last chance to take what's waiting, while `serve_peers` is still running.
pub fn finish(peers: [Peer]) {
  _ = exchange.batch_written.wait_until(
    shutdown_grace,
    () => not peers.any(peer => has_waiting(peer.name)),
  )
  for peer in peers {
    count = shared_state.read(Shared, state => state.outbox(peer.name).waiting.size())
    if count > 0 { Log.line("peer {peer.name}: bulletins left unsent: {count}") }
  }
}

fn serve_peer(peer: Peer) {
  var failures = 0  // since the last connection that settled
  loop {
    dialed_at = Clock.monotonic()
    dial_and_deliver(peer, edit failures) catch why {
      if tasks.is_canceled() { return }
      if failures == 0 {
        Log.line("peer {peer.name}: down, and will be dialed again: {why}")
      }
    }

    failures += 1
    if tasks.sleep(redial_delay(failures, Clock.monotonic() - dialed_at)) is not :woke { return }
  }
}

// An unanswered dial lasts ten seconds, in which the system keeps trying. That counts toward the
// wait for the next one.
fn redial_delay(failures: Int, since_last_dial: Duration) -> Duration {
  // A peer is neither forgotten nor flooded with dials.
  claim result >= 250ms
  claim if since_last_dial >= 0s { result == 250ms or since_last_dial + result <= 5s }

  delay = backoff.delay_after(failures, first_redial_delay, longest_redial_delay)
  max(min(delay, longest_redial_delay - since_last_dial), first_redial_delay)
}

fn dial_and_deliver(peer: Peer, edit failures: Int) {
  socket = net.connect(peer.address.host, peer.address.port)
  deliver(peer, socket, edit failures) catch reason {
    // A canceled task's socket is otherwise reset, which discards bulletins still on their way.
    Net.shutdown(socket)
    fail reason
  }
}

fn deliver(peer: Peer, socket: net.Conn, edit failures: Int) {
  // Hanging up on a peer that has paused would leave it part of a message, so a write may wait for
  // as long as TCP says that the peer is there.
  var connection = listener.wrap_outgoing(socket.id(), forever)
  news = exchange.news_for(peer.name)
  if connection.wait_for(news, settling_time, () => false) is :peer_closed {
    fail listener.EndReason.closed
  }

  failures = 0
  Log.line("peer {peer.name}: connected")
  loop {
    connection.skip(connection.buffered_size())  // A circuit is one-way, so its input is ignored.
    _ = connection.wait_for_more_input_or(news, forever, () => has_waiting(peer.name))
    batch = shared_state.read(Shared, state => state.outbox(peer.name).next_batch(batch_size))
    if batch.is_empty() { continue }

    // If this fails, the batch is still in the outbox, and the next connection begins with it.
    connection.send_while_reading(joined(batch), 4 * batch_size)
    shared_state.change(Shared, (state, tx) => state.mark_written(edit tx, peer.name, batch.size))
  }
}

fn has_waiting(peer: Str) -> Bool {
  shared_state.read(Shared, state => not state.outbox(peer).waiting.is_empty())
}

fn joined(batch: [Frozen<Bulletin>]) -> List<u8> {
  var bytes = List<u8>()
  for bulletin in batch { bytes.extend(bulletin.message) }

  bytes
}
