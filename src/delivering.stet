// Keeps a connection open to each peer, and writes its outbox there. In the procedure, it's the
// sending side that dials. Each peer has its own task, so a slow one delays no other.
import backoff
import net
import tasks
import server/listener
import ./circuits { Circuit, Ending }
import ./configuration { Peer }
import ./endings { Breaks }
import ./exchange { Shared }
import ./outboxes { batch_size }
import ./sweeping
import ./writing { Writes }

const first_redial_delay = 250ms
const longest_redial_delay = 5s
const shutdown_grace = 3s

// How often acknowledgments are looked for, if they're being saved.
const count_interval = 100ms

// Only its system acknowledges, so a peer that accepts and hangs up at once, as a proxy does for a
// dead server, would swallow the outbox. A new connection has to last this long before it's used,
// which is longer than a round trip between continents.
const settling_time = 500ms

// Runs until it's canceled, and then logs what each peer didn't get.
pub fn serve_peers(peers: [Peer]) {
  _ = tasks.map(peers, peer => endings.log_remainder(peer.name, serve_peer(peer)))
}

// Gives the peers a last chance to take what's waiting, while `serve_peers` is still running.
pub fn finish() {
  _ = exchange.progress.wait_until(
    shutdown_grace,
    () => Writes.have_all_ended() and Shared.are_outboxes_empty(),
  )
}

// Returns how the peer's circuit ended at shutdown, if it had one.
fn serve_peer(peer: Peer) -> Ending? {
  ending = tasks.cancel_when(() => keep_dialing(peer), () => sweeping.keep_sweeping(peer))
  sweeping.finish(peer.name)
  ending
}

fn keep_dialing(peer: Peer) -> Ending? {
  var failures = 0  // since the last connection that settled
  var breaks = Breaks {}
  loop {
    dialed_at = Clock.monotonic()
    {
      return dial_and_deliver(peer, edit failures, edit breaks)
    } catch why {
      if tasks.is_canceled() { return none }
      if failures == 0 {
        Log.line("peer {peer.name}: down, and will be dialed again: {why}")
      }
    }

    failures += 1
    delay = redial_delay(failures, Clock.monotonic() - dialed_at)
    if tasks.sleep(delay) is not :woke { return none }
  }
}

// An unanswered dial lasts ten seconds, in which the system keeps trying. That counts toward the
// wait for the next one.
fn redial_delay(failures: Int, since_last_dial: Duration) -> Duration {
  // A peer is neither forgotten nor flooded with dials.
  claim result >= 250ms
  claim if since_last_dial >= 0s { result == 250ms or since_last_dial + result <= 5s }

  delay = backoff.delay_after(failures, first_redial_delay, longest_redial_delay)
  max(min(delay, longest_redial_delay - since_last_dial), first_redial_delay)
}

// Returns at a stop, and fails if the connection does.
fn dial_and_deliver(peer: Peer, edit failures: Int, edit breaks: Breaks) -> Ending {
  socket = net.connect(peer.address.host, peer.address.port)
  var circuit = Circuit.new(socket.id(), if Shared.is_saved() { count_interval } else { forever })
  deliver(peer, socket, edit circuit, edit failures) catch reason {
    // A stop makes `deliver` fail too, but leaves a connection that has still to be closed.
    if not tasks.is_canceled() {
      endings.account_for_break(peer.name, edit circuit, reason, edit breaks)
      Net.shutdown(socket)  // Just dropping the socket could reset it.
      fail reason
    }
  }

  ending = circuit.close()
  endings.account_for_stop(peer.name, edit circuit, ending)
  ending
}

fn deliver(peer: Peer, socket: net.Conn, edit circuit: Circuit, edit failures: Int) {
  var connection = listener.wrap_outgoing(socket.id(), forever)
  news = exchange.news_for(peer.name)
  if connection.wait_for(news, settling_time, () => false) is :peer_closed {
    fail listener.EndReason.closed
  }

  failures = 0
  Log.line("peer {peer.name}: connected")
  while not tasks.is_canceled() {
    connection.skip(connection.buffered_size())  // A circuit is one-way, so its input is ignored.
    Shared.settle(peer.name, circuit.count_newly_acknowledged())
    timeout = circuit.time_to_next_count()
    wake = connection.wait_for_more_input_or(news, timeout, () => has_waiting(peer.name))
    if wake is not :condition_met { circuit.note_acknowledged() }
    sweeping.sweep(peer.name)
    batch = Shared.next_batch(peer.name, batch_size)
    if batch.is_empty() { continue }
    writing.write_batch(peer.name, edit circuit, batch, sweeping.patience(peer, batch[0]))
  }
}

fn has_waiting(peer: Str) -> Bool { Shared.count_waiting(peer) > 0 }
