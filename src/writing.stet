// Writes one batch from a peer's outbox to its circuit, and tracks how far that has got.
//
// A write ends in three steps, which come far apart if the peer is stuck:
//
// 1. The circuit says how many of the batch it has taken, and those leave the outbox. Until then
//    the batch stays there, so that it isn't lost if nothing can be written. Sweeps wait for this
//    step, since the bulletins that leave are counted from the outbox's oldest.
// 2. The writing ends. That's later than step 1 if the batch was about to go stale: the circuit
//    then takes it only as far as the bulletin that it has reached, so that the rest can be swept,
//    and goes on writing that one. A stop waits for this step, though the outbox may be empty.
// 3. The last byte is written. That's later than step 2 if a stop has run out of time and canceled
//    the writing. The circuit keeps what's unwritten, for `Circuit.close` to finish.
import server/listener
import ./circuits { Circuit }
import ./exchange { Shared }
import ./outboxes { Queued }

pub shared port Writes = Stages { set, holds_outbox, have_all_ended }

// These are before step 1, between steps 1 and 2, and after step 2.
pub type Stage = offered | finishing | ended

pub type Stages { by_peer: Map<Text, Stage> = Map() }

pub fn Stages.new() -> Stages { Stages {} }

fn Stages.set(edit self, peer: Str, stage: Stage) { @by_peer.get_or_insert(peer, stage) = stage }

// Whether the oldest bulletins in the peer's outbox are in a batch, and have to stay.
fn Stages.holds_outbox(self, peer: Str) -> Bool { @by_peer.get(peer) is some(:offered) }

fn Stages.have_all_ended(self) -> Bool { @by_peer.all((_, stage) => stage is :ended) }

// `batch` is the oldest of the peer's bulletins, and step 1 comes within `patience`. This fails if
// a break or a stop cuts the write short.
pub fn write_batch(peer: Str, edit circuit: Circuit, batch: [Queued], patience: Duration) {
  Writes.set(peer, :offered)
  sending = circuit.send(batch, patience, count => Shared.settle(peer, count))
  match sending {
    :taken => Shared.mark_written(peer, batch.size)
    :refused => {}
    :out_of_time => {
      Shared.mark_written(peer, batch.size - circuit.leave_unreached())
      Writes.set(peer, :finishing)
      circuit.send_rest(count => Shared.settle(peer, count))
    }
  }

  Writes.set(peer, :ended)
  exchange.progress.wake_all()
  if sending is :refused or circuit.is_cut_short() { fail listener.EndReason.aborted }
}
