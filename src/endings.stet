// Accounts for the bulletins that were sent on a circuit, once a break or a stop has ended it. Each
// is put back to be sent again, or is settled, and one that's settled may also count as missed.
import server/listener
import ./bulletins { Bulletin }
import ./circuits { Circuit, Ending }
import ./exchange { Shared }
import ./framing
import ./outboxes { Queued }

// A peer may hang up on a bulletin that's longer than the procedure allows text to be. It would
// then never get the ones behind it, so it's only sent such a bulletin a few times.
const standard_size = framing.prefix_size + 15_000
const tries_if_overlong = 3

// How many connections have broken on one copy, while it was the oldest that wasn't acknowledged.
pub data Breaks { on: Queued? = none, count: Int = 0 }

pub fn account_for_break(
  peer: Str,
  edit circuit: Circuit,
  reason: listener.EndReason,
  edit breaks: Breaks,
) {
  // This comes first, as it waits for a late reset. Nothing after it waits, so no sender, sweep or
  // save sees the accounts half done.
  is_orderly = reason is :closed and circuit.has_closed_in_good_order()

  // This takes the last count of acknowledgments, which the next two lines go by.
  unacknowledged = circuit.unacknowledged()
  acknowledged = circuit.last_acknowledged()
  Shared.settle(peer, circuit.count_newly_acknowledged())

  // If any was acknowledged, so was the copy that the earlier breaks were on.
  if not acknowledged.is_empty() { breaks = Breaks {} }
  send_again(peer, unacknowledged, edit breaks)

  // This comes last, so that a bulletin isn't missed if a later copy has just been put back.
  if not is_orderly { doubt(peer, acknowledged) }
}

// This comes after `Circuit.close`, which takes the last count of acknowledgments.
pub fn account_for_stop(peer: Str, edit circuit: Circuit, ending: Ending) {
  // As after a break, these go back before any is marked as missed. They then count as unsent,
  // unless the last sweep drops them.
  if ending is :reset(discarded) { Shared.put_back(peer, discarded) }

  // The rest only matters to the next start.
  if not Shared.is_saved() { return }
  Shared.settle(peer, circuit.count_newly_acknowledged())
  match ending {
    :clean(unacknowledged) => {
      Shared.settle(peer, unacknowledged.size)
      uncertain = unacknowledged.map(queued => queued.bulletin)
      Shared.mark_missed(peer, uncertain)
    }
    :reset(_) => doubt(peer, circuit.last_acknowledged())
  }
}

// This comes after the last sweep, so that none is logged as both stale and unsent.
pub fn log_remainder(peer: Str, ending: Ending?) {
  unsent = Shared.count_waiting(peer)
  match ending {
    some(:clean(unacknowledged)) => if not unacknowledged.is_empty() {
      Log.line("peer {peer}: bulletins sent that may not arrive: {unacknowledged.size}")
    }
    some(:reset(_)) =>
      Log.line("peer {peer}: reset in the middle of a write, and may lose what it hasn't read")
    none => {}
  }

  if unsent > 0 { Log.line("peer {peer}: bulletins left unsent: {unsent}") }
}

// The peer may have had one whose acknowledgment was lost, but a second copy does less harm than a
// gap.
fn send_again(peer: Str, copies: [Queued], edit breaks: Breaks) {
  first = copies.first()?.bulletin else return
  if breaks.on != copies[0] { breaks = Breaks { on: copies[0] } }  // The last may have gone stale.
  breaks.count += 1
  if breaks.count < tries_if_overlong or first.message.size <= standard_size {
    return put_back(peer, copies)
  }

  Log.line("peer {peer}: gave up on overlong {first.heading} after {breaks.count} breaks")
  breaks = Breaks {}
  Shared.settle(peer, 1)
  put_back(peer, copies[1..])
  Shared.mark_missed(peer, [first])
}

fn put_back(peer: Str, copies: [Queued]) {
  if copies.is_empty() { return }
  Shared.put_back(peer, copies)
  Log.line("peer {peer}: bulletins not acknowledged, to be sent again: {copies.size}")
}

// The peer has probably read most of these, so they're only sent again if a center resends them.
fn doubt(peer: Str, bulletins: [Frozen<Bulletin>]) {
  if bulletins.is_empty() { return }
  Shared.mark_missed(peer, bulletins)
  (oldest, newest) = (bulletins[0].heading, bulletins[bulletins.size - 1].heading)
  Log.line(
    "peer {peer}: bulletins that may not have been read: {bulletins.size}, from {oldest} to {newest}"
  )
}
