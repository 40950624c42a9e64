// Handles one sender's connection. The procedure has no replies, so nothing is written to it.
import semaphore
import tasks
import server/listener
import ./bulletins { Bulletin, Heading }
import ./configuration { Configuration }
import ./exchange { Recipients, Shared }
import ./budget
import ./reader { Event, Reader }

// A lock, which a sender holds while it queues the bulletins of one read.
pub shared port Turn = semaphore.Semaphore

const read_size = 64 << 10
const bytes_between_pauses = 16 << 10
const never_woken = tasks.Notify.new()

pub const options: listener.Options = listener.Options {
  idle_timeout: forever,  // A circuit stays up between bulletins. TCP keepalive drops a dead one.
  evict_when_full: :never,
  shutdown_timeout: 4s,
  files_per_connection: 0,
  memory_per_connection: 2 << 20,
  limits: tasks.Limits { cpu: :per_slice(10s), memory: 16 << 20 },
}

type NoRoom { heading: Heading }

pub fn handle_connection(edit connection: listener.Connection, config: Configuration) {
  address = connection.address() else return Log.line("refused a sender that has no IP address")
  sender = "{address}"
  if not config.admits(address) {
    return Log.line("sender {sender}: refused, as it isn't listed")
  }

  Log.line("sender {sender}: connected")
  var input = Reader.new()
  loop {
    connection.mark_idle()
    events = next_events(edit connection, edit input) catch reason {
      handle_events(sender, input.stop_waiting(), config)
      Log.line("sender {sender}: ended with {input.leftover_size()} bytes left over: {reason}")
      fail reason
    }

    handle_events(sender, events, config)
  }
}

fn next_events(edit connection: listener.Connection, edit input: Reader) -> List<Event> {
  if input.deadline is some(deadline) {
    wake = connection.wait_for_input_or(never_woken, deadline - Clock.monotonic(), () => false)
    if wake is :timed_out { return input.stop_waiting() }
  }

  bytes = connection.read_some(read_size)
  input.read(bytes, Clock.monotonic())
}

// Senders take turns, and pause for the tasks that write to the peers. Otherwise they'd outrun
// those tasks, and fill the outbox of a peer that's keeping up. A pause doesn't wait for any peer.
//
// If a bulletin doesn't fit in memory, this fails, which resets the sender so that it can tell.
fn handle_events(sender: Str, events: [Event], config: Configuration) {
  tasks.uncanceled(forever, () => semaphore.with_permit(Turn, () => {
    var queued = 0
    for event in events {
      if event is :bulletin(bulletin) { queued += bulletin.message.size }
      handle_event(sender, event, config)
      if queued >= min(bytes_between_pauses, config.outbox_bytes) {
        _ = tasks.sleep(0s)
        queued = 0
      }
    }

    if queued > 0 { _ = tasks.sleep(0s) }
  })) catch reason {
    NoRoom { heading } = reason else panic("nothing cancels the wait for a turn")
    Log.line("sender {sender}: reset, as memory is too short for {heading}")
    fail listener.EndReason.aborted
  }
}

fn handle_event(sender: Str, event: Event, config: Configuration) {
  match event {
    :bulletin(bulletin) => forward(sender, bulletin, config)
    :malformed(flaw) => Log.line("sender {sender}: dropped a message: {flaw}")
    :binary(size) => Log.line("sender {sender}: dropped a binary or fax message of {size} bytes")
    :lost_sync => Log.line("sender {sender}: lost synchronization")
    :regained_sync(skipped) => Log.line("sender {sender}: synchronized after {skipped} bytes")
  }
}

fn forward(sender: Str, bulletin: Frozen<Bulletin>, config: Configuration) {
  heading = bulletin.heading
  recipients = config.recipients(heading)
  if recipients.is_empty() {
    return Log.line("sender {sender}: no peer asks for {heading}")
  }

  now = Shared.now()
  if not budget.has_room_for_new_bulletin() and not Shared.is_repeat(bulletin, recipients, now) {
    fail NoRoom { heading }
  }

  match Shared.forward(bulletin, Recipients(recipients), now) {
    :repeat => Log.line("sender {sender}: dropped a repeat of {heading}")
    :queued(missed_by) => for peer in missed_by {
      Log.line("peer {peer}: outbox full, so it missed {heading}")
    }
  }
}
