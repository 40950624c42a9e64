// Writes bulletins to one peer's connection, and ends it between two of them. The system takes a
// write long before the peer does, so a circuit also keeps count of those that are on their way.
import net
import sockets { Sockets }
import tasks
import server/listener
import ./bulletins { Bulletin }

const closing_time = 500ms
const acknowledgment_poll = 10ms
const read_size = 64 << 10
const room_to_finish = 4 << 20

pub type Circuit {
  socket: net.ConnId,
  bytes_written: Int = 0,
  ends: Deque<Int> = Deque(),  // where each bulletin ends in the stream, until it's acknowledged
  unwritten: List<u8> = [],    // the rest of a batch that a shutdown interrupted
}

pub fn Circuit.new(socket: net.ConnId) -> Circuit { Circuit { socket } }

// If this fails, the batch has to be sent again. If it's canceled partway, `close` finishes it.
pub fn Circuit.send(edit self, batch: [Frozen<Bulletin>]) {
  bytes = joined(batch)
  var end = @bytes_written
  count = @write(bytes)
  if count < bytes.size {
    if count == 0 or not tasks.is_canceled() { fail listener.EndReason.aborted }
    @unwritten = bytes[count..]
  }

  for bulletin in batch {
    end += bulletin.message.size
    @ends.push_back(end)
  }

  _ = @count_unacknowledged()  // This keeps `ends` short.
}

// How many of the bulletins that were sent haven't wholly reached the peer's system.
pub fn Circuit.count_unacknowledged(edit self) -> Size {
  acknowledged = @bytes_written - Net.unacked_bytes(@socket)
  while @ends.first() is some(end) and end <= acknowledged { _ = @ends.pop_front() }

  @ends.size
}

pub type Ending =
  | clean(unacknowledged: Size)  // which the system goes on trying to deliver
  | reset(discarded: Size)       // including any that was cut short

// Ends the circuit at shutdown. Closing in the middle of a write resets the connection, which
// discards all that's on its way, so that's left for when the write can't be finished.
pub fn Circuit.close(edit self) -> Ending {
  socket = @socket
  tasks.uncanceled(closing_time, () => {
    if not @finish_batch() {
      discarded = @count_unacknowledged()
      net.reset(socket)
      return Ending.reset(discarded)
    }

    tasks.cancel_when(
      () => while @count_unacknowledged() > 0 and tasks.sleep(acknowledgment_poll) is :woke {},
      () => discard_input(socket),
    )
    unacknowledged = @count_unacknowledged()
    Net.shutdown(socket)
    Ending.clean(unacknowledged)
  })
}

fn Circuit.finish_batch(edit self) -> Bool {
  if @unwritten.is_empty() { return true }

  // With these raised, the system takes the rest even if the peer isn't reading. If it won't raise
  // them, a peer that's only slow may still make the room in time.
  _ = Sockets.set_option(@socket, :unsent_limit, :number(room_to_finish))
  _ = Sockets.set_option(@socket, :send_buffer, :number(room_to_finish))
  rest = replace(edit @unwritten, [])
  @write(rest) == rest.size
}

// Returns how many bytes the system took. Hanging up on a peer that has paused would leave it part
// of a message, so this may wait for as long as TCP says that the peer is there.
fn Circuit.write(edit self, bytes: [u8]) -> Size {
  socket = @socket
  (_, count) =
    tasks.cancel_when(() => net.write_counted(socket, bytes, forever), () => discard_input(socket))
  @bytes_written += count
  count
}

// Runs until it's canceled. A peer may stop reading while its own writes are stuck, and closing
// with unread input would reset the connection.
fn discard_input(socket: net.ConnId) {
  var input = List<u8>()
  while Net.read(socket, edit input, read_size) is :ok(_) { input.clear() }

  _ = tasks.sleep(forever)
}

fn joined(batch: [Frozen<Bulletin>]) -> List<u8> {
  claim result == batch.flat_map(bulletin => bulletin.message)

  var bytes = List<u8>()
  for bulletin in batch { bytes.extend(bulletin.message) }

  bytes
}
