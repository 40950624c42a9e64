// Writes bulletins to one peer's connection, and ends it between two of them. The system takes a
// write long before the peer does, so a circuit also keeps those that are on their way, and the
// last that arrived.
import net
import sockets { Sockets }
import tasks
import ./bulletins { Bulletin }
import ./outboxes { Queued }
import ./receipts { Receipts }

const closing_time = 500ms
const time_for_a_late_reset = 100ms
const acknowledgment_poll = 10ms
const room_poll = 100ms
const read_size = 64 << 10
const room_to_finish = 4 << 20

type Sent { queued: Queued, end: Int }  // `end` is a position in the stream.

pub type Circuit {
  socket: net.ConnId,
  count_interval: Duration,
  newly_acknowledged: Size = 0,
  bytes_written: Int = 0,
  on_their_way: Deque<Sent> = Deque(),  // oldest first, until they're acknowledged
  unwritten: List<u8> = [],             // the rest of the last batch, as writing.stet explains
  is_shortened: Bool = false,           // `leave_unreached` has cut off that batch's end.
  receipts: Receipts = Receipts.new(),
}

pub fn Circuit.new(socket: net.ConnId, count_interval: Duration) -> Circuit {
  Circuit { socket, count_interval }
}

pub type Sending = taken | refused | out_of_time

// Takes the batch, and keeps it until it's acknowledged, even if the write is cut short. But if the
// write is cut short before any is written, it takes none. If it outlasts `patience`,
// it's left for `leave_unreached` and `send_rest`.
//
// While the write waits, `report` is given what `count_newly_acknowledged` says, which may include
// some of this batch.
pub fn Circuit.send(edit self, batch: [Queued], patience: Duration, report: fn(Size)) -> Sending {
  start = @bytes_written
  var end = start
  for queued in batch {
    end += queued.bulletin.message.size
    @on_their_way.push_back(Sent { queued, end })
  }

  (@unwritten, @is_shortened) = (joined(batch), false)
  if @keep_writing(patience, report) is :out_of_time { return :out_of_time }
  if @bytes_written == start {
    for _ in batch { _ = @on_their_way.pop_back() }

    @unwritten = []
    return :refused
  }

  @note_acknowledged()
  :taken
}

// Goes on with a write that ran out of time, for as long as that takes.
pub fn Circuit.send_rest(edit self, report: fn(Size)) {
  _ = @keep_writing(forever, report)
  @note_acknowledged()
}

type Writing = ended | out_of_time

fn Circuit.keep_writing(edit self, time: Duration, report: fn(Size)) -> Writing {
  began_at = Clock.monotonic()
  var left = time
  while @write(min(@count_interval, left)) is :timed_out and not tasks.is_canceled() {
    @note_acknowledged()
    report(@count_newly_acknowledged())
    left = time - (Clock.monotonic() - began_at)
    if left <= 0s { return :out_of_time }
  }

  :ended
}

// Forgets the bulletins after the one that holds the next byte to write, and returns how many. That
// one stays even if none of it is written, since closing after an unfinished write is a reset.
pub fn Circuit.leave_unreached(edit self) -> Size {
  var count = 0
  while @on_their_way.last()?.queued.bulletin.message.size is some(size)
      and size < @unwritten.size {
    @unwritten.truncate(@unwritten.size - size)
    _ = @on_their_way.pop_back()
    count += 1
  }

  @is_shortened = count > 0
  count
}

// How many bulletins have been noted as acknowledged since this was last asked.
pub fn Circuit.count_newly_acknowledged(edit self) -> Size { replace(edit @newly_acknowledged, 0) }

// How long to wait before `note_acknowledged`, since nothing announces an acknowledgment.
pub fn Circuit.time_to_next_count(self) -> Duration {
  if @on_their_way.is_empty() { forever } else { @count_interval }
}

// Whether a break or a shutdown interrupted the last write. Only `close` may write any more.
pub fn Circuit.is_cut_short(self) -> Bool { not @unwritten.is_empty() }

// The bulletins that were sent and haven't wholly reached the peer's system, oldest first.
pub fn Circuit.unacknowledged(edit self) -> List<Queued> {
  @note_acknowledged()
  @on_their_way.map(sent => sent.queued)
}

// The last bulletins that the peer's system acknowledged, oldest first.
pub fn Circuit.last_acknowledged(self) -> List<Frozen<Bulletin>> { @receipts.latest() }

// Asked once the peer has closed its sending side, which it may do just before it discards what it
// hasn't read. A reset then follows. If anything is still unacknowledged, that reset may yet be on
// its way, or the peer has stopped reading.
pub fn Circuit.has_closed_in_good_order(edit self) -> Bool {
  if @bytes_written == 0 { return true }
  _ = tasks.sleep(time_for_a_late_reset)
  Net.peek(@socket) is not :broken and @count_unacknowledged() == 0
}

fn Circuit.count_unacknowledged(edit self) -> Size {
  @note_acknowledged()
  @on_their_way.size
}

pub fn Circuit.note_acknowledged(edit self) {
  acknowledged = @bytes_written - Net.unacked_bytes(@socket)
  while @on_their_way.first() is some(sent) and sent.end <= acknowledged {
    @receipts.add(sent.queued.bulletin)
    @newly_acknowledged += 1
    _ = @on_their_way.pop_front()
  }
}

pub type Ending =
  | clean(unacknowledged: List<Queued>)  // which the system goes on trying to deliver
  | reset(discarded: List<Queued>)       // including any that was cut short

// Ends the circuit at shutdown. Closing in the middle of a write resets the connection, which
// discards all that's on its way, so that's left for when the write can't be finished.
pub fn Circuit.close(edit self) -> Ending {
  socket = @socket
  tasks.uncanceled(closing_time, () => {
    if not @finish_batch() {
      discarded = @unacknowledged()
      net.reset(socket)
      return Ending.reset(discarded)
    }

    tasks.cancel_when(
      () => while @count_unacknowledged() > 0 and tasks.sleep(acknowledgment_poll) is :woke {},
      () => discard_input(socket),
    )
    unacknowledged = @unacknowledged()
    Net.shutdown(socket)
    Ending.clean(unacknowledged)
  })
}

fn Circuit.finish_batch(edit self) -> Bool {
  if not @is_cut_short() { return true }

  // With these raised, the system takes the rest even if the peer isn't reading. If it won't raise
  // them, a peer that's only slow may still make the room in time.
  _ = Sockets.set_option(@socket, :unsent_limit, :number(room_to_finish))
  _ = Sockets.set_option(@socket, :send_buffer, :number(room_to_finish))
  _ = @write(forever)
  not @is_cut_short()
}

// Writes as much of what's unwritten as the system takes in this time. Hanging up on a peer that
// has paused would leave it part of a message, so a write has no time limit of its own.
fn Circuit.write(edit self, time: Duration) -> Net.write {
  socket = @socket
  (ending, count) = tasks.cancel_when(
    () => tasks.limit_waits(time, () => {
      if @is_shortened {
        write_shortened(socket, @unwritten)
      } else {
        net.write_counted(socket, @unwritten, forever)
      }
    }),
    () => discard_input(socket),
  )
  @bytes_written += count
  @unwritten.remove_range(0, count)
  ending
}

// Like `net.write_counted`, for the rest of a write that has lost its end. The runtime would go on
// expecting that end, and reset the connection when it's closed, unless a `write_some` sends all of
// its own. So that's how the last byte goes.
fn write_shortened(socket: net.ConnId, bytes: [u8]) -> (Net.write, Int) {
  (ending, count) = net.write_counted(socket, bytes[..bytes.size - 1], forever)
  if ending is not :sent { return (ending, count) }
  loop {
    :sent(last) = Net.write_some(socket, bytes[count..]) else return (:closed, count)
    if last > 0 { return (:sent, count + last) }
    match tasks.sleep(room_poll) {
      :woke => {}
      :timed_out => return (:timed_out, count)
      :canceled | :malformed => return (:canceled, count)
    }
  }
}

// Runs until it's canceled. A peer may stop reading while its own writes are stuck, and closing
// with unread input would reset the connection.
fn discard_input(socket: net.ConnId) {
  var input = List<u8>()
  while Net.read(socket, edit input, read_size) is :ok(_) { input.clear() }

  _ = tasks.sleep(forever)
}

fn joined(batch: [Queued]) -> List<u8> {
  claim result == batch.flat_map(queued => queued.bulletin.message)

  var bytes = List<u8>()
  for queued in batch { bytes.extend(queued.bulletin.message) }

  bytes
}
