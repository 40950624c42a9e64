import fake_net { FakeNet, Network }
import ./exchange { Exchange, Recipients }
import ./peers { accept, break_connections, received }
import ./fixtures { parsed, peer_named }
import ./samples { filler, message, sized, synop_heading }

with Network = fake_net.new_fake_network(fake_net.no_faults),
  Net = FakeNet {},
  Shared = exchange_with(peer_named("archive")),
  Writes = writing.Stages.new(),
  sweeping.Drops = sweeping.DropLog.new()

// Both get every bulletin. The airport is never dialed, so its outbox shows all that it was sent.
const peer_names: List<Text> = ["archive", "airport"]

fn exchange_with(archive: Peer) -> Exchange {
  Exchange.new([archive, peer_named("airport")], 32 << 20, 1h)
}

test "a dial that gets no answer for ten seconds is followed by another at once" {
  Network.set_recording(true)
  Network.dials(9001, 0, [:silent])
  _ = tasks.limit_waits(3m, () => serve_peer(peer_named("archive")))
  dials = Network.recorded_events().filter(event => event.kind is :silent)
  expect dials.size >= 17
  for i in 1..dials.size { expect dials[i].at - dials[i - 1].at <= 10_300 }
}

// How far ahead of a peer's reading the simulated system acknowledges.
const peer_buffer = 32_768

type Step = send(count: u8, size: u8) | read(kilobytes: u8) | hang_up
type Steps = List<Step> where it.size <= 12

fn queue(sent: Str) {
  _ = Shared.forward(parsed(sent), Recipients(peer_names), Clock.monotonic())
}

// Delivers to the archive for as long as `play` runs, which is given the archive's listener.
fn with_archive(archive: Peer = peer_named("archive"), play: fn(net.Conn)) {
  door = net.listen("127.0.0.1", 9001)
  tasks.cancel_when(() => play(door), () => { _ = serve_peer(archive) })
}

fn play_peer(door: net.Conn, steps: [Step]) {
  var circuit = accept(door), sent = "", position = 0
  for step in steps + [:hang_up] {
    match step {
      :send(count, size) => for _ in 0..=count % 16 {
        next = message(synop_heading, filler(Int(size) * 55, "{sent.size}"))
        queue(next)
        sent.add(next)
      }
      :read(kilobytes) => {
        expected = sent[position..].first_bytes(Int(kilobytes) * 1000)
        expect received(circuit, expected.size) == expected
        position += expected.size
      }
      :hang_up => {
        acknowledged = sent.first_bytes(position + peer_buffer)
        position = (acknowledged.find_last('\x03') else -1) + 1
        break_connections(9001)
        circuit = accept(door)
      }
    }

    _ = tasks.sleep(600ms)
  }

  expect received(circuit, sent.size + 1) == sent[position..]
}

test "each connection goes on from the first bulletin that wasn't acknowledged" (steps: Steps) {
  with_archive(play: door => play_peer(door, steps))
}

fn hang_up_unread(door: net.Conn, count: Size) {
  for _ in 0..count {
    _circuit = accept(door)
    _ = tasks.sleep(600ms)
    break_connections(9001)
  }
}

// Hangs up so many times without reading, and returns what's sent after that.
fn received_after_breaks(door: net.Conn, count: Size) -> Text {
  hang_up_unread(door, count)
  received(accept(door), 1 << 20)
}

test "an overlong bulletin that a peer keeps hanging up on is given up at the third break" {
  long = List.filled_by(2, i => message(synop_heading, filler(400_000, "{i}")))
  sent = long + [message("{synop_heading} CCA")]
  for bulletin in sent { queue(bulletin) }

  breaks = each(1..=6)
  with_archive(play: door => {
    expect received_after_breaks(door, breaks) == sent[breaks / 3..].join("")
  })
}

test "a new copy of a bulletin that was given up has three breaks of its own" {
  long = message(synop_heading, filler(400_000))
  queue(long)
  breaks = each(0..=3)
  with_archive(play: door => {
    hang_up_unread(door, 3)
    _ = tasks.sleep(100ms)
    queue(long)
    expect received_after_breaks(door, breaks) == if breaks < 3 { long } else { "" }
  })
}

test "a bulletin within the procedure's 15,000 bytes is never given up" {
  Network.set_faults(fake_net.Faults { ..fake_net.no_faults, buffer_bytes: 4096 })
  length = each(15_000, 15_001)
  sent = sized(10 + length)  // The length leaves out the prefix.
  queue(sent)
  with_archive(play: door => {
    expect received_after_breaks(door, 10) == if length == 15_000 { sent } else { "" }
  })
}

// The same few bulletins are sent over and over. Together they're more than a peer's buffer holds.
// Three are overlong, and two of those can't be acknowledged until the peer reads. The last two are
// a correction and an amendment.
const text_sizes = [10, 14_000, 20_000, 14_500, 300, 40_000, 9000, 35_000]
const markers: List<Text> = ["", "", "", "", " RRA", "", " CCA", " AAB"]

// Longer than all the moves take, apart from those that let time pass.
const stale_limit = 100s

type Move =
  | send(first: u8, count: u8)
  | read(kilobytes: u8)
  | reset(times: u8)
  | close
  | let_history_lapse
  | let_go_stale

type Moves = List<Move> where it.size <= 16

data Sending { bulletin: Int, message: Text, breaks: Int = 0, is_stale: Bool = false }

// What the peers should get, in plain lists.
type Model {
  stream: List<Sending> = [],  // all that the archive's present connection should carry
  position: Int = 0,           // how many bytes of that the archive has read
  remembered: Set<Int> = Set(),
  missed: Set<Int> = Set(),
  for_airport: Text = "",
  next_number: Int = 0,
}

fn Model.send(edit self, bulletin: Int) {
  text = filler(text_sizes[bulletin], "{bulletin}")
  sent = message(synop_heading + markers[bulletin], text, @next_number.zero_pad(5))
  @next_number += 1
  queue(sent)
  is_new = @remembered.add(bulletin)
  was_missed = @missed.swap_remove(bulletin)
  if is_new { @for_airport.add(sent) }
  if is_new or was_missed { @stream.push(Sending { bulletin, message: sent }) }
}

fn Model.unread(self) -> Text { @stream.map(sent => sent.message).join("")[@position..] }

fn Model.reset(edit self) {
  var lost = List<Sending>(), room = @position + peer_buffer
  while @stream.first() is some(sent) and sent.message.size <= room {
    room -= sent.message.size
    lost.push(@stream.remove(0))
  }

  if edit @stream.first() is some(first) {
    first.breaks += 1
    if first.breaks >= 3 and first.message.size > 15_010 { lost.push(@stream.remove(0)) }
  }

  @position = 0
  lost += @stream.filter(sent => sent.is_stale)
  @stream.retain(sent => not sent.is_stale)
  @miss(lost)
}

// The two systems have taken a buffer's worth each, and those can't be called back.
fn Model.go_stale(edit self) {
  var reached = 0, start = 0
  for edit sent in @stream {
    sent.is_stale = sent.bulletin < 6
    if start <= @position + 2 * peer_buffer { reached += 1 }
    start += sent.message.size
  }

  for waiting in @stream.split_off(reached) {
    if waiting.is_stale { @missed.add(waiting.bulletin) } else { @stream.push(waiting) }
  }
}

fn Model.miss(edit self, lost: [Sending]) {
  for sent in lost {
    if not @stream.any(waiting => waiting.bulletin == sent.bulletin) { @missed.add(sent.bulletin) }
  }
}

fn check_resends(door: net.Conn, moves: [Move], has_stale_limit: Bool = false) {
  var circuit = accept(door), model = Model {}
  for move in moves + [:send(0, 5), :send(6, 1), :close] {
    _ = tasks.sleep(600ms)
    match move {
      :send(first, count) => for i in 0..=count % 6 { model.send((Int(first) + i) % 8) }
      :read(kilobytes) => {
        expected = copy model.unread().first_bytes(Int(kilobytes) * 1000)
        expect received(circuit, expected.size) == expected
        model.position += expected.size
      }
      :reset(times) => for _ in 0..=times % 3 {
        break_connections(9001)
        model.reset()
        circuit = accept(door)
        _ = tasks.sleep(600ms)
      }
      :close => {
        expect received(circuit, 1 << 30) == model.unread()
        Net.close(circuit)
        (model.stream, model.position) = ([], 0)
        circuit = accept(door)
      }
      :let_history_lapse => {
        _ = tasks.sleep(1h)
        model.remembered.clear()
        if has_stale_limit { model.go_stale() }
      }
      :let_go_stale => {
        _ = tasks.sleep(stale_limit)
        if has_stale_limit { model.go_stale() }
      }
    }
  }

  for_airport = Shared.next_batch("airport", 1 << 30)
  expect for_airport.flat_map(queued => queued.bulletin.message) == model.for_airport.bytes
}

test "a resend reaches a peer just when it may have lost that bulletin" (moves: Moves) {
  with_archive(play: door => check_resends(door, moves))
}

fn check_stale(moves: [Move]) {
  archive = peer_named("archive", stale_limit)
  with Shared = exchange_with(archive) {
    with_archive(archive, door => check_resends(door, moves, has_stale_limit: true))
  }
}

test "a peer skips just what has gone stale, and a resend then reaches it" (moves: Moves) {
  set_time_limit(120s)
  check_stale(moves)
}

test "a stale copy is missed even if one from before it was forgotten is on its way" {
  check_stale([:send(1, 26), :let_history_lapse, :send(0, 27), :let_go_stale])
}

test "a bulletin in doubt isn't owed to a peer that has a later copy waiting" {
  moves: List<Move> = [:send(0, 5), :let_history_lapse, :send(0, 0), :reset(0)]
  with_archive(play: door => check_resends(door, moves))
}

test "breaks on a copy that was then acknowledged don't count against the next copy" {
  moves: List<Move> = [:send(5, 0), :reset(1), :read(255), :reset(0), :send(5, 0), :reset(1)]
  with_archive(play: door => check_resends(door, moves))
}
