import fake_net { FakeNet, Network }
import ./fixtures { parsed }
import ./peers { accept }
import ./samples { filler, message, synop_heading }

with Network = fake_net.new_fake_network(fake_net.no_faults), Net = FakeNet {}

// Several times what a connection holds.
fn long_message() -> Text { message(synop_heading, filler(400_000)) }

fn copy_of(sent: Str) -> Queued { Queued { bulletin: parsed(sent), at: Clock.monotonic() } }

// What a peer gets of a long message, if it does something else before it starts to read.
fn received_after(count_interval: Duration = forever, first: fn(net.Conn)) -> List<u8> {
  door = net.listen("127.0.0.1", 9001)
  socket = net.connect("127.0.0.1", 9001)
  peer = accept(door)
  var received = List<u8>()
  _ = tasks.all(
    () => {
      first(peer)
      while peer.next() is some(bytes) { received.extend(bytes) }
    },
    () => {
      var circuit = Circuit.new(socket.id(), count_interval)
      expect circuit.send([copy_of(long_message())], forever, _ => {}) is :taken
      expect circuit.close() is :clean(_)
    },
  )
  received
}

test "a peer that writes a lot before it reads doesn't stall its circuit" {
  expect received_after(each(forever, 100ms), peer => peer.add(filler(2_000_000)))
    == long_message().bytes
}

test "a peer that closes its sending side during a write still gets all of it" {
  expect received_after(each(forever, 100ms), peer => {
    Net.shutdown(peer)
    _ = tasks.sleep(1s)
  }) == long_message().bytes
}

test "a peer that stops reading for a month isn't hung up on" {
  expect received_after(first: _ => { _ = tasks.sleep(720h) }) == long_message().bytes
}

test "bulletins are counted once as they're acknowledged, even while their own write is waiting" {
  door = net.listen("127.0.0.1", 9001)
  socket = net.connect("127.0.0.1", 9001)
  peer = accept(door)
  sent = message(synop_heading, filler(10_000))
  batch = List.filled(20, copy_of(sent))
  var circuit = Circuit.new(socket.id(), 100ms), counts = List<Size>()
  (sending, received) = tasks.all(
    () => circuit.send(batch, forever, count => counts.push(count)),
    () => {
      _ = tasks.sleep(350ms)
      var bytes = List<u8>()
      while bytes.size < 20 * sent.size { bytes.extend(peer.next() else panic("it hung up")) }
      bytes
    },
  )

  expect sending is :taken

  // Its system had acknowledged 32 KB, which is three bulletins.
  expect counts == [3, 0, 0] and received == sent.repeat(20).bytes
  expect circuit.count_newly_acknowledged() == 17 and circuit.time_to_next_count() == forever
}
