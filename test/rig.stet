// Runs the built switch on real sockets for every script, and plays its senders and peers.
import exec
import io
import net
import settings
import sockets { Sockets }
import tasks

const report_heading = "SAUK31 EGRR 061200"

// A bulletin that has this serial number in its text, and `size` bytes in all.
pub fn message(
  serial: Int,
  size: Size = 100,
  heading: Str = report_heading,
  number: Str = "001",
) -> Text {
  start = "{(size - 10).zero_pad(8)}AN\x01\r\r\n{number}\r\r\n{heading}\r\r\n{serial} "
  "{start.pad_end(size - 4, '7')}\r\r\n\x03"
}

pub fn stream(from: Int, to: Int, size: Size = 100, heading: Str = report_heading) -> Text {
  List.filled_by(to - from, i => message(from + i, size, heading)).join("")
}

// The switch listens at door 0, and its peers at the next few.
fn port_of(door: Int) -> net.Port {
  first = settings.port("PORT") else panic("PORT isn't set")
  net.Port.of(first.number() + door) else panic("PORT is too high")
}

pub data Peer { name: Text, door: Int, pattern: Text = "*" }

// A peer for each of these doors, which is named by its position.
pub fn peers_at(doors: [Int]) -> List<Peer> {
  List.filled_by(doors.size, i => Peer { name: "{i}", door: doors[i] })
}

// What's none is left to the switch's default.
pub data Setup {
  peers: List<Peer> = [Peer { name: "a", door: 1 }],
  memory: Literal? = none,
  folder: Literal? = none,
  stale_seconds: Int? = none,  // for every peer
  remember_seconds: Int? = none,
  outbox_bytes: Int? = none,
}

fn setting(key: Str, value: Int?) -> Text {
  if value is some(number) { "\"{key}\": {number}, " } else { "" }
}

fn Setup.configuration(self) -> Text {
  entries = @peers.map(peer => {
    place = "\"name\": \"{peer.name}\", \"address\": \"127.0.0.1:{port_of(peer.door)}\""
    "\{{setting("stale_seconds", @stale_seconds)}{place}, \"headings\": [\"{peer.pattern}\"]}"
  })

  limits = setting("remember_seconds", @remember_seconds) + setting("outbox_bytes", @outbox_bytes)
  "\{{limits}\"peers\": [{entries.join(", ")}]}"
}

// Starts the switch, and doesn't wait to see whether it listens.
pub fn Setup.launch(self) -> exec.Child {
  io.save("switch.json", @configuration())
  var arguments: List<Text> = ["--listen", "127.0.0.1:{port_of(0)}", "--config", "switch.json"]
  if @folder is some(name) { arguments += ["--data", "./{name}"] }
  var options = exec.Start { output: :pipe, error: :file("log", :truncate) }
  if @memory is some(limit) {
    options.settings.push(exec.EnvVar { name: "STET_MEMORY", value: "{limit}" })
  }

  program = Env.get("PROGRAM") else panic("PROGRAM isn't set")
  :started(server) =
    exec.start(exec.any_program(program, arguments), options) else panic("the switch didn't start")
  server
}

// Waits until the switch says that it's listening, or exits.
pub fn comes_to_listen(server: exec.Child) -> Bool {
  Exec.stream(server, :output)?.next() is not none
}

// Returns once the switch is listening.
pub fn Setup.start(self) -> exec.Child {
  server = @launch()
  if not comes_to_listen(server) { panic("the switch didn't start:\n{end_of_log()}") }
  server
}

pub fn stop(server: exec.Child, time_limit: Duration = 10s) {
  if exec.stop(server, :term, time_limit) is not :exited(0) {
    panic("the switch didn't stop cleanly:\n{end_of_log()}")
  }
}

pub fn kill(server: exec.Child) { _ = exec.stop(server, :kill, 10s) }

// A sender's connection.
pub fn connect() -> net.Conn { net.connect("127.0.0.1", port_of(0)) }

// Returns once the switch has read them all, or with false if it has reset the sender.
pub fn is_taken(bulletins: Str) -> Bool {
  sender = connect()
  sender.add(bulletins) catch _ { return false }
  Net.shutdown(sender)
  var reply = List<u8>()
  Net.read(sender, edit reply, 1) is :closed
}

pub fn send(bulletins: Str) {
  if not is_taken(bulletins) { panic("the sender was reset") }
}

// Linux doubles a `buffer` size.
pub fn open(door: Int, buffer: Int? = none) -> net.Conn {
  listener = net.listen("127.0.0.1", port_of(door))
  if buffer is some(size) {
    :done = Sockets.set_option(listener, :receive_buffer, :number(size))
      else panic("the buffer's size wasn't set")
  }

  listener
}

pub fn accept(listener: net.Conn) -> net.Conn {
  :ok(circuit) = tasks.limit_waits(10s, () => Net.accept(listener))
    else panic("the switch didn't dial:\n{end_of_log()}")
  circuit
}

// Listens for just one connection, so the peer is down again when that ends.
pub fn bring_up(door: Int) -> net.Conn { accept(open(door)) }

pub fn read_exactly(circuit: net.Conn, size: Size) -> Text {
  var bytes = List<u8>()
  while bytes.size < size {
    :ok(_) = tasks.limit_waits(10s, () => Net.read(circuit, edit bytes, size - bytes.size))
      else panic("a peer got {bytes.size} of {size} bytes")
  }

  bytes.utf8_lossy()
}

// Reads until what the peer has had ends in `last`.
pub fn read_through(circuit: net.Conn, last: Str) -> Text {
  var bytes = List<u8>()
  while not bytes.ends_with(last) {
    bytes.extend(circuit.next() else panic("the switch hung up"))
  }

  bytes.utf8_lossy()
}

// Sends `bulletins` and then `last`, which has to be new, and returns what the peer gets before it.
pub fn flush(circuit: net.Conn, bulletins: Str, last: Str) -> Text {
  (_, got) = tasks.all(() => send(bulletins + last), () => read_through(circuit, last))
  got[..got.size - last.size]
}

// Reads until the switch has been silent for two seconds.
pub fn received(circuit: net.Conn) -> Text {
  var bytes = List<u8>()
  while tasks.limit_waits(2s, () => Net.read(circuit, edit bytes, 1 << 20)) is :ok(_) {}

  bytes.utf8_lossy()
}

// Reads until the switch closes the connection. A peer with a `pause` is a slow one, which takes
// 8,000 bytes after each.
pub fn read_to_end(circuit: net.Conn, pause: Duration? = none, may_be_reset: Bool = false) -> Text {
  var bytes = List<u8>()
  loop {
    match Net.read(circuit, edit bytes, if pause is none { 64 << 10 } else { 8000 }) {
      :ok(_) => if pause is some(time) { _ = tasks.sleep(time) }
      :closed => break
      else => if may_be_reset { break } else { panic("a peer was reset after {bytes.size} bytes") }
    }
  }

  bytes.utf8_lossy()
}

// What the latest start has logged.
pub fn log() -> Text { io.read("log").utf8_lossy() }

pub fn end_of_log() -> Text { log().last_bytes(1000) }

// For each peer, the sum of the numbers in its lines that begin this way.
pub fn Setup.counts(self, start: Str) -> List<Int> {
  lines = log().lines().filter(line => line.contains(start))
  @peers.map(
    peer => lines
      .filter_map(line => line.strip_prefix("peer {peer.name}: {start}: ")?.to_int())
      .sum()
  )
}
