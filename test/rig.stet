// Runs the built switch with many peers, for the scripts that do so. Each peer asks for everything.
import exec
import io
import net
import settings
import tasks

pub const report_heading = "SAUK31 EGRR 061200"

// Bulletins with these serial numbers, and `size` bytes each.
pub fn stream(from: Int, to: Int, size: Size = 100, heading: Str = report_heading) -> Text {
  List
    .filled_by(to - from, i => {
      start = "{(size - 10).zero_pad(8)}AN\x01\r\r\n001\r\r\n{heading}\r\r\n{from + i} "
      "{start.pad_end(size - 4, '7')}\r\r\n\x03"
    })
    .join("")
}

// The switch listens at door 0, and its peers at the next few.
fn port_of(door: Int) -> net.Port {
  first = settings.port("PORT") else panic("PORT isn't set")
  net.Port.of(first.number() + door) else panic("PORT is too high")
}

pub data Setup {
  doors: List<Int>,  // for each peer, which is named by its position
  memory: Literal = "16G",
  folder: Literal? = none,
  stale_seconds: Int? = none,
  remember_seconds: Int = 86_400,
}

// Returns once the switch is listening.
pub fn Setup.start(self) -> exec.Child {
  setting = if @stale_seconds is some(seconds) { "\"stale_seconds\": {seconds}," } else { "" }
  peers = List.filled_by(@doors.size, i => {
    address = "127.0.0.1:{port_of(@doors[i])}"
    "\{{setting} \"name\": \"{i}\", \"address\": \"{address}\", \"headings\": [\"*\"]}"
  })

  io.save(
    "switch.json",
    "\{\"remember_seconds\": {@remember_seconds}, \"peers\": [{peers.join(", ")}]}",
  )

  var arguments: List<Text> = ["--listen", "127.0.0.1:{port_of(0)}", "--config", "switch.json"]
  if @folder is some(name) { arguments += ["--data", "./{name}"] }
  program = Env.get("PROGRAM") else panic("PROGRAM isn't set")
  options = exec.Start {
    output: :pipe,
    error: :file("log", :truncate),
    settings: [exec.EnvVar { name: "STET_MEMORY", value: "{@memory}" }],
  }

  :started(server) =
    exec.start(exec.any_program(program, arguments), options) else panic("the switch didn't start")
  if Exec.stream(server, :output)?.next() is none { panic("the switch didn't start") }
  server
}

pub fn stop(server: exec.Child) {
  if exec.stop(server, :term, 20s) is not :exited(0) {
    panic("the switch didn't stop cleanly:\n{log().last_bytes(1000)}")
  }
}

// Returns once the switch has read them all, or with false if it has reset the sender.
pub fn send(bulletins: Str) -> Bool {
  sender = net.connect("127.0.0.1", port_of(0))
  sender.add(bulletins) catch _ { return false }
  Net.shutdown(sender)
  var reply = List<u8>()
  Net.read(sender, edit reply, 1) is :closed
}

pub fn open(door: Int) -> net.Conn { net.listen("127.0.0.1", port_of(door)) }

pub fn accept(listener: net.Conn) -> net.Conn {
  :ok(circuit) = tasks.limit_waits(10s, () => Net.accept(listener))
    else panic("the switch didn't dial:\n{log().last_bytes(1000)}")
  circuit
}

pub fn read_exactly(circuit: net.Conn, size: Size) -> Text {
  var bytes = List<u8>()
  while bytes.size < size {
    :ok(_) = tasks.limit_waits(10s, () => Net.read(circuit, edit bytes, size - bytes.size))
      else panic("a peer got {bytes.size} of {size} bytes")
  }

  bytes.utf8_lossy()
}

// Reads until the switch has been silent for two seconds.
pub fn received(circuit: net.Conn) -> Text {
  var bytes = List<u8>()
  while tasks.limit_waits(2s, () => Net.read(circuit, edit bytes, 1 << 20)) is :ok(_) {}

  bytes.utf8_lossy()
}

// What the latest start has logged.
pub fn log() -> Text { io.read("log").utf8_lossy() }

// For each peer, the sum of the numbers in its lines that begin this way.
pub fn Setup.counts(self, start: Str) -> List<Int> {
  lines = log().lines().filter(line => line.contains(start))
  List.filled_by(
    @doors.size,
    i => lines.filter_map(line => line.strip_prefix("peer {i}: {start}: ")?.to_int()).sum(),
  )
}
