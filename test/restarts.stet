// Stops and kills the built switch, with its data on a real disk. Peers a and b both ask for
// everything.
import exec
import io
import net
import settings
import tasks

type Setup { port: net.Port, a_port: net.Port, b_port: net.Port }

fn stream(from: Int, to: Int, size: Size) -> Text {
  List
    .filled_by(to - from, i => {
      start = "{(size - 10).zero_pad(8)}AN\x01\r\r\n001\r\r\nSMUK01 EGRR 061200\r\r\n{from + i} "
      "{start.pad_end(size - 4, '7')}\r\r\n\x03"
    })
    .join("")
}

fn Setup.configure(self, extra: Str = "") {
  io.save(
    "switch.json",
    """
      \{{extra}"peers": [
        \{"name": "a", "address": "127.0.0.1:{@a_port.number()}", "headings": ["*"]},
        \{"name": "b", "address": "127.0.0.1:{@b_port.number()}", "headings": ["*"]}
      ]}
      """,
  )
}

fn Setup.launch(self, folder: Literal, options: exec.Start) -> exec.Child {
  program = Env.get("PROGRAM") else panic("PROGRAM isn't set")
  command = exec.any_program(program, [
    "--listen",
    "127.0.0.1:{@port}",
    "--config",
    "switch.json",
    "--data",
    "./{folder}",
  ])
  :started(server) = exec.start(command, options) else panic("the switch didn't start")
  server
}

fn Setup.start(self, folder: Literal) -> exec.Child {
  server = @launch(folder, exec.Start { output: :pipe })
  if Exec.stream(server, :output)?.next() is none { panic("the switch didn't start") }
  server
}

fn Setup.check_refused(self, folder: Literal) {
  server = @launch(folder, exec.Start { output: :pipe, error: :pipe })
  log = read_to_end(Exec.stream(server, :error) else panic("the switch has no log"))
  has_listened = Exec.stream(server, :output)?.next() is not none
  if has_listened or Exec.wait(server) is not :exited(1) or not log.contains("{folder}") {
    panic("{folder} wasn't refused:\n{log}")
  }
}

fn Setup.send(self, bulletins: Str) { net.connect("127.0.0.1", @port).add(bulletins) }

fn stop(server: exec.Child) {
  if exec.stop(server, :term, 10s) is not :exited(0) { panic("the switch didn't stop cleanly") }
}

fn kill(server: exec.Child) { _ = exec.stop(server, :kill, 10s) }

fn bring_up(port: net.Port) -> net.Conn {
  :ok(circuit) = Net.accept(net.listen("127.0.0.1", port)) else panic("the switch didn't dial")
  circuit
}

fn read_to_end(socket: net.Conn) -> Text {
  var bytes = List<u8>()
  while Net.read(socket, edit bytes, 64 << 10) is :ok(_) {}

  bytes.utf8_lossy()
}

fn read_through(circuit: net.Conn, last: Str) -> Text {
  var bytes = List<u8>()
  while not bytes.ends_with(last) {
    bytes.extend(circuit.next() else panic("the switch hung up"))
  }

  bytes.utf8_lossy()
}

// Sends bulletins and then a new one with this serial number, and returns what the peer gets ahead
// of the new one.
fn Setup.flush(self, circuit: net.Conn, serial: Int, bulletins: Str = "") -> Text {
  last = stream(serial, serial + 1, 60)
  (_, received) = tasks.all(() => @send(bulletins + last), () => read_through(circuit, last))
  received[..received.size - last.size]
}

fn Setup.check_kill_in_a_stream(self) {
  sent = stream(0, 100_000, 100)
  first = @start("killed")
  b = bring_up(@b_port)
  _ = tasks.sleep(600ms)
  (before, _) = tasks.all(
    () => read_to_end(b),
    () => {
      sender = net.connect("127.0.0.1", @port)
      sender.add(sent[..3_000_000])
      _ = tasks.sleep(500ms)
      sender.add(sent[3_000_000..7_000_050])
      kill(first)
    },
  )

  second = @start("killed")
  after = @flush(bring_up(@b_port), 1, sent)
  if not sent.starts_with(before)
      or not sent.ends_with(after)
      or before.size + after.size < sent.size {
    panic("b didn't get each bulletin")
  }

  a = bring_up(@a_port)
  if not @flush(a, 2).starts_with(sent) { panic("a didn't get each bulletin once, in order") }

  // An idle switch still notices the last acknowledgments.
  _ = tasks.sleep(1s)
  kill(second)
  third = @start("killed")
  if @flush(bring_up(@a_port), 3, sent) != "" { panic("a was sent something again") }
  kill(third)
}

fn Setup.check_stop_with_a_stuck_peer(self) {
  sent = stream(0, 1000, 1024)
  first = @start("stopped")
  stuck = bring_up(@a_port)
  @send(sent)
  _ = read_through(bring_up(@b_port), stream(999, 1000, 1024))
  stop(first)
  before = read_to_end(stuck)

  @configure(`"outbox_bytes": 1024,`)
  second = @start("stopped")
  a = bring_up(@a_port)
  after = read_through(a, stream(999, 1000, 1024))
  if before.size % 1024 != 0 or before + after != sent { panic("a didn't get just the rest") }
  stop(second)
}

fn folder_size(folder: Path) -> Int { io.list(folder).sum(entry => entry.stat.size) }

fn Setup.check_size(self) {
  @configure(`"remember_seconds": 3,`)
  server = @start("shrunk")
  (a, b) = (bring_up(@a_port), bring_up(@b_port))
  sent = stream(0, 100_000, 60) + stream(0, 40, 500_010)
  last = stream(39, 40, 500_010)
  _ = tasks.all(() => @send(sent), () => read_through(a, last), () => read_through(b, last))
  _ = tasks.sleep(4s)
  size = folder_size("shrunk")
  if size > 1_500_000 {
    panic("with nothing waiting or remembered, the folder has {size} bytes")
  }

  stop(server)
}

fn Setup.check_damage(self) {
  io.save("file", "notes")
  @check_refused("file")

  server = @start("damaged")
  @send(stream(0, 3, 100))
  _ = tasks.sleep(1500ms)
  kill(server)
  var saved = io.read("damaged/switch.0")
  saved[saved.find_bytes("77777") else panic("no bulletin was saved")] = '8'
  io.save("damaged/switch.0", saved)
  @check_refused("damaged")
}

fn main() {
  port = settings.port("PORT") else panic("PORT isn't set")
  a_port = net.Port.of(port.number() + 1) else panic("PORT is too high")
  b_port = net.Port.of(port.number() + 2) else panic("PORT is too high")
  setup = Setup { port, a_port, b_port }
  setup.configure()
  tasks.limit_waits(55s, () => {
    setup.check_kill_in_a_stream()
    setup.check_stop_with_a_stuck_peer()
    setup.check_size()
    setup.check_damage()
  })
}
