// Lets a full outbox go stale in the built switch, while peer a is down or stuck. What the system
// has taken for a stuck peer, and how that connection ends, only show on real sockets.
import exec
import io
import net
import settings
import tasks

fn stream(from: Int, to: Int, size: Size) -> Text {
  List
    .filled_by(to - from, i => {
      start = "{(size - 10).zero_pad(8)}AN\x01\r\r\n001\r\r\nSAUK31 EGRR 061200\r\r\n{from + i} "
      "{start.pad_end(size - 4, '7')}\r\r\n\x03"
    })
    .join("")
}

fn bring_up(port: net.Port) -> net.Conn {
  :ok(circuit) = Net.accept(net.listen("127.0.0.1", port)) else panic("the switch didn't dial")
  circuit
}

fn read_through(circuit: net.Conn, last: Str) -> Text {
  var bytes = List<u8>()
  while not bytes.ends_with(last) {
    bytes.extend(circuit.next() else panic("the switch hung up"))
  }

  bytes.utf8_lossy()
}

fn count_dropped(log: net.Conn) -> Int {
  var bytes = List<u8>()
  while log.next() is some(more) { bytes.extend(more) }

  prefix = "peer a: bulletins dropped as stale: "
  bytes.utf8_lossy().lines().filter_map(line => line.strip_prefix(prefix)?.to_int()).sum()
}

type Trouble = down | stuck

// Returns how many bulletins the peer skipped.
fn play(port: net.Port, a_port: net.Port, trouble: Trouble, size: Size) -> Int {
  count = (32 << 20) / size
  (old_weather, fresh) = (stream(0, count, size), stream(count, count + 3, size))
  stuck = if trouble is :stuck { bring_up(a_port) } else { none }
  net.connect("127.0.0.1", port).add(old_weather)
  _ = tasks.sleep(5s)

  circuit = take stuck else bring_up(a_port)
  net.connect("127.0.0.1", port).add(fresh)
  received = read_through(circuit, fresh)
  late = received[..received.size - fresh.size]
  if not old_weather.starts_with(late) or late.size % size != 0 {
    panic("a didn't get whole bulletins, in order")
  }

  if late.size > if trouble is :stuck { 8 << 20 } else { 0 } {
    panic("a got {late.size} stale bytes")
  }

  count - late.size / size
}

fn main() {
  program = Env.get("PROGRAM") else panic("PROGRAM isn't set")
  port = settings.port("PORT") else panic("PORT isn't set")
  a_port = net.Port.of(port.number() + 1) else panic("PORT is too high")
  io.save(
    "switch.json",
    """
      \{"peers": [
        \{"name": "a", "address": "127.0.0.1:{a_port}", "headings": ["*"], "stale_seconds": 3}
      ]}
      """,
  )

  for i, (trouble, size) in [
    (Trouble.down, 1024),
    (Trouble.stuck, 1024),
    (Trouble.stuck, 500_010),
  ] {
    command = exec.any_program(program, [
      "--listen",
      "127.0.0.1:{port}",
      "--config",
      "switch.json",
      "--data",
      "./data-{i}",
    ])
    :started(server) = exec.start(command, exec.Start { output: :pipe, error: :pipe })
      else panic("the switch didn't start")
    if Exec.stream(server, :output)?.next() is none { panic("the switch didn't start") }
    log = Exec.stream(server, :error) else panic("the switch has no log")
    skipped = tasks.limit_waits(25s, () => play(port, a_port, trouble, size))
    if exec.stop(server, :term, 10s) is not :exited(0) { panic("the switch didn't stop cleanly") }
    logged = count_dropped(log)
    if logged != skipped { panic("a skipped {skipped}, and the log says {logged}") }
  }
}
