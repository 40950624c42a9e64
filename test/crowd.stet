// Runs the built switch with so little memory that it has room for 64 connections, and opens more.
// A sender that has had nothing to send yet has to keep its circuit.
import exec
import io
import net
import settings
import tasks

const body = "\x01\r\r\n001\r\r\nSMUK01 EGRR 061200\r\r\nNIL=\r\r\n\x03"

fn main() {
  program = Env.get("PROGRAM") else panic("PROGRAM isn't set")
  port = settings.port("PORT") else panic("PORT isn't set")
  peer_port = net.Port.of(port.number() + 1) else panic("PORT is too high")
  listener = net.listen("127.0.0.1", peer_port)
  io.save(
    "switch.json",
    """
      \{"peers": [\{"name": "a", "address": "127.0.0.1:{peer_port}", "headings": ["*"]}]}
      """,
  )

  command = exec.any_program(program, ["--listen", "127.0.0.1:{port}", "--config", "switch.json"])
  memory = exec.EnvVar { name: "STET_MEMORY", value: "256M" }
  :started(server) = exec.start(command, exec.Start { output: :pipe, settings: [memory] })
    else panic("the switch didn't start")
  if Exec.stream(server, :output)?.next() is none { panic("the switch didn't start") }

  tasks.limit_waits(30s, () => {
    :ok(circuit) = Net.accept(listener) else panic("the switch didn't dial")
    silent = net.connect("127.0.0.1", port)
    _ = tasks.sleep(6s)  // By default, a full listener evicts a client after five.
    _crowd = List.filled_by(100, _ => net.connect("127.0.0.1", port))
    _ = tasks.sleep(500ms)
    if Net.peek(silent) is not :quiet { panic("a sender was hung up on for being silent") }

    message = "{body.size.zero_pad(8)}AN{body}"
    silent.add(message)
    if circuit.next() != message.bytes { panic("the silent sender's bulletin was lost") }
  })

  if exec.stop(server, :term, 10s) is not :exited(0) { panic("the switch didn't stop cleanly") }
}
