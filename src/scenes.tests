// Runs the real main on a simulated network, disk and clock, and plays its senders and peers.
import net
import server/scenarios {
  Checkpoint, checkpoint, close, listen_at, run_command, send_sigterm, wait, write_bytes,
  write_file,
}
import ./main
import ./peers { accept }

// Here and in `Setup`, a setting is written as its JSON, so that a test can give a wrong one.
pub data PeerSetup {
  name: Text,
  port: net.Port,
  headings: Text = `["*"]`,
  except: Text? = none,
  stale_seconds: Text? = none,
}

pub const peer_a = PeerSetup { name: "a", port: 9001 }
pub const peer_b = PeerSetup { name: "b", port: 9002 }

pub data Setup {
  peers: List<PeerSetup> = [peer_a],
  up: List<Text> = [],  // These peers listen from the start, and are read by `received_by`.
  has_data: Bool = false,
  senders: Text? = none,
  outbox_bytes: Text? = none,
  remember_seconds: Text? = none,
}

fn json_object(fields: [(Str, Text?)]) -> Text {
  given = fields.filter_map(((key, value)) => value.map(json => "\"{key}\": {json}"))
  "\{{given.join(", ")}}"
}

fn PeerSetup.entry(self) -> Text {
  json_object([
    ("name", "\"{@name}\""),
    ("address", "\"127.0.0.1:{@port}\""),
    ("headings", @headings),
    ("except", @except),
    ("stale_seconds", @stale_seconds),
  ])
}

pub fn Setup.configuration(self) -> Text {
  json_object([
    ("peers", "[{@peers.map(peer => peer.entry()).join(", ")}]"),
    ("senders", @senders),
    ("outbox_bytes", @outbox_bytes),
    ("remember_seconds", @remember_seconds),
  ])
}

pub fn Setup.arguments(self) -> Text {
  "--listen 127.0.0.1:8090 --config switch.json{if @has_data { " --data data" } else { "" }}"
}

pub fn with_switch(setup: Setup, scenario: fn()) {
  arguments = setup.arguments()
  scenarios.run(
    main.main,
    settings: arguments.words().list(),
    files: [("switch.json", setup.configuration())],
    () => {
      for peer in setup.peers {
        if setup.up.has(peer.name) { listen_at(peer.name, peer.port) }
      }

      for name in setup.up { expect received_by(name) == "" }

      scenario()
    },
  )
}

// The switch has to exit with code 2 at the start, and make this complaint.
pub fn expect_mistake(configuration: Str, complaint: Str) {
  scenarios.run(main.main, autostart: false, files: [("switch.json", configuration)], () => {
    outcome = run_command(Setup {}.arguments())
    expect outcome.exit_code == 2 and outcome.stderr.contains(complaint)
  })
}

// Replaces the configuration file, for the next start.
pub fn configure(setup: Setup) { write_file("switch.json", setup.configuration()) }

pub fn stop() {
  since = checkpoint()
  send_sigterm()
  expect since.exit_codes() == [0]
}

// Sends on a connection of its own. Returns false if the switch hangs up.
pub fn is_taken(stream: Str, sender: Str = "sender") -> Bool {
  reply = write_bytes(sender, stream, 100ms)
  close(sender)
  not reply.is_closed()
}

// The same, for a test that looks only at what the peers get.
pub fn send(bulletins: [Text]) { _ = is_taken(bulletins.join("")) }

// Sends on the named connection, which has to stay open and silent.
pub fn send_on(sender: Str, stream: Str) {
  reply = write_bytes(sender, stream, 100ms)
  expect reply.bytes().is_empty() and not reply.is_closed()
}

// What the switch sends next to a peer that's played by `listen_at`.
pub fn received_by(peer: Str, timeout: Duration = 1s) -> Text {
  write_bytes(peer, "", timeout).bytes().utf8_lossy()
}

// Waits until the switch has dialed, and the connection has settled.
pub fn next_circuit(door: net.Conn) -> net.Conn {
  circuit = accept(door)
  wait(600ms)
  circuit
}

// Listens for just one connection, so the peer is down again when that ends.
pub fn bring_up(port: net.Port = 9001) -> net.Conn { next_circuit(net.listen("127.0.0.1", port)) }

pub fn logged_of(peer: Str, since: Checkpoint) -> List<Text> {
  since.log_lines().filter_map(line => copy line.strip_prefix("peer {peer}: "))
}

pub fn count_repeats(since: Checkpoint) -> Int {
  since.log_lines().count(line => line.contains("dropped a repeat"))
}
