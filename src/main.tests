// These tests run the real main on a simulated network and clock.
import server/scenarios { checkpoint, run_command, send_sigterm, write_bytes }
import ./samples { message, synop_heading, with_length }

with scenarios

const peers = `
  "peers": [
    {"name": "archive", "address": "127.0.0.1:9001", "headings": ["*"], "except": ["N*"]},
    {"name": "airport", "address": "127.0.0.1:9002", "headings": ["SA*", "FT* EG*", "* EGGY"]}
  ]
  `

fn with_switch(scenario: fn()) {
  scenarios.run(
    main,
    settings: ["--listen", "127.0.0.1:8090", "--config", "switch.json"],
    files: [("switch.json", "\{{peers}}")],
    scenario,
  )
}

// Sends on the named connection, which has to stay open and silent.
fn send(sender: Str, stream: Str) {
  reply = write_bytes(sender, stream, 100ms)
  expect reply.bytes().is_empty() and not reply.is_closed()
}

test "the switch carries on after a wrong length" {
  with_switch(() => {
    since = checkpoint()
    send("sender", with_length(message(synop_heading), 9000) + message(synop_heading))
    expect since.was_logged("synchronized after 82 bytes")
    expect since.was_logged(synop_heading)
  })
}

test "a bulletin's recipients come from the configuration" {
  with_switch(() => {
    since = checkpoint()
    send("sender", message("SAUK31 EGGY 061220"))
    expect since.was_logged("archive,airport")
  })
}

test "a mistake in the configuration is named, and the switch doesn't start" {
  peer = `{"name": "a", "address": "127.0.0.1:9001", "headings": ["SA*"]}`
  (entries, complaint) = each(
    (peer.replace("SA*", "SA"), "must be a pattern"),
    (peer.replace(":9001", ""), "must be HOST:PORT"),
    (peer.replace("headings", "headers"), "isn't allowed here"),
    ("{peer}, {peer}", "two are named a"),
  )
  scenarios.run(main, autostart: false, files: [("bad.json", "\{\"peers\": [{entries}]}")], () => {
    outcome = run_command("--listen 127.0.0.1:8090 --config bad.json")
    expect outcome.exit_code == 2
    expect outcome.stderr.contains(complaint)
  })
}

test "a shutdown doesn't wait for an idle sender" {
  with_switch(() => {
    send("sender", message(synop_heading))
    since = checkpoint()
    send_sigterm()
    expect since.exit_codes() == [0]
    expect checkpoint().at - since.at < 1000
  })
}
