// These tests run the real main on a simulated network and clock.
import server/scenarios { checkpoint, send_sigterm, write_bytes }
import ./samples { message, synop_heading, with_length }

with scenarios

fn with_switch(scenario: fn()) {
  scenarios.run(main, settings: ["--listen", "127.0.0.1:8090"], scenario)
}

// Sends on the named connection, which has to stay open and silent.
fn send(sender: Str, stream: Str) {
  reply = write_bytes(sender, stream, 100ms)
  expect reply.bytes().is_empty() and not reply.is_closed()
}

test "the switch carries on after a wrong length" {
  with_switch(() => {
    since = checkpoint()
    send("sender", with_length(message(synop_heading), 9000) + message(synop_heading))
    expect since.was_logged("synchronized after 82 bytes")
    expect since.was_logged(synop_heading)
  })
}

test "a shutdown doesn't wait for an idle sender" {
  with_switch(() => {
    send("sender", message(synop_heading))
    since = checkpoint()
    send_sigterm()
    expect since.exit_codes() == [0]
    expect checkpoint().at - since.at < 1000
  })
}
