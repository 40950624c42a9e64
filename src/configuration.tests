fn defaults() -> File { File { peers: [] } }

fn address(text: Str) -> addr.Addr { addr.parse(text) else panic("a bad address") }

test "by default, an outbox holds 32 MiB" { expect defaults().outbox_bytes == 33_554_432 }

test "by default, only this machine may send" {
  config = Configuration {
    senders: defaults().senders,
    peers: [],
    outbox_bytes: 1,
    repeat_window: 1s,
  }

  expect config.admits(address(each("127.0.0.1", "127.9.9.9", "::1")))
  expect not config.admits(address(each("126.0.0.1", "10.0.0.1", "192.0.2.1", "::2")))
}
