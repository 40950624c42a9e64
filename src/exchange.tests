import ./bulletins
import ./samples { message, synop_heading }

test "a million bulletins can be remembered" {
  expect Exchange.new([], 1, 1h).memory.max_size == 1_000_000
}

test "a resend goes to just the recipients that haven't had it, even if they've changed" {
  var exchange = Exchange.new(["a", "b", "c"], 1000, 1h), tx = Tx.for_test()
  bulletin = Frozen.of(bulletins.parse(message(synop_heading)))
  now = Clock.monotonic()
  expect exchange.forward(edit tx, bulletin, ["a"], now) == :queued([])
  expect exchange.forward(edit tx, bulletin, ["b"], now) == :queued([])
  expect exchange.forward(edit tx, bulletin, ["a", "b"], now) == :repeat
  expect exchange.forward(edit tx, bulletin, ["a", "b", "c"], now) == :queued([])
  expect ["a", "b", "c"].all(peer => exchange.outbox(peer).size() == 1)
}
