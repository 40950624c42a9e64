import ./fixtures { parsed, peer_named }
import ./samples { message, synop_heading }

test "a million bulletins can be remembered" {
  expect Exchange.new([], 1, 1h).history.max_size == 1_000_000
}

test "a resend goes to just the recipients that haven't had it, even if they've changed" {
  var exchange = Exchange.new([peer_named("a"), peer_named("b"), peer_named("c")], 1000, 1h)
  bulletin = parsed(message(synop_heading))
  now = Clock.monotonic()
  expect exchange.forward(bulletin, Recipients(["a"]), now) == :queued([])
  expect exchange.forward(bulletin, Recipients(["b"]), now) == :queued([])
  expect exchange.forward(bulletin, Recipients(["a", "b"]), now) == :repeat
  expect exchange.forward(bulletin, Recipients(["a", "b", "c"]), now) == :queued([])
  expect ["a", "b", "c"].all(peer => exchange.count_waiting(peer) == 1)
}

test "a bulletin is stale just when it has waited its peer's limit" {
  var exchange = Exchange.new([peer_named("a", 10s), peer_named("b")], 1000, 1h)
  bulletin = parsed(message(synop_heading))
  now = Clock.monotonic()
  expect exchange.forward(bulletin, Recipients(["a", "b"]), now) == :queued([])
  expect exchange.drop_stale("a", now + each(-1h, 0s, 10s - 1us)) == 0
  expect exchange.drop_stale("a", now + each(10s, 100_000h)) == 1
  expect exchange.drop_stale("b", now + 100_000h) == 0
}

test "a stale bulletin isn't owed to a peer that has a later copy waiting" {
  var exchange = Exchange.new([peer_named("a", 10s)], 1000, 8s)
  bulletin = parsed(message(synop_heading))
  now = Clock.monotonic()
  expect exchange.forward(bulletin, Recipients(["a"]), now) == :queued([])
  expect exchange.forward(bulletin, Recipients(["a"]), now + 9s) == :queued([])
  expect exchange.drop_stale("a", now + 10s) == 1
  expect exchange.forward(bulletin, Recipients(["a"]), now + 11s) == :repeat
}
