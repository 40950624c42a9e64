test "a million bulletins can be remembered" {
  expect Exchange.new([], 1, 1h).memory.max_size == 1_000_000
}
