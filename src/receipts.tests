import ./bulletins
import ./samples { message, synop_heading }

fn of_size(size: Size) -> Frozen<Bulletin> {
  sent = message(synop_heading, "7".repeat(size - message(synop_heading, "").size))
  Frozen.of(bulletins.parse(sent) catch _ { panic("a bad sample") })
}

test "the newest are kept until they come to 8 MiB or more, prefixes included" {
  (newest_size, count) = each((1023, 8193), (1024, 8192), (2047, 8192), (2048, 8191))
  var receipts = Receipts.new()
  kilobyte = of_size(1024)
  for _ in 0..10_000 { receipts.add(kilobyte) }

  receipts.add(of_size(newest_size))
  latest = receipts.latest()
  expect latest.size == count and latest[count - 1].message.size == newest_size
}
