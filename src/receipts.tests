import ./fixtures { parsed }
import ./samples { sized }

test "the newest are kept until they come to 8 MiB or more, prefixes included" {
  (newest_size, count) = each((1023, 8193), (1024, 8192), (2047, 8192), (2048, 8191))
  var receipts = Receipts.new()
  kilobyte = parsed(sized(1024))
  for _ in 0..10_000 { receipts.add(kilobyte) }

  receipts.add(parsed(sized(newest_size)))
  latest = receipts.latest()
  expect latest.size == count and latest[count - 1].message.size == newest_size
}
