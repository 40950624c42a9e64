fn fingerprint(number: u8) -> Fingerprint { [number; 32] }

test "a full history forgets its oldest bulletin" {
  var history = History.new(1h, 3)
  now = Clock.monotonic()
  for number in 0..5 { history.record(fingerprint(u8(number)), [], now) }

  expect [0, 1, 2, 3, 4].filter(n => history.recall(fingerprint(u8(n)), now) is not none)
    == [2, 3, 4]
  expect history.sightings.size == 3
}

test "old bulletins are cleared away as new ones come" {
  var history = History.new(1h, 1000)
  start = Clock.monotonic()
  for number in 0..100 { history.record(fingerprint(u8(number)), [], start) }
  for number in 100..150 { history.record(fingerprint(u8(number)), [], start + 1h) }

  expect history.sightings.size == 50
}

test "old bulletins can be cleared away with no new ones" {
  var history = History.new(1h, 1000)
  start = Clock.monotonic()
  for number in 0..100 {
    history.record(fingerprint(u8(number)), [], start + number * 1s)
  }

  history.forget_expired(start + 1h + 59s)
  expect history.sightings.size == 40
}

data Arrival { bulletin: u8, seconds_later: u8 }

test "it agrees with a list of everything that was let through" (arrivals: List<Arrival>) {
  var history = History.new(10s, 1000)
  var passed = List<(u8, MonotonicTime)>()
  var now = Clock.monotonic()
  for arrival in arrivals {
    bulletin = arrival.bulletin % 6
    now += Duration.from_seconds(arrival.seconds_later % 12)
    is_repeat = passed.any(((earlier, at)) => earlier == bulletin and now < at + 10s)
    expect (history.recall(fingerprint(bulletin), now) is not none) == is_repeat
    history.record(fingerprint(bulletin), [], now)
    if not is_repeat { passed.push((bulletin, now)) }
  }
}
