import ./exchange
import ./fixtures { parsed }
import ./samples { message, synop_heading }

fn sample(text: Str) -> Frozen<Bulletin> { parsed(message(synop_heading, text)) }

test "a copy's time is kept in a snapshot, and one that had none has that of the first start" {
  entries: List<Entry> = [
    :queued(sample("1"), ["a", "b"]),
    :queued(sample("2"), ["a"]),
    :started(10s),
    :queued_at(sample("3"), ["a", "b"], 15s),
    :started(20s),
  ]
  var saved = exchange.nothing_saved(1h), read_back = exchange.nothing_saved(1h)
  for entry in entries { saved.apply(entry) }

  saved.each_record(record => { expect read_back.replay(bytes.encode(record)) })
  expect read_back.backlogs.of_peer("a").map(queued => reading(queued.at)) == [10s, 10s, 15s]
  expect read_back.backlogs.of_peer("b").map(queued => reading(queued.at)) == [10s, 15s]
}

test "stale bulletins leave a backlog from behind those that are on their way" {
  var saved = exchange.nothing_saved(1h)
  for i in 0..7 { saved.apply(:queued_at(sample("{i}"), ["a", "b"], 1s * i)) }

  record = Record { entries: [:went_stale("a", 3, 2)], time: 10s, date: Clock.now() }
  expect saved.replay(bytes.encode(record))
  expect saved.backlogs.of_peer("a").map(queued => reading(queued.at)) == [0s, 1s, 5s, 6s]
  expect saved.backlogs.size("b") == 7

  // It names more than are left.
  expect not saved.replay(bytes.encode(record))
}

test "a skip leaves corrections in the backlog, and the rest are missed unless a copy is waiting" {
  correction = parsed(message("{synop_heading} CCA"))
  sent = [sample("on its way"), sample("1"), correction, sample("2"), sample("1")]
  var saved = exchange.nothing_saved(1h)
  for bulletin in sent {
    saved.apply(:seen(bulletin.fingerprint, Frozen.of<List<Text>>(["a"]), 1s))
    saved.apply(:queued_at(bulletin, ["a"], 1s))
  }

  skip = Skip { peer: "a", count: 3, left: 1, still_waiting: [sample("1").fingerprint] }
  record = Record { entries: [:skipped(skip)], time: 10s, date: Clock.now() }
  expect saved.replay(bytes.encode(record))
  expect saved.backlogs.of_peer("a").map(queued => queued.bulletin)
    == [sent[0], correction, sent[4]]
  expect sent.filter(bulletin => saved.history.sightings[bulletin.fingerprint].had_by.is_empty())
    == [sample("2")]

  // It names more than are left.
  expect not saved.replay(bytes.encode(record))
}
