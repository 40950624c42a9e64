import codec
import ./fixtures { parsed }
import ./samples { message, synop_heading }

fn sample(text: Str) -> Frozen<Bulletin> { parsed(message(synop_heading, text)) }

test "a copy's time is kept in a snapshot, and one that had none has that of the first start" {
  entries: List<Entry> = [
    :old_queued(sample("1"), ["a", "b"]),
    :old_queued(sample("2"), ["a"]),
    :old_waits_begun(10s),
    :queued_at(sample("3"), ["a", "b"], 15s),
    :old_waits_begun(20s),
  ]
  var saved = Saved.empty(1h), read_back = Saved.empty(1h)
  for entry in entries { saved.apply(entry) }

  saved.each_record(record => { expect read_back.replay(bytes.encode(record)) })
  expect read_back.backlogs.of_peer("a").map(queued => reading(queued.at)) == [10s, 10s, 15s]
  expect read_back.backlogs.of_peer("b").map(queued => reading(queued.at)) == [10s, 15s]
}

test "an earlier version's stale bulletins leave a backlog from behind those that are on their way" {
  var saved = Saved.empty(1h)
  for i in 0..7 { saved.apply(:queued_at(sample("{i}"), ["a", "b"], 1s * i)) }

  record = Record { entries: [:old_went_stale("a", 3, 2)], time: 10s, date: Clock.now() }
  expect saved.replay(bytes.encode(record))
  expect saved.backlogs.of_peer("a").map(queued => reading(queued.at)) == [0s, 1s, 5s, 6s]
  expect saved.backlogs.size("b") == 7

  // It names more than are left.
  expect not saved.replay(bytes.encode(record))
}

test "a skip leaves corrections in the backlog, and the rest are missed unless a copy is waiting" {
  correction = parsed(message("{synop_heading} CCA"))
  sent = [sample("on its way"), sample("1"), correction, sample("2"), sample("1")]
  var saved = Saved.empty(1h)
  for bulletin in sent {
    saved.apply(:seen(bulletin.fingerprint, Frozen.of<List<Text>>(["a"]), 1s))
    saved.apply(:queued_at(bulletin, ["a"], 1s))
  }

  skip = Skip { peer: "a", count: 3, left: 1, still_waiting: [sample("1").fingerprint] }
  record = Record { entries: [:skipped(skip)], time: 10s, date: Clock.now() }
  expect saved.replay(bytes.encode(record))
  expect saved.backlogs.of_peer("a").map(queued => queued.bulletin)
    == [sent[0], correction, sent[4]]
  expect sent.filter(bulletin => saved.history.sightings[bulletin.fingerprint].had_by.is_empty())
    == [sample("2")]

  // It names more than are left.
  expect not saved.replay(bytes.encode(record))
}

test "a record can't settle more than a peer has" {
  var saved = Saved.empty(1h)
  saved.apply(:queued_at(sample("1"), ["a"], 1s))
  (peer, count) = each(("a", 1), ("a", 2), ("b", 1))
  record = Record { entries: [:settled(peer, count)], time: 10s, date: Clock.now() }
  expect saved.replay(bytes.encode(record)) == (peer == "a" and count == 1)
}

// The record below, as it was written before the old entries were given new names in the code.
const every_entry = """
  gysI2Mar7QAawNinasMvllggD9OyZE8u8TT2XcQXQAYHwvkKXERgyZWmP9jWMzHAj+VhQWEaQEIPw+NTWC4wMDAwMDAz
  NkFOAQ0NCjAwMQ0NClNNVUswMSBFR1JSIDA2MTIwMA0NCjENDQoDYkFhQWIagIQewsZnQWEDwhezQWFhWCAP07JkTy7x
  NPZdxBdABgfC+QpcRGDJlaY/2NYzMcCP5cGZy4Rct/viReQ6/kFhYAQFwl2IQWJhWCAP07JkTy7xNPZdxBdABgfC+Qpc
  RGDJlaY/2NYzMcCP5cLAphqAjVsawM9qwmRaWC4wMDAwMDAzNkFOAQ0NCjAwMQ0NClNNVUswMSBFR1JSIDA2MTIwMA0N
  CjENDQoDYUFiwcfbGgASesPZqkFhCQo=
  """

test "every entry keeps its bytes on disk" {
  key = sample("2").fingerprint
  entries: List<Entry> = [
    :seen(key, Frozen.of<List<Text>>(["a"]), 1s),
    :queued_at(sample("1"), ["a", "b"], 2s),
    :settled("a", 3),
    :missed("a", [key]),
    :skipped(Skip { peer: "a", count: 4, left: 5, still_waiting: [] }),
    :dropped("b", [key]),
    :window_set(6s, 7s),
    :old_queued(sample("1"), ["b"]),
    :old_waits_begun(8s),
    :old_went_stale("a", 9, 10),
  ]
  record = Record { entries, time: 11s, date: Moment.epoch() }
  on_disk = codec.from_base64(every_entry) else panic("a bad sample")
  expect bytes.encode(record) == on_disk and bytes.try_decode<Record>(on_disk) == record
}
