// Queues each bulletin that comes in for its peers, unless it's a repeat.
part of exchange

// The peers that ask for a bulletin.
pub type Recipients { names: List<Text> }
  claim has_no_duplicates(@names)

pub fn Recipients.new(take names: List<Text>) -> Recipients {
  proved require has_no_duplicates(names)

  Recipients { names }
}

pub fn Exchange.is_repeat(
  self,
  bulletin: Frozen<Bulletin>,
  recipients: [Text],
  now: MonotonicTime,
) -> Bool {
  repeats.is_repeat(@history.recall(bulletin.fingerprint, now), recipients)
}

pub type Outcome = repeat | queued(missed_by: List<Text>)

// Whether the bulletin went once, at the end, into the outbox of each of these peers that had room,
// and no other outbox changed.
spec fn was_offered(
  earlier: Map<Text, Outbox>,
  later: Map<Text, Outbox>,
  queued: Queued,
  peers: [Text],
  capacity: Capacity,
) -> Bool {
  every peer: Text {
    if earlier.get(peer) is some(before) {
      later.get(peer) is some(after)
        and if peers.has(peer) and before.has_room_for(queued.bulletin, capacity) {
          after.contents == before.contents + [queued]
        } else {
          identical(after, before)
        }
    }
  }
}

spec fn lacks_room(
  boxes: Map<Text, Outbox>,
  peer: Text,
  bulletin: Bulletin,
  capacity: Capacity,
) -> Bool {
  boxes.get(peer) is some(outbox) and not outbox.has_room_for(bulletin, capacity)
}

// Queues a new bulletin for its recipients. A repeat is queued only for those that haven't had it,
// so sending it again mends a gap and gives nobody a second copy.
pub fn Exchange.forward(
  edit self,
  bulletin: Frozen<Bulletin>,
  recipients: Recipients,
  now: MonotonicTime,
) -> Outcome {
  spec earlier = (old @history).recall(bulletin.fingerprint, now)

  // A bulletin is owed to its recipients, except those that are remembered to have had it.
  spec had_it = if earlier is some(seen) { seen.had_by[..] } else { [] }
  spec owed_to = recipients.names.filter(peer => not had_it.has(peer))

  // The operator's settings stay as they were.
  claim @capacity == old @capacity and @history.window == old @history.window

  // A bulletin is dropped just when it's remembered and all of its recipients have had it.
  claim (result is :repeat)
    == (earlier is not none and every peer in recipients.names { had_it.has(peer) })

  // It's queued for each peer that's owed it and has room, and for no other. Its wait begins now.
  claim was_offered(old @outboxes, @outboxes, Queued { bulletin, at: now }, owed_to, @capacity)

  // Those that were owed it and had no room have missed it, and nobody else has.
  claim if result is :queued(missed_by) {
    every peer: Text {
      missed_by.has(peer)
        == (owed_to.has(peer) and lacks_room(old @outboxes, peer, bulletin, @capacity))
    }
  }

  // Afterward it's remembered from its first arrival, along with just the peers that have had it.
  claim @history.recall(bulletin.fingerprint, now) is some(seen)
    and seen.at == (earlier?.at else now)
    and every peer: Text {
      seen.had_by.has(peer)
        == (had_it.has(peer)
          or (recipients.names.has(peer)
            and not lacks_room(old @outboxes, peer, bulletin, @capacity)))
    }

  // What's remembered of other bulletins stays as it was, unless the history is full.
  claim every other: Fingerprint {
    if other != bulletin.fingerprint and not (old @history).is_full() {
      @history.recall(other, now) == (old @history).recall(other, now)
    }
  }

  recalled = @history.recall(bulletin.fingerprint, now)
  if repeats.is_repeat(recalled, recipients.names) { return :repeat }

  var had_by = List<Text>(), owed: List<Text> = copy recipients.names
  if recalled is some(sighting) {
    owed.retain(peer => not sighting.had_by.has(peer))
    had_by = sighting.had_by.value
  }

  queued = Queued { bulletin, at: now }
  missed_by = offer(edit @outboxes, queued, owed, @capacity)
  owed.retain(peer => not missed_by.has(peer))
  @history.record(bulletin.fingerprint, if had_by.is_empty() { owed } else { had_by + owed }, now)
  if edit @journal is some(journal) {
    journal.note_seen(bulletin.fingerprint, @history.sightings[bulletin.fingerprint].had_by, now)
    journal.note_queued(queued, owed)
  }

  :queued(missed_by)
}

// Adds a bulletin to these peers' outboxes, and returns the names of those that had no room.
fn offer(
  edit boxes: Map<Text, Outbox>,
  queued: Queued,
  peers: [Text],
  capacity: Capacity,
) -> List<Text> {
  proved require has_no_duplicates(peers)
  claim was_offered(old boxes, boxes, queued, peers, capacity)
  claim has_no_duplicates(result)
  claim every peer: Text {
    result.has(peer) == (peers.has(peer) and lacks_room(old boxes, peer, queued.bulletin, capacity))
  }

  var missed_by = List<Text>()
  for at, peer in peers {
    invariant was_offered(old boxes, boxes, queued, peers[..at], capacity)
    invariant every name: Text { boxes.has(name) == (old boxes).has(name) }
    invariant has_no_duplicates(missed_by)
    invariant every name: Text {
      missed_by.has(name)
        == (peers[..at].has(name) and lacks_room(old boxes, name, queued.bulletin, capacity))
    }

    prove not peers[..at].has(peer)
    edit outbox = boxes[peer]
    if outbox.has_room_for(queued.bulletin, capacity) {
      outbox.add(queued)
      news_for(peer).wake_all()
    } else {
      missed_by.push(peer)
    }
  }

  missed_by
}
