// What each peer would be sent after a crash: all that was queued for it and isn't settled, whether
// that's still in its outbox or on its way.
import ./bulletins { Fingerprint }
import ./gap_queues { GapQueue }
import ./outboxes { Queued }

// The time of a copy that was saved without one, until `begin_waits`.
pub const not_yet = MonotonicTime.distant_future()

// A copy has the same serial number in every backlog that holds it.
type Held { serial: Int, queued: Queued }

pub type Backlogs { queues: Map<Text, GapQueue<Frozen<Held>>> = Map(), next_serial: Int = 0 }

pub fn Backlogs.new() -> Backlogs { Backlogs {} }

pub fn Backlogs.add(edit self, queued: Queued, peers: [Text]) {
  held = Frozen.of(Held { serial: @next_serial, queued })
  for peer in peers { @queues.get_or_insert(peer, GapQueue.new()).push_back(held) }

  @next_serial += 1
}

// The copies that have no time yet are older than any that have one.
pub fn Backlogs.begin_waits(edit self, now: MonotonicTime) {
  var begun = Map<Int, Frozen<Held>>()  // by serial number, so that backlogs still share them
  for peer in @peers() {
    edit queue = @queues[peer]
    var place = 0
    while edit queue.get(place) is some(held) and held.queued.at == not_yet {
      timed = Held {
        serial: held.serial,
        queued: Queued { bulletin: held.queued.bulletin, at: now },
      }

      held = copy begun.get_or_insert(timed.serial, Frozen.of(timed))
      place += 1
    }
  }
}

pub fn Backlogs.size(self, peer: Str) -> Size { @queues.get(peer)?.size() else 0 }

pub fn Backlogs.remove_oldest(edit self, peer: Str, count: Size) {
  require count <= @size(peer)

  for _ in 0..count { @queues[peer].remove(0) }
}

// Removes the `count` copies that come just before the peer's `newest`. Any that are older still
// are on their way to it, and stay.
pub fn Backlogs.remove_before_newest(edit self, peer: Str, count: Size, newest: Size) {
  require count + newest <= @size(peer)

  edit queue = @queues.get(peer) else return
  place = queue.size() - newest - count
  for _ in 0..count { queue.remove(place) }
}

// The same, but corrections and amendments stay too. Returns those that it removes.
pub fn Backlogs.remove_routine(
  edit self,
  peer: Str,
  count: Size,
  newest: Size,
) -> List<Fingerprint> {
  require count + newest <= @size(peer)

  edit queue = @queues.get(peer) else return []
  var removed = List<Fingerprint>(), place = queue.size() - newest - count
  while place < queue.size() - newest and queue.get(place) is some(held) {
    if held.queued.bulletin.heading.is_revision() {
      place += 1
    } else {
      removed.push(queue.remove(place).queued.bulletin.fingerprint)
    }
  }

  removed
}

pub fn Backlogs.remove_copies(edit self, peer: Str, fingerprints: [Fingerprint]) {
  unwanted = Set.of(fingerprints)
  if edit @queues.get(peer) is some(queue) {
    queue.retain(held => not unwanted.has(held.queued.bulletin.fingerprint))
  }
}

pub fn Backlogs.shrink_to_fit(edit self) {
  for peer in @peers() { @queues[peer].shrink_to_fit() }
}

pub fn Backlogs.peers(self) -> List<Text> { @queues.keys().sorted() }

// Oldest first.
pub fn Backlogs.of_peer(self, peer: Str) -> List<Queued> {
  queue = @queues.get(peer) else return []
  var all = List<Queued>()
  while queue.get(all.size) is some(held) { all.push(held.queued) }

  all
}

// Visits each copy once, oldest first, with all the peers that it's held for.
pub fn Backlogs.each_copy<E>(self, visit: fn(Queued, List<Text>) fails E) fails E {
  peers = @peers()
  var places = List.filled(peers.size, 0)
  loop {
    var heads = List<(Int, Frozen<Held>)>()
    for i, peer in peers {
      if @queues[peer].get(places[i]) is some(held) { heads.push((i, held)) }
    }

    (_, oldest) = heads.min_by(((_, held)) => held.serial) else return
    var holders = List<Text>()
    for (i, held) in heads {
      if held.serial == oldest.serial {
        holders.push(peers[i])
        places[i] += 1
      }
    }

    visit(oldest.queued, holders)
  }
}
