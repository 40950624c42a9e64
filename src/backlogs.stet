// What each peer would be sent after a crash: all that was queued for it and isn't settled, whether
// that's still in its outbox or on its way.
import ./bulletins { Bulletin, Fingerprint }
import ./gap_queues { GapQueue }
import ./outboxes { Queued }

part old_backlogs

// A copy has the same serial number in every backlog that holds it.
type Held { serial: Int, queued: Queued }

pub type Backlogs { queues: Map<Text, GapQueue<Frozen<Held>>> = Map(), next_serial: Int = 0 }

pub fn Backlogs.new() -> Backlogs { Backlogs {} }

pub fn Backlogs.add(edit self, queued: Queued, peers: [Text]) {
  held = Frozen.of(Held { serial: @next_serial, queued })
  for peer in peers { @queues.get_or_insert(peer, GapQueue.new()).push_back(held) }

  @next_serial += 1
}

pub fn Backlogs.size(self, peer: Str) -> Size { @queues.get(peer)?.size() else 0 }

pub fn Backlogs.remove_oldest(edit self, peer: Str, count: Size) {
  require count <= @size(peer)

  for _ in 0..count { @queues[peer].remove(0) }
}

// Of the `count` copies that have `left` newer ones behind them, removes and returns all but the
// corrections and amendments. Any that are older still stay too, as they're on their way to the
// peer or were passed over before.
pub fn Backlogs.remove_routine(edit self, peer: Str, count: Size, left: Size) -> List<Fingerprint> {
  require count + left <= @size(peer)

  edit queue = @queues.get(peer) else return []
  var removed = List<Fingerprint>(), place = queue.size() - left - count
  while place < queue.size() - left and queue.get(place) is some(held) {
    if held.queued.bulletin.heading.is_revision() {
      place += 1
    } else {
      removed.push(queue.remove(place).queued.bulletin.fingerprint)
    }
  }

  removed
}

pub fn Backlogs.remove_copies(edit self, peer: Str, fingerprints: [Fingerprint]) {
  unwanted = Set.of(fingerprints)
  if edit @queues.get(peer) is some(queue) {
    queue.retain(held => not unwanted.has(held.queued.bulletin.fingerprint))
  }
}

pub fn Backlogs.shrink_to_fit(edit self) {
  for peer in @peers() { @queues[peer].shrink_to_fit() }
}

pub fn Backlogs.peers(self) -> List<Text> { @queues.keys().sorted() }

// Oldest first.
pub fn Backlogs.of_peer(self, peer: Str) -> List<Queued> {
  queue = @queues.get(peer) else return []
  var all = List<Queued>()
  while queue.get(all.size) is some(held) { all.push(held.queued) }

  all
}

// Visits each copy once, oldest first, with all the peers that it's held for.
pub fn Backlogs.each_copy<E>(self, visit: fn(Queued, List<Text>) fails E) fails E {
  peers = @peers()
  var places = List.filled(peers.size, 0)
  loop {
    var heads = List<(Int, Frozen<Held>)>()
    for i, peer in peers {
      if @queues[peer].get(places[i]) is some(held) { heads.push((i, held)) }
    }

    (_, oldest) = heads.min_by(((_, held)) => held.serial) else return
    var holders = List<Text>()
    for (i, held) in heads {
      if held.serial == oldest.serial {
        holders.push(peers[i])
        places[i] += 1
      }
    }

    visit(oldest.queued, holders)
  }
}
