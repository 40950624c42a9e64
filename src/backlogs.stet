// What each peer would be sent after a crash: all that was queued for it and isn't settled, whether
// that's still in its outbox or on its way.
import shared_state { Queue, Table, Visitor }
import ./bulletins { Bulletin, Fingerprint }

// A copy has the same serial number in every backlog that holds it.
type Held { serial: Int, bulletin: Frozen<Bulletin> }

pub type Backlogs { queues: Table<Text, Queue<Held>> = Table(), next_serial: Int = 0 }

pub fn Backlogs.new() -> Backlogs { Backlogs {} }

pub fn Backlogs.visit_tables(edit self, edit visitor: Visitor) {
  @queues.visit_with_rows(edit visitor, Queue.visit)
}

pub fn Backlogs.add(edit self, bulletin: Frozen<Bulletin>, peers: [Text]) {
  for peer in peers {
    @queues.get_or_insert(peer, Queue()).push_back(Held { serial: @next_serial, bulletin })
  }

  @next_serial += 1
}

pub fn Backlogs.size(self, peer: Str) -> Size { @queues.get(peer)?.size() else 0 }

pub fn Backlogs.remove_oldest(edit self, peer: Str, count: Size) {
  require count <= @size(peer)

  for _ in 0..count { @queues.at_to_edit(peer).pop_front() }
}

pub fn Backlogs.remove_copies(edit self, peer: Str, fingerprints: [Fingerprint]) {
  unwanted = Set.of(fingerprints)
  if edit @queues.get_to_edit(peer) is some(queue) {
    queue.retain(held => not unwanted.has(held.bulletin.fingerprint))
  }
}

pub fn Backlogs.peers(self) -> List<Text> { @queues.keys().sorted() }

// Oldest first.
pub fn Backlogs.of_peer(self, peer: Str) -> List<Frozen<Bulletin>> {
  var all = List<Frozen<Bulletin>>()
  if @queues.get(peer) is some(queue) { queue.each(held => all.push(held.bulletin)) }
  all
}

// Visits each copy once, oldest first, with all the peers that it's held for.
pub fn Backlogs.each_copy<E>(self, visit: fn(Frozen<Bulletin>, List<Text>) fails E) fails E {
  peers = @peers()
  var places = List.filled(peers.size, 0)
  loop {
    var heads = List<(Int, Held)>()
    for i, peer in peers {
      if @queues.at(peer).get(places[i]) is some(held) { heads.push((i, held)) }
    }

    (_, oldest) = heads.min_by(((_, held)) => held.serial) else return
    var holders = List<Text>()
    for (i, held) in heads {
      if held.serial == oldest.serial {
        holders.push(peers[i])
        places[i] += 1
      }
    }

    visit(oldest.bulletin, holders)
  }
}
