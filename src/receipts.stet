// The last bulletins that a peer's system acknowledged on one connection. Nothing tells how much of
// that the peer has read, so these are the ones in doubt if the connection is reset.
import ./bulletins { Bulletin }

const bytes_in_doubt = 8 << 20

spec fn total_size(bulletins: [Frozen<Bulletin>]) -> Int {
  bulletins.sum(bulletin => bulletin.message.size)
}

// Whether `last` is the newest of `all`, taken until they come to 8 MiB or more, or run out.
spec fn are_last(last: [Frozen<Bulletin>], all: [Frozen<Bulletin>]) -> Bool {
  last.size <= all.size
    and last == all[all.size - last.size..]
    and (last.size == all.size or total_size(last) >= 8_388_608)
    and (last.is_empty() or total_size(last[1..]) < 8_388_608)
}

pub type Receipts {
  kept: Deque<Frozen<Bulletin>> = Deque(),  // oldest first
  bytes_kept: Int = 0,
  all: ProofOnly<List<Frozen<Bulletin>>> = proof_only([]),
}
  claim are_last(@kept.items(), @all)
  claim @bytes_kept == total_size(@kept.items())

pub fn Receipts.new() -> Receipts {
  claim result.all.is_empty()

  Receipts {}
}

pub fn Receipts.add(edit self, take bulletin: Frozen<Bulletin>) {
  claim @all == old @all + [old bulletin]

  @all = proof_only(@all + [bulletin])
  @bytes_kept += bulletin.message.size
  @kept.push_back(bulletin)
  while @kept.first() is some(oldest) and @bytes_kept - oldest.message.size >= bytes_in_doubt {
    invariant @all == old @all + [old bulletin] and @bytes_kept == total_size(@kept.items())
    invariant @kept.size <= @all.size and @kept.items() == @all[@all.size - @kept.size..]
    invariant @kept.size == @all.size or @bytes_kept >= bytes_in_doubt

    @bytes_kept -= oldest.message.size
    @kept.pop_front()
  }
}

// Oldest first.
pub fn Receipts.latest(self) -> List<Frozen<Bulletin>> {
  claim are_last(result, @all)

  @kept.map(bulletin => bulletin)
}
