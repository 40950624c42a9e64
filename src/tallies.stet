// Running totals of the bulletins in one outbox, whose claims say that they can't drift.
import ./bulletins { Bulletin, Fingerprint }

pub type Tally {
  pub readonly bytes: Int = 0,
  pub readonly largest_message: Size = 0,       // of all that have ever been added
  pub readonly copies: Map<Fingerprint, Int>?,  // how many there are of each, if that's counted
}

pub fn Tally.new(counts_copies: Bool) -> Tally {
  Tally { copies: if counts_copies { Map() } else { none } }
}

pub fn Tally.add(edit self, bulletin: Bulletin) {
  @bytes += bulletin.message.size
  @largest_message = max(@largest_message, bulletin.message.size)
  @adjust_copies(bulletin.fingerprint, 1)
}

pub fn Tally.remove(edit self, bulletin: Bulletin) {
  @bytes -= bulletin.message.size
  @adjust_copies(bulletin.fingerprint, -1)
}

fn Tally.adjust_copies(edit self, fingerprint: Fingerprint, change: Int) {
  edit copies = @copies else return
  count = (copies.get(fingerprint) else 0) + change
  if count == 0 { copies.swap_remove(fingerprint) } else { copies.put(fingerprint, count) }
}

pub fn Tally.shrink_to_fit(edit self) {
  if edit @copies is some(copies) { copies.shrink_to_fit() }
}
