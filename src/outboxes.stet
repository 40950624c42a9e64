// The bulletins that one peer has yet to be sent, oldest first.
import shared_state { Queue, Visitor }
import ./bulletins { Bulletin }

// In bytes. A terabyte is more than any machine that runs this has.
pub type Capacity = Int where 1 <= it <= 1 << 40

pub type Outbox {
  pub readonly waiting: Queue<Frozen<Bulletin>> = Queue(),
  pub readonly bytes_waiting: Int = 0,
}

pub fn Outbox.new() -> Outbox { Outbox {} }

pub fn Outbox.visit_tables(edit self, edit visitor: Visitor) { @waiting.visit(edit visitor) }

// Corrections and amendments have as much room again, which routine bulletins can't use up.
pub fn Outbox.has_room_for(self, bulletin: Bulletin, capacity: Capacity) -> Bool {
  claim if @bytes_waiting < capacity { result }
  claim if bulletin.heading.is_revision() and @bytes_waiting < 2 * capacity { result }
  claim if @bytes_waiting >= 2 * capacity { not result }

  @bytes_waiting < if bulletin.heading.is_revision() { 2 * capacity } else { capacity }
}

pub fn Outbox.add(edit self, take bulletin: Frozen<Bulletin>) {
  @bytes_waiting += bulletin.message.size
  @waiting.push_back(bulletin)
}

// The oldest bulletins, until they add up to `size` bytes. They stay here until they're written.
pub fn Outbox.next_batch(self, size: Size) -> List<Frozen<Bulletin>> {
  var batch = List<Frozen<Bulletin>>(), total = 0
  while total < size and @waiting.get(batch.size) is some(bulletin) {
    total += bulletin.message.size
    batch.push(bulletin)
  }

  batch
}

pub fn Outbox.remove_oldest(edit self, count: Size) {
  for _ in 0..count {
    written = @waiting.pop_front() else panic("only bulletins that were waiting are written")
    @bytes_waiting -= written.message.size
  }
}
