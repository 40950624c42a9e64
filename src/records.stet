// What's written to the data folder, and the state that it rebuilds.
import bytes { Bytes }
import ./backlogs { Backlogs }
import ./bulletins { Bulletin }

// A snapshot is written in records of about this size, so that other tasks can run between them.
const part_size = 256 << 10

pub type Entry =
  | queued(bulletin: Frozen<Bulletin>, peers: List<Text>)
  | settled(peer: Text, count: Size)  // Its oldest bulletins won't be sent again by themselves.

// All that happened since the record before. A record is saved whole or not at all, so a crash
// always leaves the switch as it stood at one moment.
pub data Record is Bytes { entries: List<Entry> }

pub data Saved { backlogs: Backlogs }

pub fn Saved.new() -> Saved { Saved { backlogs: Backlogs.new() } }

// Returns false if these bytes aren't a record that could follow the ones so far.
pub fn Saved.replay(edit self, encoded: [u8]) -> Bool {
  record = bytes.try_decode<Record>(encoded) else return false
  for entry in record.entries {
    if entry is :settled(peer, count) and count > @backlogs.size(peer) { return false }
    @apply(entry)
  }

  true
}

fn Saved.apply(edit self, entry: Entry) {
  match entry {
    :queued(bulletin, peers) => @backlogs.add(bulletin, peers)
    :settled(peer, count) => @backlogs.remove_oldest(peer, count)
  }
}

// Gives `put` the records of a snapshot, which rebuild this state from nothing.
pub fn Saved.each_record<E>(self, put: fn(Record) fails E) fails E {
  var entries = List<Entry>(), size = 0
  @backlogs.each_copy((bulletin, peers) => {
    entries.push(:queued(bulletin, peers))
    size += bulletin.message.size
    if size >= part_size {
      put(Record { entries: replace(edit entries, []) })
      size = 0
    }
  })

  put(Record { entries })
}
