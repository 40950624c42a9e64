// What's written to the data folder, and the state that it rebuilds.
import bytes { Bytes }
import ./backlogs { Backlogs }
import ./bulletins { Bulletin, Fingerprint }
import ./outboxes { Queued }
import ./repeats { History, Window }

// A snapshot is written in records of about this size, so that other tasks can run between them.
const part_size = 256 << 10

// About how many bytes a remembered bulletin takes on disk.
pub const sighting_size = 50

// A reading of the switch's clock, in a form that can be saved. Only differences mean anything.
pub type Reading = Duration

pub fn reading(time: MonotonicTime) -> Reading { time - MonotonicTime.distant_past() }

fn time_of(saved: Reading) -> MonotonicTime { MonotonicTime.distant_past() + saved }

pub type Entry =
  | seen(fingerprint: Fingerprint, had_by: Frozen<List<Text>>, at: Reading)
  | queued_at(bulletin: Frozen<Bulletin>, peers: List<Text>, at: Reading)
  | settled(peer: Text, count: Size)  // Its oldest bulletins won't be sent again by themselves.
  | missed(peer: Text, fingerprints: List<Fingerprint>)
  | skipped(Skip)
  | dropped(peer: Text, fingerprints: List<Fingerprint>)  // It no longer asks for these.
  | window_set(window: Window, at: Reading)
  // The rest serve the folders of earlier versions. Before `stale_seconds`, a copy had no time.
  | old_queued(bulletin: Frozen<Bulletin>, peers: List<Text>)
  | old_waits_begun(at: Reading)  // Each start still writes this, to give any such copies its time.
  // The first version with `stale_seconds` dropped corrections too, and wrote this for `skipped`.
  | old_went_stale(peer: Text, count: Size, left: Size)

// These are their names on disk.
pub Entry is Bytes {
  old_queued as "queued", old_waits_begun as "started", old_went_stale as "went_stale"
}

// Of the peer's `count` copies that have `left` newer ones behind them, the routine ones went
// stale. It has missed them, except those that it had later copies of. Naming all of the missed
// ones would take hundreds of megabytes for a few large backlogs.
pub data Skip { peer: Text, count: Size, left: Size, still_waiting: List<Fingerprint> }

// About how many bytes it takes on disk.
pub fn Entry.rough_size(self) -> Int {
  match self {
    :queued_at(bulletin, peers, _) => bulletin.message.size + peers.sum(name => name.size + 1)
    :seen(_, had_by, _) => sighting_size + had_by.sum(name => name.size + 1)
    :missed(_, fingerprints) | :dropped(_, fingerprints) => 32 * fingerprints.size
    :skipped(skip) => sighting_size + 32 * skip.still_waiting.size
    else => sighting_size
  }
}

// All that happened since the record before, up to this time and date. A record is saved whole or
// not at all, so a crash always leaves the switch as it stood at one moment.
pub data Record is Bytes { entries: List<Entry>, time: Reading, date: Moment }

// The switch as it stood at this time by its own clock, and this date by the system's.
pub data Saved { backlogs: Backlogs, history: History, time: MonotonicTime, date: Moment }

// What a new data folder holds.
pub fn Saved.empty(window: Window) -> Saved {
  Saved {
    backlogs: Backlogs.new(),
    history: History.new(window),
    time: Clock.monotonic(),
    date: Clock.now(),
  }
}

// Returns false if these bytes aren't a record that could follow the ones so far.
pub fn Saved.replay(edit self, encoded: [u8]) -> Bool {
  record = bytes.try_decode<Record>(encoded) else return false
  for entry in record.entries {
    if not @can_apply(entry) { return false }
    @apply(entry)
  }

  (@time, @date) = (time_of(record.time), record.date)
  true
}

// An entry that removes copies by their place can't name more than the peer has.
fn Saved.can_apply(self, entry: Entry) -> Bool {
  match entry {
    :settled(peer, count) => count <= @backlogs.size(peer)
    :skipped(Skip { peer, count, left, .. }) | :old_went_stale(peer, count, left) =>
      count + left <= @backlogs.size(peer)
    :seen(..) | :queued_at(..) | :missed(..) | :dropped(..) | :window_set(..) => true
    :old_queued(..) | :old_waits_begun(_) => true
  }
}

pub fn Saved.apply(edit self, entry: Entry) {
  match entry {
    :seen(fingerprint, had_by, at) => @history.record(fingerprint, had_by.value, time_of(at))
    :queued_at(bulletin, peers, at) => @backlogs.add(Queued { bulletin, at: time_of(at) }, peers)
    :settled(peer, count) => @backlogs.remove_oldest(peer, count)
    :missed(peer, fingerprints) => @history.mark_missed(fingerprints, peer)
    :skipped(skip) => {
      stale = @backlogs.remove_routine(skip.peer, skip.count, skip.left)
      still_waiting = Set.of(skip.still_waiting)
      @history.mark_missed(stale.filter(key => not still_waiting.has(key)), skip.peer)
    }
    :dropped(peer, fingerprints) => {
      @backlogs.remove_copies(peer, fingerprints)
      @history.mark_missed(fingerprints, peer)
    }
    :window_set(window, at) => @history.set_window(window, time_of(at))
    :old_queued(bulletin, peers) => @backlogs.add_untimed(bulletin, peers)
    :old_waits_begun(at) => @backlogs.begin_waits(time_of(at))
    :old_went_stale(peer, count, left) => @backlogs.remove_run(peer, count, left)
  }
}

// Gives `put` the records of a snapshot, which rebuild this state from nothing.
pub fn Saved.each_record<E>(self, put: fn(Record) fails E) fails E {
  var entries = List<Entry>(), size = 0
  @each_entry(entry => {
    size += entry.rough_size()
    entries.push(entry)
    if size >= part_size {
      put(Record { entries: replace(edit entries, []), time: reading(@time), date: @date })
      size = 0
    }
  })

  put(Record { entries, time: reading(@time), date: @date })
}

fn Saved.each_entry<E>(self, visit: fn(Entry) fails E) fails E {
  visit(:window_set(@history.window, reading(@time)))
  @history.each((fingerprint, seen) => visit(:seen(fingerprint, seen.had_by, reading(seen.at))))
  @backlogs.each_copy(
    (queued, peers) => visit(:queued_at(queued.bulletin, peers, reading(queued.at)))
  )
}
