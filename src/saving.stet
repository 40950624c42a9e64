// Keeps the exchange in the data folder, as a snapshot and a log of what has happened since.
// Forwarding never waits for it.
import bytes
import cli
import system
import tasks
import server/wal
import ./exchange { Shared }
import ./journals
import ./records { Record, Saved }

const save_interval = 100ms

// An idle switch still saves the time, so that after a crash it's known how long it had run.
const idle_save_interval = 500ms
const retry_interval = 500ms
const retrying_at_stop = 5s
const longest_try_at_stop = 30s

// The folder may hold this much that's no longer needed, however little is.
const slack = 1 << 20

pub shared port Health = Status {
  has_gap,
  set_gap,
  has_failed,
  set_failing,
  note_snapshot,
  has_shrunk,
}

pub type Status {
  // The log lacks a record, so only a snapshot can bring it up to date.
  is_incomplete: Bool = false,
  is_failing: Bool = false,  // The operator has been told so.
  peak_weight: Int,          // the most that the exchange has held since the last snapshot
}

fn Status.has_gap(self) -> Bool { @is_incomplete }

fn Status.set_gap(edit self, has_gap: Bool) { @is_incomplete = has_gap }

fn Status.has_failed(self) -> Bool { @is_failing }

// Returns whether that's news.
fn Status.set_failing(edit self, is_failing: Bool) -> Bool {
  replace(edit @is_failing, is_failing) != is_failing
}

fn Status.note_snapshot(edit self, weight: Int) { @peak_weight = weight }

fn Status.has_shrunk(edit self, weight: Int) -> Bool {
  @peak_weight = max(@peak_weight, weight)
  weight * 2 + slack < @peak_weight
}

// Leaves out the lines that server/wal has for a failure, since the switch logs that once itself.
pub data LogFilter {}

pub LogFilter is Log {
  forward line, is_enabled

  fn record(self, record: system.LogRecord) {
    if not record.message.starts_with("journal: ") { Log.record(record) }
  }
}

// Locks the folder, and reads it into `saved`. If it can't, it logs why and returns none.
pub fn open(folder: cli.File, edit saved: Saved) -> (wal.Writer, Status)? {
  var size = 0
  var log = wal.open(folder.path(), "switch", record => {
    size += record.size
    saved.replay(record)
  }) catch why {
    Log.line("can't use the data folder {folder}: {why}")
    return none
  }

  log.set_checkpoint_size(slack)
  (log, Status { peak_weight: size })
}

// Syncs the log, and replaces it with a snapshot when it has grown. It has to be canceled last.
pub fn run_log() {
  // The log checks its own checksums, and parsing every bulletin again would hold up the switch.
  wal.run_writer(write_snapshot, can_replay: _ => true)
}

// Runs until it's canceled.
pub fn keep_saving() { _ = tasks.all(keep_writing, watch_syncs, keep_trimming) }

// Returns whether everything has been saved.
pub fn finish() -> Bool {
  write(Shared.take_record())

  // After a failure, the log may refuse for some seconds even though the disk has been mended.
  last_try = Clock.monotonic() + retrying_at_stop
  while not tasks.limit_waits(longest_try_at_stop, save_the_rest) {
    if Clock.monotonic() >= last_try {
      Log.line("stopped without saving everything")
      return false
    }

    _ = tasks.sleep(retry_interval)
  }

  tasks.limit_waits(longest_try_at_stop, trim)
  true
}

fn save_the_rest() -> Bool {
  if Health.has_gap() { close_gap() }
  check_syncs()
}

fn keep_writing() {
  var next_idle_save = Clock.monotonic(), next_retry = Clock.monotonic()
  loop {
    record = Shared.take_record()
    now = Clock.monotonic()
    if record?.entries.is_empty() != true or now >= next_idle_save {
      write(record)
      next_idle_save = now + idle_save_interval
    }

    // A snapshot of a large state is costly, so on a failing disk, tries at one take a tenth of the
    // time at most.
    if Health.has_gap() and (now >= next_retry or not Health.has_failed()) {
      close_gap()
      next_retry = Clock.monotonic() + max(retry_interval, (Clock.monotonic() - now) * 9)
    }

    if journals.filled.wait(save_interval) is :canceled { return }
  }
}

// A record that can't be written is dropped, since the disk may stay full for days. So are all
// those after it, which would make no sense without it.
fn write(next: Record?) {
  if Health.has_gap() { return }
  record = next else return Health.set_gap(true)
  _ = wal.write(bytes.encode(record)) catch why {
    Health.set_gap(true)
    report_failure("{why}")
  }
}

// What happens during the snapshot waits in the journal, so nothing else may take records
// meanwhile.
fn close_gap() {
  if not wal.checkpoint_now() {
    if not tasks.is_canceled() { report_failure("a snapshot couldn't be written") }
    return
  }

  Health.set_gap(false)
  write(Shared.take_record())
}

fn keep_trimming() {
  while tasks.sleep(save_interval) is :woke { trim() }
}

// The log takes a snapshot by itself when it has grown, but can't tell that the exchange has
// shrunk.
fn trim() {
  Shared.forget_expired()
  if Health.has_shrunk(Shared.weight()) and not Health.has_gap() { _ = wal.checkpoint_now() }
}

fn watch_syncs() {
  while tasks.sleep(save_interval) is :woke { _ = check_syncs() }
}

// Waits for what has been written to reach the disk, and returns whether everything so far has.
fn check_syncs() -> Bool {
  if Health.has_gap() { return false }
  if not wal.wait_synced(wal.last_seq()) {
    if not tasks.is_canceled() { report_failure("the disk hasn't confirmed what was written") }
    return false
  }

  if Health.has_gap() { return false }
  if Health.set_failing(false) {
    Log.line("saving works again, and everything has been saved")
  }

  true
}

fn report_failure(why: LogLine) {
  if Health.set_failing(true) { Log.line("saving failed, and will be tried again: {why}") }
}

fn write_snapshot(checkpoint: wal.Checkpoint) -> Bool {
  // What the snapshot holds mustn't come again in a record after it.
  write(Shared.take_record())
  checkpoint.set_last_seq(wal.last_seq())
  Health.note_snapshot(Shared.weight())
  snapshot = Shared.snapshot()
  snapshot.each_record(record => {
    checkpoint.put(bytes.encode(record))
    if not checkpoint.yield_now() { fail NoAnswer {} }
  }) catch _ {
    return false
  }

  true
}
