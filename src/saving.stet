// Keeps the exchange in the data folder, as a snapshot and a log of what has happened since.
// Forwarding never waits for it.
import bytes
import cli
import shared_state
import tasks
import server/wal
import ./exchange { Shared }
import ./records { Record, Saved }

const save_interval = 100ms

// An idle switch still saves the time, so that after a crash it's known how long it had run.
const idle_save_interval = 500ms

// Locks the folder, and reads it into `saved`. If it can't, it logs why and returns none.
pub fn open(folder: cli.File, edit saved: Saved) -> wal.Writer? {
  wal.open(folder.path(), "switch", record => saved.replay(record)) catch why {
    Log.line("can't use the data folder {folder}: {why}")
    return none
  }
}

// Syncs the log, and replaces it with a snapshot when it has grown. It has to be canceled last.
pub fn run_log() {
  // The log checks its own checksums, and parsing every bulletin again would hold up the switch.
  wal.run_writer(write_snapshot, can_replay: _ => true)
}

// Runs until it's canceled.
pub fn keep_saving() {
  var last_saved = MonotonicTime.distant_past()
  loop {
    record = take_record()
    if not record.entries.is_empty() or Clock.monotonic() - last_saved >= idle_save_interval {
      write(record)
      last_saved = Clock.monotonic()
    }

    if tasks.sleep(save_interval) is not :woke { return }
  }
}

// Returns whether everything has been saved.
pub fn finish() -> Bool {
  write(take_record())
  wal.wait_synced(wal.last_seq())
}

fn take_record() -> Record {
  shared_state.change(Shared, (state, _) => state.take_record())
}

fn write(record: Record) {
  _ = wal.write(bytes.encode(record)) catch why {
    Log.line("can't save: {why}")
    tasks.quit(1)
  }
}

fn write_snapshot(checkpoint: wal.Checkpoint) -> Bool {
  // What the snapshot holds mustn't come again in a record after it.
  write(take_record())
  checkpoint.set_last_seq(wal.last_seq())
  snapshot = shared_state.read(Shared, state => state.snapshot())
  snapshot.each_record(record => {
    checkpoint.put(bytes.encode(record))
    if not checkpoint.yield_now() { fail NoAnswer {} }
  }) catch _ {
    return false
  }

  true
}
