// Brings what was saved up to date with the time and the configuration. That's done in memory, and
// only reaches the folder once the switch is listening.
import ./configuration { Configuration }
import ./exchange { Exchange }
import ./records { Entry, Saved }

// Also returns the lines to log, once the start has succeeded.
pub fn restore(take saved: Saved, config: Configuration) -> (Exchange, List<LogLine>) {
  saved.time += time_stopped(saved.date, Clock.now())
  changes: List<Entry> = [:window_set(config.repeat_window, records.reading(saved.time))]
  for change in changes { saved.apply(change) }

  var lines = List<LogLine>()
  for peer in config.peers {
    restored = saved.backlogs.size(peer.name)
    if restored > 0 {
      lines.push("peer {peer.name}: bulletins restored: {restored}")
    }
  }

  (Exchange.restored(config.peer_names(), config.outbox_bytes, saved, changes), lines)
}

fn time_stopped(last_saved: Moment, today: Moment) -> Duration {
  // A date that has gone backward can't make a bulletin younger.
  claim result == if today >= last_saved { today - last_saved } else { 0s }

  max(today - last_saved, 0s)
}
