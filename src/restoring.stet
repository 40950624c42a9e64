// Brings what was saved up to date with the time and the configuration. That's done in memory, and
// only reaches the folder once the switch is listening.
import ./bulletins { Bulletin }
import ./configuration { Configuration }
import ./exchange { Exchange }
import ./records { Entry, Saved }
import ./sweeping

// Returns the exchange, and what to log once the start has succeeded.
pub fn restore(take saved: Saved, config: Configuration) -> (Exchange, List<LogLine>) {
  saved.time += time_stopped(saved.date, Clock.now())
  now = records.reading(saved.time)
  var changes: List<Entry> = [:old_waits_begun(now), :window_set(config.repeat_window, now)]
  var lines = List<LogLine>()
  for peer in saved.backlogs.peers() {
    backlog = saved.backlogs.of_peer(peer).map(queued => queued.bulletin)
    dropped = unwanted(backlog, peer, config)
    kept = backlog.size - dropped.size
    if kept > 0 { lines.push("peer {peer}: bulletins restored: {kept}") }
    if not dropped.is_empty() {
      lines.push("peer {peer}: saved bulletins that it no longer asks for: {dropped.size}")
      changes.push(:dropped(peer, dropped.map(bulletin => bulletin.fingerprint)))
    }
  }

  for change in changes { saved.apply(change) }

  var restored = Exchange.restored(config.peers, config.outbox_bytes, saved, changes)
  sweeping.catch_up(edit restored, config.peers)
  (restored, lines)
}

// The bulletins that this peer no longer asks for, which is all of them if it's gone.
fn unwanted(
  backlog: [Frozen<Bulletin>],
  name: Str,
  config: Configuration,
) -> List<Frozen<Bulletin>> {
  claim every bulletin: Frozen<Bulletin> {
    result.has(bulletin)
      == (backlog.has(bulletin) and not config.recipients(bulletin.heading).has(name))
  }

  peer = config.peers.first_where(peer => peer.name == name) else return copy backlog
  backlog.filter(bulletin => not peer.selection.includes(bulletin.heading))
}

fn time_stopped(last_saved: Moment, today: Moment) -> Duration {
  // A date that has gone backward can't make a bulletin younger.
  claim result == if today >= last_saved { today - last_saved } else { 0s }

  max(today - last_saved, 0s)
}
