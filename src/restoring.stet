// Builds the exchange from what was saved.
import ./configuration { Configuration }
import ./exchange { Exchange }
import ./records { Saved }

// Also returns the lines to log, once the start has succeeded.
pub fn restore(take saved: Saved, config: Configuration) -> (Exchange, List<LogLine>) {
  var lines = List<LogLine>()
  for peer in config.peers {
    restored = saved.backlogs.size(peer.name)
    if restored > 0 {
      lines.push("peer {peer.name}: bulletins restored: {restored}")
    }
  }

  (Exchange.restored(config.peer_names(), config.outbox_bytes, config.repeat_window, saved), lines)
}
