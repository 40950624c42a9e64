import fake_net

// Breaks every simulated connection. Silencing those to a peer's port first makes them keep their
// counts of unacknowledged bytes, as Linux does. A simulated reset alone would clear them.
pub fn break_connections(peer_port: Int) {
  _ = fake_net.silence_connections(peer_port)
  fake_net.reset_connections()
}
