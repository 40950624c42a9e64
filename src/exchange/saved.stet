// What an exchange with a data folder starts from, and gives to be saved.
part of exchange

// An exchange that goes on from `saved`, and has a journal. `changes` are those that this start has
// made to `saved`, and that aren't in the folder yet.
pub fn Exchange.restored(
  peers: [Peer],
  capacity: Capacity,
  take saved: Saved,
  changes: [Entry],
) -> Exchange {
  proved require has_distinct_names(peers)
  claim result.capacity == capacity and identical(result.history, (old saved).history)

  // Each peer's whole backlog is waiting, in order, however small the outboxes now are.
  claim every peer in peers {
    result.outboxes.get(peer.name) is some(outbox)
      and outbox.contents == (old saved).backlogs.of_peer(peer.name)
      and outbox.stale_limit == peer.stale_limit
  }

  clock_lead = saved.time - Clock.monotonic()  // first, since filling the outboxes can take seconds

  // Each list is trimmed to what it holds, since budget.stet leaves a start no room for more.
  var filled = Map<Text, Outbox>()
  for peer in peers {
    var outbox = Outbox.new(peer.stale_limit)
    outbox.put_back(saved.backlogs.of_peer(peer.name))
    outbox.shrink_to_fit()
    filled.put(peer.name, outbox)
  }

  saved.backlogs.shrink_to_fit()
  Exchange {
    outboxes: filled,
    capacity,
    history: take saved.history,
    journal: Journal.new(take saved.backlogs, changes),
    clock_lead,
  }
}

pub fn Exchange.is_saved(self) -> Bool { @journal is not none }

// A rough measure, in bytes, of what's waiting and remembered.
pub fn Exchange.weight(self) -> Int {
  var total = @history.sightings.size * records.sighting_size
  for _, outbox in @outboxes { total += outbox.tally.bytes }

  total
}

// What has happened since this was last called, or none if there was no room to note it all.
pub fn Exchange.take_record(edit self) -> Record? {
  now = @now()
  edit journal = @journal else panic("only an exchange with a journal is saved")
  Record { entries: try journal.take_unsaved(), time: records.reading(now), date: Clock.now() }
}

// This copies the lists, and shares the bulletins.
pub fn Exchange.snapshot(self) -> Saved {
  journal = @journal else panic("only an exchange with a journal is saved")
  Saved { backlogs: journal.backlogs, history: @history, time: @now(), date: Clock.now() }
}
