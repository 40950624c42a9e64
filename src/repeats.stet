// Remembers which bulletins have been forwarded, so that a repeat can be dropped.
import ./bulletins { Fingerprint }
import ./shrinking { Peak }

// A heading names a day of the month, so from 28 days on it may belong to a new bulletin.
pub type Window = Duration where 1s <= it <= 648h

const max_remembered = 1_000_000

pub spec fn has_no_duplicates(peers: [Text]) -> Bool {
  every j in 0..peers.size {
    every i in 0..j { peers[i] != peers[j] }
  }
}

pub type Sighting {
  pub readonly at: MonotonicTime,  // when the bulletin first came

  // The peers that it was queued for, except those that may since have lost it.
  pub readonly had_by: Frozen<List<Text>>,
}

// A million bulletins go to only a few different lists of peers, so each list is kept once.
type Groups { lists: Map<List<Text>, Frozen<List<Text>>> = Map() }
  claim every peers: List<Text> {
    if @lists.get(peers) is some(kept) { kept.value == peers }
  }

fn Groups.share(edit self, peers: [Text]) -> Frozen<List<Text>> {
  claim result.value == peers

  if @lists.get(peers) is some(kept) { return kept }
  kept = Frozen.of(copy peers)
  @lists.put(kept.value, kept)
  kept
}

// The bulletins that are remembered, and who has had each.
pub type History {
  pub readonly sightings: Map<Fingerprint, Sighting> = Map(),
  pub readonly window: Window,
  pub readonly max_size: Size,

  // Oldest first. A bulletin that came again after its window is here once for each time.
  arrivals: Deque<(Fingerprint, MonotonicTime)> = Deque(),
  groups: Groups = Groups {},
  peak: Peak = Peak.new(),
}

pub fn History.new(window: Window, max_size: Size = max_remembered) -> History {
  History { window, max_size }
}

// The bulletin's earlier sighting, if that's still remembered.
pub fn History.recall(self, fingerprint: Fingerprint, now: MonotonicTime) -> read Sighting? {
  claim (result is not none)
    == (@sightings.get(fingerprint) is some(seen) and now - seen.at < @window)

  sighting = try @sightings.get(fingerprint)
  if now - sighting.at < @window { sighting } else { none }
}

// A repeat is a bulletin that's remembered, and that all of its recipients have had. `earlier` is
// what `recall` gives.
pub fn is_repeat(earlier: read Sighting?, recipients: [Text]) -> Bool {
  claim result == (earlier is some(seen) and every peer in recipients { seen.had_by.has(peer) })

  sighting = earlier else return false

  // The lists are usually the same, which is quick to see.
  sighting.had_by.value == recipients or recipients.all(peer => sighting.had_by.has(peer))
}

// A repeat doesn't restart the window, or a bulletin that's sent every hour would never be let
// through again.
pub fn History.record(edit self, fingerprint: Fingerprint, had_by: [Text], now: MonotonicTime) {
  claim @recall(fingerprint, now) is some(seen)
    and seen.had_by.value == had_by
    and seen.at == ((old self).recall(fingerprint, now)?.at else now)
  claim @window == old @window and @max_size == old @max_size

  // No other bulletin comes to be remembered, and none is forgotten early while there's room.
  claim every other: Fingerprint {
    if other != fingerprint and @sightings.has(other) {
      @sightings.get(other) == (old @sightings).get(other)
    }
  }

  claim every other: Fingerprint {
    if (old self).recall(other, now) is not none and not (old self).is_full() {
      @sightings.has(other)
    }
  }

  group = @groups.share(had_by)
  if @recall(fingerprint, now) is not none {
    @sightings[fingerprint].had_by = group
    return
  }

  // Forgetting up to two for each new one clears the old ones away, and keeps every change short.
  is_full = @is_full()
  @forget_oldest(now, is_forced: is_full)
  @forget_oldest(now, is_forced: false)
  @sightings.put(fingerprint, Sighting { at: now, had_by: group })
  @arrivals.push_back((fingerprint, now))
}

// Whether the peer would be given a resend of this remembered bulletin, if it asked for it.
pub spec fn History.is_owed(self, fingerprint: Fingerprint, peer: Text) -> Bool {
  @sightings.get(fingerprint) is some(seen) and not seen.had_by.has(peer)
}

// A bulletin that has been forgotten needs no mark, since its next copy is new to every peer.
pub fn History.mark_missed(edit self, lost: [Fingerprint], peer: Str) {
  claim was_marked(old self, self, lost, peer)

  for at, fingerprint in lost {
    invariant was_marked(old self, self, lost[..at], peer)

    if edit @sightings.get(fingerprint) is some(sighting) {
      sighting.had_by = @groups.share(sighting.had_by.filter(name => name != peer))
    }
  }
}

// Whether the peer came to be owed those of `lost` that are remembered, and nothing else changed.
spec fn was_marked(earlier: History, later: History, lost: [Fingerprint], peer: Str) -> Bool {
  later.window == earlier.window
    and (every fingerprint: Fingerprint {
      later.sightings.get(fingerprint)?.at == earlier.sightings.get(fingerprint)?.at
    })
    and every fingerprint: Fingerprint, name: Text {
      later.is_owed(fingerprint, name)
        == (earlier.is_owed(fingerprint, name)
          or (name == peer and lost.has(fingerprint) and earlier.sightings.has(fingerprint)))
    }
}

// The new window applies only to bulletins that the old one still covers.
pub fn History.set_window(edit self, window: Window, now: MonotonicTime) {
  claim @window == window

  @forget_expired(now)
  @window = window
}

pub fn History.forget_expired(edit self, now: MonotonicTime) {
  while @arrivals.first() is some((_, at)) and now - at >= @window {
    @forget_oldest(now, is_forced: false)
  }
}

// Oldest first.
pub fn History.each<E>(self, visit: fn(Fingerprint, Sighting) fails E) fails E {
  for (fingerprint, at) in @arrivals {
    if @sightings.get(fingerprint) is some(sighting) and sighting.at == at {
      visit(fingerprint, sighting)
    }
  }
}

// This includes those whose time has run out, until they're cleared away.
pub fn History.size(self) -> Size { @arrivals.size }

pub fn History.is_full(self) -> Bool { @arrivals.size >= @max_size }

fn History.forget_oldest(edit self, now: MonotonicTime, is_forced: Bool) {
  (fingerprint, at) = @arrivals.first() else return
  if now - at < @window and not is_forced { return }
  if @sightings.get(fingerprint)?.at == at { @sightings.swap_remove(fingerprint) }
  @arrivals.pop_front()
  if @peak.has_fallen_to(@arrivals.size) {
    @arrivals.shrink_to_fit()
    @sightings.shrink_to_fit()
  }
}
