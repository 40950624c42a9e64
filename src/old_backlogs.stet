// What only the data folders of earlier versions need. records.stet has their entries.
part of backlogs

// The time of a copy that was saved without one, until `begin_waits`.
const not_yet = MonotonicTime.distant_future()

pub fn Backlogs.add_untimed(edit self, bulletin: Frozen<Bulletin>, peers: [Text]) {
  @add(Queued { bulletin, at: not_yet }, peers)
}

// The copies that have no time yet are older than any that have one.
pub fn Backlogs.begin_waits(edit self, now: MonotonicTime) {
  var begun = Map<Int, Frozen<Held>>()  // by serial number, so that backlogs still share them
  for peer in @peers() {
    edit queue = @queues[peer]
    var place = 0
    while edit queue.get(place) is some(held) and held.queued.at == not_yet {
      timed = Held {
        serial: held.serial,
        queued: Queued { bulletin: held.queued.bulletin, at: now },
      }

      held = copy begun.get_or_insert(timed.serial, Frozen.of(timed))
      place += 1
    }
  }
}

// Removes the `count` copies that have `left` newer ones behind them, even corrections and
// amendments.
pub fn Backlogs.remove_run(edit self, peer: Str, count: Size, left: Size) {
  require count + left <= @size(peer)

  edit queue = @queues.get(peer) else return
  place = queue.size() - left - count
  for _ in 0..count { queue.remove(place) }
}
