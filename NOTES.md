# Notes

## Open questions about the spec
None.

## Rules that must always hold
1. A peer is sent only whole bulletins, byte for byte as they came: never a fragment, and never two
   run together.
2. A wrong or garbled length costs only its own message. The sound ones after it are still forwarded.
3. A peer isn't sent a remembered bulletin twice, whatever its sequence number, unless its own
   connection broke. One peer's break never gives another a second copy. With `--data`, a restart
   gives a second copy only in these ways, which count as breaks: a crash before the acknowledgment
   was saved, a stop that resets the peer, and a resend of one that "may not arrive".
4. A bulletin with a new heading or a new text is never dropped as a repeat, so a new correction or
   amendment gets through.
5. A bulletin goes to just the peers whose patterns ask for it, and a correction goes wherever its
   original does.
6. A slow or absent peer holds up nobody else, and gets what's waiting for it in order.
7. A peer that keeps up misses nothing on a settled connection, however many senders send at once.
8. A bulletin that a peer may have lost to a reset, within README.md's limit of 8 MiB, or that was
   given up or dropped as stale for it, reaches it when it's sent again. A resend never queues one that's
   already waiting for that peer.
9. With `--data`, a waiting bulletin still reaches its peer, whole and in order, after a stop or a
   crash, within README.md's limits, unless it goes stale. Damaged bytes are never sent.
10. No stop or crash makes a resend pass over a peer that asks for that bulletin and was never sent it,
    unless it's already waiting.
11. A start that fails, for any reason, loses nothing that was saved.
12. Nothing is dropped as stale before its time, or for a peer without `stale_seconds`.
13. What isn't dropped as stale still arrives in order.
14. Running short of memory never ends the switch, or loses a bulletin that's waiting.
15. What the switch saved under a memory limit starts under that limit, with the same peers, whatever
    their `stale_seconds`.
16. No correction or amendment is ever dropped as stale.
17. Setting `stale_seconds` never makes a stop cut a bulletin short.

## Other rules
- The sequence number is forwarded unchanged, so a peer that checks the numbers will see gaps.
- A message with a wrong length is dropped, even if it has its start and its end.
- The procedure has a receiver hang up when it loses synchronization. The spec asks the switch to
  carry on, so it doesn't.
- The procedure limits text bulletins to 15,000 bytes. The switch allows them what it allows binary,
  but a peer may hang up on one. So one over that limit is given up for a peer, and logged, when three
  of its connections have broken on it. It then counts as missed by that peer, and a new copy has three
  breaks of its own. One within the limit is tried for ever, and the rest wait.
- A message with a right length and a malformed starting line or heading is dropped. Only the
  heading's shape is checked, so a day of 32 passes.
- Texts are compared byte for byte. An exact repeat of a correction is a repeat like any other.
- The time that a bulletin is remembered runs from its first arrival, and a repeat doesn't extend it.
  At most a million are remembered, and after that the oldest is forgotten early.
- A forgotten bulletin's next copy is new for every peer, even one that still has the old copy waiting.
  Waiting bulletins expire only by `stale_seconds`.
- A center that both sends and is a peer gets its own bulletins back, unless its `except` names them.
- A sender may have several connections, and none is closed for being silent. There's room for one per
  4 MB of the memory limit, if open files allow. After that new ones are turned away, which is logged.
- Near the process's memory limit, a sender whose bulletin doesn't fit is reset, and loses what it had
  on its way. That's logged, and the switch carries on. It holds for a correction too, and whichever
  peers it's for, so absent peers' backlogs can then shut out a healthy one, despite rules 6 and 7. A
  repeat needs no room, and is just dropped.
- A connection that begins as HTTP, TLS or STUN does is closed, so a web page can't inject bulletins.
- A binary or fax message's length is trusted, and the rest of it is awaited for two seconds. If it's
  later than that, doesn't end in CR CR LF ETX, or seems to run over another message, it's searched for
  sound messages as damage is, and any that's found in its data is forwarded. The two seconds include the
  time that the switch spends on other senders, so in a heavy burst that can happen to a prompt one too.
- A text message inside a binary one's length is taken for data only if no ETX comes just before it,
  and no starting line after it. So a sound one is lost there only if the message before it has lost
  its end, the one after it has lost its start, and the binary length happens to fit.
- A peer that's down is dialed again at least every five seconds. A dial that gets no answer at all
  is kept up for ten, and the next begins a quarter of a second later.
- A new connection has to last half a second before it's used. What a peer writes back is ignored. If
  it closes its sending side, it has hung up, so one that always does that is sent nothing. A write
  that's under way is finished first.
- A peer has closed in good order if, a tenth of a second after it closes its sending side, no reset
  has followed and it has acknowledged everything. Any other end but a shutdown counts as a reset.
- After a break, a peer is sent again each bulletin that its system hadn't wholly acknowledged. So it
  may have had part of one, and gets a second copy if an acknowledgment was lost.
- A peer that stops reading is never hung up on. Its outbox just fills.
- An outbox takes a bulletin as long as it's under its limit, so it can go over by one message, and
  by what's put back after a connection breaks.
- A correction or amendment misses a peer whose reserve for them is full too, and that's logged.
- At shutdown, a sender is read only until the switch has caught up with it, and for three and a half
  seconds at most, and is then hung up on. A half-sent bulletin is lost, as is what it had written and the
  switch hadn't read, and the log can't count that.
- After that, peers have three seconds to take what's waiting. The write that's then under way is
  finished, so that the circuit ends between two bulletins, and the number left unsent is logged.
- If that write can't be finished in half a second, because the peer is stuck and the system won't
  hold the rest, the peer is reset. That's logged, and all that it hadn't acknowledged counts as unsent.
- At shutdown, bulletins that were sent and not acknowledged are logged as ones that "may not arrive".
  The system goes on delivering them, unless the peer writes back or stays stuck for minutes.

### With `stale_seconds`
- A copy's wait runs from when it was queued for that peer, and a break doesn't start it again. Once it
  has waited that long it's dropped within a second, whether the peer is up or down, up to the size that
  README.md gives.
- A correction or amendment waits as it would without the setting, through breaks and restarts. It keeps
  its place and its room, even if its original was dropped. Those ahead of it and behind it still go stale.
- A dropped bulletin counts as missed, unless a later copy is waiting for that peer. A resend has a wait
  of its own, and a repeat doesn't extend one. Until the moment of the drop, a resend is still a repeat.
- What the system has already taken for a peer can't be called back, and nor can the one bulletin that
  a write has reached. Those arrive however late, unless the connection breaks.
- The first drop is logged at once, then at most one line a minute for each peer, and the rest at a stop.
  A crash loses the count that wasn't logged yet.
- The setting may have a fraction, as `remember_seconds` may. `null` is a mistake.

### With `--data`
- After a stop, a peer gets what was left unsent, in order, ahead of new bulletins. Those that "may not
  arrive" aren't sent again, but count as missed. A stop that resets a peer leaves bulletins in doubt,
  and logs them, as any reset does.
- After a crash or a power failure, the switch is as it stood at one moment in its last second. Each
  peer is sent what it hadn't acknowledged by then, and the crash leaves nothing in doubt.
- A peer is known by its name. Waiting bulletins that it no longer asks for are dropped, as are all
  those of a peer that's gone, and it hasn't had them. What it did have stays remembered, in case it
  asks again or comes back.
- A resend goes to just the peers that ask for it now, and haven't had it or count as having missed it.
- A smaller `outbox_bytes` drops nothing.
- Time spent stopped counts toward `remember_seconds` and `stale_seconds`, by the system's date, or as
  none if that has gone backward. A change of the date while the switch runs counts for nothing.
- A new `remember_seconds` applies to the bulletins that are still remembered. A longer one doesn't bring
  back a bulletin whose old time ran out during the stop.
- The `stale_seconds` that's set at the start applies to all that's waiting, so a longer one, or none,
  keeps what the old one would have dropped during the stop. Those that are stale at the start count as
  restored, and are dropped before the switch listens.
- Bulletins that were saved before there was `stale_seconds` begin their wait at the first start that
  succeeds with a version that has it.
- A folder that can't be used, is in use or is damaged is named, and the switch exits with code 1 before
  it listens. A write that a crash cut short isn't damage.
- If saving fails later, that's logged once and forwarding goes on. The switch saves everything when it
  can, and logs that too. A stop that can't save exits with code 1.
- If memory is too short to save what peers have in doubt as a record, a snapshot saves it. A crash
  before that's written loses all since the resets, and so may lose more than the last second.
- The folder's size follows what's waiting and remembered, and not all past traffic.
- The breaks on an overlong bulletin are counted afresh at each start.
