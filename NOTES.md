# Notes

## Open questions about the spec
None.

## Rules that must always hold
1. A peer is sent only whole bulletins, byte for byte as they came: never a fragment, and never two
   run together. Setting `stale_seconds` never makes a stop cut one short.
2. A wrong or garbled length costs only its own message. The sound ones after it are still forwarded.
3. A peer isn't sent a remembered bulletin twice, whatever its sequence number, unless its own
   connection broke. One peer's break never gives another a second copy. With `--data`, a restart
   gives a second copy only in these ways, which count as breaks: a crash before the acknowledgment
   was saved, a stop that resets the peer, and a resend of one that "may not arrive".
4. A bulletin with a new heading or a new text is never dropped as a repeat, so a new correction or
   amendment gets through.
5. A bulletin goes to just the peers whose patterns ask for it, and a correction goes wherever its
   original does.
6. A slow or absent peer holds up nobody else, and gets what's waiting for it in order, less any that
   goes stale. A peer that keeps up misses nothing on a settled connection, however many senders send
   at once. The exception is a shortage of memory: new bulletins are then turned away, whichever peers
   they're for, so absent peers' backlogs can shut out a healthy one.
7. A resend reaches a peer that asks for that bulletin and was never sent it, whatever stops or crashes
   came between. It also reaches one that may have lost it to a reset, within README.md's limit of 8 MiB,
   or for which it was given up or dropped as stale. It never queues one that's already waiting.
8. Nothing is dropped as stale before its time, or for a peer without `stale_seconds`, and no correction
   or amendment ever is.
9. With `--data`, a waiting bulletin still reaches its peer, whole and in order, after a stop or a
   crash, within README.md's limits, unless it goes stale. Damaged bytes are never sent. A start that
   fails, for any reason, loses nothing that was saved.
10. Running short of memory never ends the switch, or loses a bulletin that's waiting. What the switch
    saved under a memory limit starts under that limit, with the same peers, whatever their
    `stale_seconds`.

## Other rules

### Senders and their messages
- A sender may have several connections, and none is closed for being silent. There's room for one per
  4 MB of the memory limit, if open files allow. After that new ones are turned away, which is logged.
- A connection that begins as HTTP, TLS or STUN does is closed, so a web page can't inject bulletins.
- A message with a wrong length is dropped, even if it has its start and its end. The switch doesn't hang
  up when it loses synchronization, though the procedure has a receiver do so.
- A message with a right length and a malformed starting line or heading is dropped. Only the
  heading's shape is checked, so a day of 32 passes.
- A binary or fax message's length is trusted, and the rest of it is awaited for two seconds. If it's
  later than that, doesn't end in CR CR LF ETX, or seems to run over another message, it's searched for
  sound messages as damage is, and any that's found in its data is forwarded. The two seconds include the
  time that the switch spends on other senders, so in a heavy burst that can happen to a prompt one too.
- A sound text message is lost inside a binary one's length only if the message before it has lost its
  end, the one after it has lost its start, and the binary length happens to fit.

### Repeats
- Texts are compared byte for byte. An exact repeat of a correction is a repeat like any other.
- A forgotten bulletin's next copy is new for every peer, even one that still has the old copy waiting.
  Waiting bulletins expire only by `stale_seconds`.
- A repeat needs no room, so it doesn't get its sender reset when memory is short.

### Peers
- A center that both sends and is a peer gets its own bulletins back, unless its `except` names them.
- A peer that checks sequence numbers will see gaps, since it gets the senders' own.
- A dial that gets no answer at all is kept up for ten seconds, and the next begins a quarter of a second
  later.
- A new connection has to last half a second before it's used. What a peer writes back is ignored. If
  it closes its sending side, it has hung up, so one that always does that is sent nothing. A write
  that's under way is finished first.
- A peer has closed in good order if, a tenth of a second after it closes its sending side, no reset
  has followed and it has acknowledged everything. Any other end but a stop counts as a reset.
- After a break, a peer may have had part of a bulletin that's sent again, or all of it if an
  acknowledgment was lost.
- A peer that stops reading is never hung up on. Its outbox just fills.
- An outbox takes a bulletin as long as it's under its limit, so it can go over by one message, and
  by what's put back after a connection breaks.
- The three breaks after which an overlong bulletin is given up are counted afresh for each copy, and at
  each start. One that comes as soon as the peer has read the length may not be counted. A bulletin within
  the procedure's 15,000 bytes is tried for ever, and the rest wait.

### At a stop
- A sender is read for three and a half seconds at most, and is then hung up on. A half-sent bulletin is
  lost, as is what it had written and the switch hadn't read, and the log can't count that.
- After that, peers have three seconds to take what's waiting. The write that's then under way is
  finished, so that the circuit ends between two bulletins, and the number left unsent is logged.
- If that write can't be finished in half a second, because the peer is stuck and the system won't
  hold the rest, the peer is reset. That's logged, and all that it hadn't acknowledged counts as unsent.
- Bulletins that were sent and not acknowledged are logged as ones that "may not arrive". The system goes
  on delivering them, unless the peer writes back or stays stuck for minutes.

### With `stale_seconds`
- The setting may have a fraction, as `remember_seconds` may. `null` is a mistake.
- A resend has a wait of its own, and a repeat doesn't extend one.
- A correction or amendment keeps its room in the outbox, even if its original was dropped.
- A crash loses the count of drops that wasn't logged yet.

### With `--data`
- A crash leaves nothing in doubt.
- A peer that's gone from the configuration loses its backlog. What a peer did have stays remembered, in
  case it asks again or comes back, and what was dropped from its backlog counts as missed.
- A change of the date while the switch runs counts for nothing.
- A new `remember_seconds` applies to the bulletins that are still remembered. A longer one doesn't bring
  back a bulletin whose old time ran out during the stop.
- A longer `stale_seconds`, or none, keeps what the old one would have dropped during the stop.
- Bulletins that were saved before there was `stale_seconds` begin their wait only at a start that succeeds.
