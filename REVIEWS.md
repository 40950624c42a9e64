# Reviews

## 2027-01-06, at 0767438

One bug was found. Everything below was seen in the built switch, on real sockets.

### Bug: large stale backlogs cost peers new bulletins and resends

**Input.** Ten peers ask for `*` and are down, with `--data` and the default `outbox_bytes`.

1. Send 335,544 different bulletins of 100 bytes, prefix included, which just fills each outbox.
2. Stop, and wait ten seconds. Give each peer `"stale_seconds": 2`.
3. Start, with all ten peers up and reading.
4. Two seconds after `listening on`, when all ten are logged as connected, resend the last bulletin of
   step 1, and send a new correction, `SAUK31 EGRR 061200 CCA`.

**The right answer.** Each peer gets both. The whole backlog was stale at the start, so by NOTES.md it's
dropped within a second, and the first drop is logged at once. A resend then reaches the peers (rule 8),
and a connected peer that keeps up misses nothing (rule 7).

**What it did.** No peer got either. The resend was logged as `dropped a repeat`, and the correction was
itself dropped as stale, though the peers were connected and had been sent nothing. The first line about
drops came after 5.6 s, and counted 335,545.

It grows with the number of peers, and with the number of bulletins. Each row is one run, and the two
rows with 100 bytes, 10 seconds and several peers gave the same answers in a second.

| Peers | Bytes in a bulletin | `stale_seconds` | First drop logged | Resend | New correction |
|-|-|-|-|-|-|
| 1 | 100 | 10 | within 2 s | arrived | arrived |
| 10 | 1,024 | 10 | within 2 s | arrived | arrived |
| 10 | 100 | 10 | 5.1 s | **lost** | arrived |
| 10 | 100 | 2 | 5.6 s | **lost** | **lost** |
| 20 | 100 | 5 | 11 s | **lost** | **lost** |
| 30 | 100 | 10 | 20 s | **lost** | **lost** |

With 30 peers, a SIGTERM half a second after the start took 22 s, where README.md says about seven.

### For the owner to decide

These are named in README.md or NOTES.md, or are a library's way, so they aren't counted as bugs.

1. **A stop cuts off a sender that's still sending.** NOTES.md says that it's read for three and a half
   seconds, but reading ends as soon as the switch has caught up. A sender that wrote a bulletin every
   millisecond wrote 279 more before it saw an error. None arrived, and the log said `0 bytes left over`.
   A bulletin that was half sent was lost too. Should the switch wait, or the note change?
2. **A peer can keep a wrong report and miss its correction.** One that had the original, and was then
   down for longer than its `stale_seconds`, never got the CCA. The log gives only a count, so nobody
   knows what to ask for again. A correction also misses a peer whose reserve is full, which is logged by
   heading. SPEC.md says that a new correction always gets through. Should corrections go stale?
3. **Two losses can't be mended by a resend.** A stuck peer reset its connection just after the switch
   had stopped. The 126 bulletins that it had acknowledged and not read were in no count in the log, and
   their resend was a repeat. And a reset while the switch runs reopens only the last 8 MiB, which was
   8,192 of 9,000 bulletins.
4. **A short `stale_seconds` can run out before the next dial,** which may be five seconds off. With 2, a
   peer missed 5 of the 12 bulletins that were sent after it was listening again.
5. **A stuck peer still gets old weather first.** With 10 seconds, it got over 400 bulletins of 1,000
   bytes four minutes late, which the system had already taken.
6. **A data folder that's removed, or replaced by a copy, while in use wasn't saved to again,** even with
   a usable folder in its place. That was logged, and the stop exited with code 1, but the unsaved
   bulletins were lost. Moving the same folder away and back did recover.
7. **There's no way back to the version before `stale_seconds`** that keeps the backlog. It refuses the
   folder, with exit code 1.
8. **Two kinds of damage are forwarded.** One is the start of a bulletin joined to the end of another, if
   the length comes out right. The other is a text message inside a binary one that stalls for over two
   seconds.

### Also tried, with nothing wrong

- **Reading:** 30,000 messages split at random, among them wrong and garbled lengths, cut ones, binary and
  fax. Lengths of 500,000 and 500,001, 10 MB of nested prefixes, and first bytes that resemble HTTP or TLS.
- **Callers:** a stranger, 50 senders at once with outboxes as small as one byte, a peer that floods the
  switch with input, one stuck for four minutes, an overlong bulletin, and the switch as its own peer.
- **Staleness:** the ticket's cases 1 to 5, 7 and 8, odd values of the setting, slow peers, the log's
  counts over four minutes, and a folder from the last version, after a stop, a kill and a failed start.
- **Saving:** each file removed, emptied, cut and altered, a link to the folder, two switches on it, writes
  that fail and then work, and a kill with 1,100,000 small bulletins or 750 MB of large ones waiting.
- **All together:** 16 random runs of stalls, resets, stops, kills and staleness. One resend then left no
  peer short. Earlier runs did leave a peer short, but they could reset it after the switch had stopped,
  as in gap 3, and gave the resend only eight seconds. Which of those was the cause wasn't isolated.

Power failures and changes of the date weren't tried.
