# Reviews

## 2027-01-06, at 0767438

One bug was found. Everything below was seen in the built switch, on real sockets.

### Bug: large stale backlogs cost peers new bulletins and resends

**Input.** Ten peers ask for `*` and are down, with `--data` and the default `outbox_bytes`.

1. Send 335,544 different bulletins of 100 bytes, prefix included, which just fills each outbox.
2. Stop, and wait ten seconds. Give each peer `"stale_seconds": 2`.
3. Start, with all ten peers up and reading.
4. Two seconds after `listening on`, when all ten are logged as connected, resend the last bulletin of
   step 1, and send a new correction, `SAUK31 EGRR 061200 CCA`.

**The right answer.** Each peer gets both. The whole backlog was stale at the start, so by NOTES.md it's
dropped within a second, and the first drop is logged at once. A resend then reaches the peers (rule 8),
and a connected peer that keeps up misses nothing (rule 7).

**What it did.** No peer got either. The resend was logged as `dropped a repeat`, and the correction was
itself dropped as stale, though the peers were connected and had been sent nothing. The first line about
drops came after 5.6 s, and counted 335,545.

It grows with the number of peers, and with the number of bulletins. Each row is one run, and the two
rows with 100 bytes, 10 seconds and several peers gave the same answers in a second.

| Peers | Bytes in a bulletin | `stale_seconds` | First drop logged | Resend | New correction |
|-|-|-|-|-|-|
| 1 | 100 | 10 | within 2 s | arrived | arrived |
| 10 | 1,024 | 10 | within 2 s | arrived | arrived |
| 10 | 100 | 10 | 5.1 s | **lost** | arrived |
| 10 | 100 | 2 | 5.6 s | **lost** | **lost** |
| 20 | 100 | 5 | 11 s | **lost** | **lost** |
| 30 | 100 | 10 | 20 s | **lost** | **lost** |

With 30 peers, a SIGTERM half a second after the start took 22 s, where README.md says about seven.

### For the owner to decide

These are named in README.md or NOTES.md, or are a library's way, so they aren't counted as bugs.

1. **A stop cuts off a sender that's still sending.** NOTES.md says that it's read for three and a half
   seconds, but reading ends as soon as the switch has caught up. A sender that wrote a bulletin every
   millisecond wrote 279 more before it saw an error. None arrived, and the log said `0 bytes left over`.
   A bulletin that was half sent was lost too. Should the switch wait, or the note change?
2. **A peer can keep a wrong report and miss its correction.** One that had the original, and was then
   down for longer than its `stale_seconds`, never got the CCA. The log gives only a count, so nobody
   knows what to ask for again. A correction also misses a peer whose reserve is full, which is logged by
   heading. SPEC.md says that a new correction always gets through. Should corrections go stale?
3. **Two losses can't be mended by a resend.** A stuck peer reset its connection just after the switch
   had stopped. The 126 bulletins that it had acknowledged and not read were in no count in the log, and
   their resend was a repeat. And a reset while the switch runs reopens only the last 8 MiB, which was
   8,192 of 9,000 bulletins.
4. **A short `stale_seconds` can run out before the next dial,** which may be five seconds off. With 2, a
   peer missed 5 of the 12 bulletins that were sent after it was listening again.
5. **A stuck peer still gets old weather first.** With 10 seconds, it got over 400 bulletins of 1,000
   bytes four minutes late, which the system had already taken.
6. **A data folder that's removed, or replaced by a copy, while in use wasn't saved to again,** even with
   a usable folder in its place. That was logged, and the stop exited with code 1, but the unsaved
   bulletins were lost. Moving the same folder away and back did recover.
7. **There's no way back to the version before `stale_seconds`** that keeps the backlog. It refuses the
   folder, with exit code 1.
8. **Two kinds of damage are forwarded.** One is the start of a bulletin joined to the end of another, if
   the length comes out right. The other is a text message inside a binary one that stalls for over two
   seconds.

### Also tried, with nothing wrong

- **Reading:** 30,000 messages split at random, among them wrong and garbled lengths, cut ones, binary and
  fax. Lengths of 500,000 and 500,001, 10 MB of nested prefixes, and first bytes that resemble HTTP or TLS.
- **Callers:** a stranger, 50 senders at once with outboxes as small as one byte, a peer that floods the
  switch with input, one stuck for four minutes, an overlong bulletin, and the switch as its own peer.
- **Staleness:** the ticket's cases 1 to 5, 7 and 8, odd values of the setting, slow peers, the log's
  counts over four minutes, and a folder from the last version, after a stop, a kill and a failed start.
- **Saving:** each file removed, emptied, cut and altered, a link to the folder, two switches on it, writes
  that fail and then work, and a kill with 1,100,000 small bulletins or 750 MB of large ones waiting.
- **All together:** 16 random runs of stalls, resets, stops, kills and staleness. One resend then left no
  peer short. Earlier runs did leave a peer short, but they could reset it after the switch had stopped,
  as in gap 3, and gave the resend only eight seconds. Which of those was the cause wasn't isolated.

Power failures and changes of the date weren't tried.

## 2027-01-07, at a92da98

This looked where the last review didn't: at memory limits, many peers, the configuration, signals and the
log. Three bugs were found, all in the built switch, on real sockets. The code hasn't changed since the last
review, so its bug stands too.

Unless a line says otherwise, peers ask for `*`, the settings are the defaults, and the bulletins all differ
and have 100 bytes, prefix included. The memory limit was set by `STET_MEMORY`. Stet's manual says that a
container's limit acts the same way.

### Bug 1: near its memory limit the whole switch panics, and without `--data` every backlog is lost

**Input.** `STET_MEMORY=512M`, and no `--data`. Ten peers are down, and an eleventh is up and reading.

1. Send bulletins until the sender is reset for lack of memory, which was after 524,289.
2. Two seconds later, have the eleventh peer reset its connection.

**The right answer.** NOTES.md says that near the limit a sender is reset, "and the switch carries on". So
it logs the bulletins in doubt, dials that peer again, and keeps the ten full outboxes. It did carry on with 16G.

**What it did.** It exited with code 101, in three runs of three, and the ten outboxes went with it:

    stopped: Panic at std/shared_state.stet:220 "the shared state can't grow, because the process is near its memory limit"

The same happened with 1G and 30 peers down, with 256M and two down (at 100 and at 500 bytes), and with 128M
and two down (at 1,000 bytes). With 512M and two down, it never reached the limit.

**With `--data`, it needs no reset.** Sending is enough, though not in every run. The next start restored the
backlog.

| Limit | Peers | What happened |
|-|-|-|
| 512M | ten down, in two runs with one more up | exit 101 in four runs of six, after 195,000 to 244,000 bulletins |
| 512M | two down, with `stale_seconds` 60 | exit 101 after about 638,000, in one run |
| 256M | eight down that share out the headings, and one up | exit 101 after 74,000 of 2,000 bytes, sent at 10 MB a second, in one run |
| 256M | two down, and one up | in one run, the sender was reset, and then SIGTERM ended in the panic |

### Bug 2: giving a large backlog `stale_seconds` can make start after start panic

**Input.** `STET_MEMORY=512M`, with `--data`. Ten peers are down.

1. Send 190,000 bulletins, which fills 57% of each outbox. None is refused, and the switch peaks at 285 MB.
2. Stop, which exits with code 0. Wait ten seconds, and give each peer `"stale_seconds": 10`.
3. Start, with the same limit, and start again whenever it exits.

**The right answer.** As in the ticket's case 6, the backlog is restored and then dropped, and the switch
serves. This is the ticket's own remedy for a long outage, on a backlog that fitted before the stop.

**What it did.** It printed `listening on`, and within two seconds exited with code 101 and bug 1's panic. In
two runs of three, all six starts did that. In the other, the sixth start lived. The first start dropped
24,000 to 32,000 of one peer's bulletins and logged no count, and the later ones that failed got no further.
With 256M, two peers and 287,000 bulletins, every start failed, in two runs of two.

Removing the setting let it start, and so did lifting the limit. Nothing that wasn't stale was lost from the
folder, but the switch is out of service until someone does one of those.

### Bug 3: a busy switch takes a sound, prompt binary message for damage, and forwards part of it

This is minor, since it takes a heavy burst, and only does harm if the binary data holds a text message.

**Input.** Ten peers are down, and one that asks for `FT*` is up. There's no memory limit and no `--data`.

1. Fifty senders each write 8,000 `SAUK31` bulletins of 60 bytes, all at once.
2. Meanwhile another writes one sound `BI` message of 451,099 bytes, in a single write that returns within a
   millisecond. Its data is `GRIB`, 1,000 of `z`, a whole `FTUK31` text message with its prefix, and 450,000
   of `z`.

**The right answer.** It's skipped whole and logged as binary, and the peer gets nothing. NOTES.md has such a
message searched only if it's over two seconds late, ends wrongly or seems to run over another. This sender
never paused, unlike the one in gap 8 above. With no other senders, or with 20, the answer was right.

**What it did.** It logged `lost synchronization`, and sent the peer the `FTUK31` from inside the data. It did
that in all three runs with 100 senders too, one of which had just two peers down. With 100 senders of
1,000-byte bulletins, it was right.

### For the owner to decide

1. **Near the memory limit, absent peers shut out a healthy one.** After step 1 of bug 1, a correction was
   sent each second for 30 seconds, and the peer that was up got none. NOTES.md allows the sender's reset, but
   rule 6 says that an absent peer holds up nobody else. Should the absent peers miss bulletins first?
2. **README.md doesn't say how much memory to allow.** Its figures are for two peers. It doesn't name
   `STET_MEMORY`, or say that bulletins are refused from three quarters of the limit, or sooner.
3. **The folder grows with the peers' names.** That's in README.md, but its table is for two peers. With 100
   names of 19 letters, 500,000 remembered bulletins and none waiting took 1.4 GB, and a start took 6 s.
4. **SIGHUP ends the switch as a crash does,** with no last save. An operator may send it to reload the routes.

### Also tried, with nothing wrong

- **Configuration:** about 40 odd files, with misspelled and repeated keys, wrong types, odd names, patterns
  and addresses, and a byte-order mark. IPv4 senders on an IPv6 socket, against five lists of senders.
- **Peers:** 100 with `--data`, each of which got all of 500,000 bulletins, and two switches that are each
  other's peer. In 400 seconds of dialing 600 closed local ports, it never connected to itself.
- **Senders:** 10,000 connections of one bulletin each, 20 at a time, and 400 at once with only 256 open files
  allowed, while 41 peers came up.
- **Signals:** SIGTERM, SIGINT, SIGHUP and SIGKILL at six moments of a start with 500,000 waiting, all of which
  arrived afterward. A second SIGTERM, and 15 seconds suspended.
- **The log:** on a full disk, into a pipe that isn't read, and 200,000 repeats in a burst.
- **Staleness:** the ticket's case 6, and a kill after a stuck peer's bulletins had gone stale for 150 seconds.
- **Saving:** a data folder that holds other files.

Power failures and changes of the date still haven't been tried.
