// Starts the real main on data folders that earlier versions wrote.
import codec
import server/scenarios { checkpoint, move_clock, start, write_file }
import ./peers { received }
import ./samples { message }
import ./scenes { Setup, bring_up, logged_of, send, stop, with_switch }

with scenarios

// Written at commit 17f453d, which dropped corrections as stale too. Peer a was down, with a
// `stale_seconds` of 3. The switch was sent R1 and FC, then FA and R2 4.5 s later, and was killed a
// second after that. The file went on in zeros.
const log_with_drops = """
  CjIxODQyMTM0OTYgMSAKCjMzMjQyMzY2NDYgMTUggysI2Mar7R4ExdPmdmQGHzrwWS8AAAAIYsHH2x8N7lkvAAAACMLA
  phwAYNcdFB8N7lkvAAAACAoKMTkyMDYxMzMxNCA4NiCDKwjYxqvtHsNN1eZ2ZAYf+7t4Wy8AAAAIZMMvllggV0lRjo01
  in+1OyeT+7sYhDITj8vpTfdtTy5zIYwcrT01YUFhH8z7SlovAAAACMPjU1gwMDAwMDAwMzhBTgENDftKMDAxDQ37SlNB
  VUszMSBFR1JSIDA2MTIwMA0N+0pSMT0NDftKA2FBYR/M+0paLwAAAAjDL5ZYIA2uZt+qtyAtrfHAgtTDxqVllZTAYHdR
  BCbb0jyFUPJgYUFhHx4LWi8AAAAIw+NTWDUwMDAwMDA0M0FOAQ0N+0owMDENDftKRlRVSzMxIEVHUlIgMDYxMTAwIEND
  QQ0N+0pUQUY9DQ37SgNhQWEfHgtaLwAAAAgKCjI1ODk5MDQzNzggMzcyIIMrCNjGq+0eQvfc5nZkBh9+ImMvAAAACGAK
  CjExMDk2MjU1MTQgNDE0IIMrCNjGq+0eyp/k5nZkBh8Gy2ovAAAACGAKCjM5NjQ5OTU0MDcgNDU2IIMrCNjGq+0ecUfs
  5nZkBh+tcnIvAAAACGAKCjM0NTg0OTkwMjggNDk4IIMrCNjGq+0efvLz5nZkBh+1HXovAAAACGAKCjIzNDM5MzAzMjcg
  NTQwIIMrCNjGq+0etpr7u+Z2ZAYf8sWBLwAAAAhgCgozNjk3NTgxMzk5IDU4MyCDKwjYxqvtHqhFA+d2ZAYf4HCJLwAA
  AAhiw9mqQWECAMIXs0FhYlggV0lRjo01in+1OyeT+7sYhDITj8vpTfdtTy5zIYwcrT01WCANrmbfqrcgLa3xwILUw8al
  ZZWUwGB3UQQm29I8hVDyYAoKMjE2Njk3MTQ2IDcwNyCDKwjYxqvtHv3s+0rndmQGHzkYkS8AAAAIYAoKMzc4ODYzMTUz
  NyA3NDkggysI2Mar7R7wmBLndmQGHyzEmC8AAAAIYAoKNDgwMDY2MjM1IDc5MSCDKwjYxqvtHqS+GOd2ZAYf2+meLwAA
  AAhkwy+WWCD5GOLzXsIpQuvgDh1+YLQVyVd0YZUAZE9wXSqzZNo3uGFBYR8wuZ4vAAAACMPjU1g1MDAwMDAwNDNBTgEN
  DftKMDAxDQ37SkZUVUszMSBFR1JSIDA2MTEwMCBBQUENDftKVEFGPQ0N+0oDYUFhHzC5ni8AAAAIwy+WWCArV5MAUKMl
  dN1deh3udTULKPduTOg7eEZKSrZrRSnC9GFBYR92uZ4vAAAACMPjU1gwMDAwMDAwMzhBTgENDftKMDAxDQ37SlNBVUsz
  MSBFR1JSIDA2MTIwMA0N+0pSMj0NDftKA2FBYR92uZ4vAAAACAoKMzgxNjkzODkyOCAxMDczIIMrCNjGq+0eMGUg53Zk
  Bh9skKYvAAAACGAKCjE1OTAwNTI3MzUgPTExMTYK
  """

const log_size = 69_632
const killed_at = 1_799_311_707_330  // in milliseconds, as a checkpoint gives the date

test "a correction that an earlier version dropped as stale is missed, and the rest is restored" {
  (r1, r2) = (message("SAUK31 EGRR 061200", "R1="), message("SAUK31 EGRR 061200", "R2="))
  (fc, fa) = (message("FTUK31 EGRR 061100 CCA", "TAF="), message("FTUK31 EGRR 061100 AAA", "TAF="))
  with_switch(Setup { has_data: true }, () => {
    stop()
    var log = codec.from_base64(log_with_drops) else panic("a bad sample")
    log.grow_to(log_size, 0)
    write_file("data/switch.0", log)
    write_file("data/switch.1", "\n{"-".repeat(62)}\n")
    scenarios.remove_file("data/switch.end")
    move_clock(Duration.from_ms(killed_at - checkpoint().at) + 10s)

    since = checkpoint()
    start([])
    a = bring_up()
    expect logged_of("a", since).has("bulletins restored: 2")
    send([r1, fc, fa, r2])
    expect received(a) == fa + r2 + r1 + fc
  })
}
