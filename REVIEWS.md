# Reviews

## 2027-01-07, at 4eb0fd9
One small bug. I found no lost dump, no wrong byte, and no way to get a file without the right to.

### Bug: a damaged dump's download gets 200, unless the damage is in its first 64 KiB
- **Input:** Upload a dump with no notes and one segment of 70,000 zero bytes, to an application
  with no rules. In its file under `DATA/blobs`, change the byte at offset 70,047. Then download it.
- **The right answer** is 503. NOTES.md says "A dump whose file is damaged or gone gets 503", and
  makes no exception for a download. With a segment of 60,000 bytes, that's what it gets.
- **What it did:** It answered 200 with `content-length: 70048`, sent 65,536 bytes and hung up.
  Dumps of up to 3 MiB did the same, each stopping at the last 64 KiB before the damage.
- **The harm** is small, since no wrong byte is sent and curl exits with 18. But nearly all of a
  real dump is past 64 KiB, and the engineer sees what looks like a network fault, with part of a
  file.

### For the owner to decide
README.md or NOTES.md names each of these, and I saw each happen.
- **A move to the wrong application destroys data, with no warning** (NOTES.md's open question). I
  moved a dump to one with the rules `{"owner": "CORE"}` and `{"mask": "the "}`, and then back. Both
  moves got 200, and its registers and some of its memory were gone for good.
- **A move can take over a minute, though no prefix is in the dump.** With 200 masks of 100 bytes in
  each application, 4 GiB that was packed with their first 99 bytes took 79 and 82 s. With 20 in
  each it took 28 s. No real dump looks like that, so it may be the slowness that you allowed.
- **A rule doesn't follow a dump that has been moved.** If the old application gets a mask for a
  secret afterwards, the dump still downloads from the new one with that secret in it.
- **A mask misses some copies of a secret.** Under `{"mask": "TOKEN="}`, the download had one in a
  kept note, one in UTF-16, and the end of one that ran on into the next segment in memory.
- **A dump that's moved beside an older alike one can't be mended.** After damage to it, a repeat
  got 200 with the older one's record, and it still got 503.

Three more are as your earlier answers left them. A note that arrives before its rule stays in the
unfinished file until more arrives. A key outlasts the engineer who made it. And one machine can
fill the memory, so that uploads get 507, which took 6,860 dumps under a limit of 64 MB.

### What I tried, on the built server
- 600 random dumps and sets of rules, each uploaded, checked for holding back and moved, against a
  model of my own. Some had a dump or most of the form's boundary inside them.
- 12 callers who uploaded, repeated, moved, stripped, downloaded and changed rules at once, through
  30 restarts by SIGKILL and SIGTERM. No dump was lost or under two applications, and no file was
  spare.
- Stored files that were changed, cut short, added to, emptied, removed, swapped or made a link, and
  downloads that were under way during a move, a strip, a repeat or a deletion.
- Odd labels, bodies, forms, pages, ranges and idempotency keys, `HOSTS`, a proxy's settings, and
  wrong tokens on the second port.
- Moves of 4 GiB with secrets to mask (20 to 30 s), 60 moves at once with full tables and 400 rules,
  and 40,000 dumps that the build from before moves had stored.
- 3,000 moves at once, which all got 200. With 256 MB of memory or less, or 1,024 open files, some
  of several hundred got 503. In one run with 128 MB, 149 of 600 got 500, which didn't recur.
