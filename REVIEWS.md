# Reviews

## 2027-01-07, at 4eb0fd9
One small bug. I found no lost dump, no wrong byte, and no way to get a file without the right to.

### Bug: a damaged dump's download gets 200, unless the damage is in its first 64 KiB
- **Input:** Upload a dump with no notes and one segment of 70,000 zero bytes, to an application
  with no rules. In its file under `DATA/blobs`, change the byte at offset 70,047. Then download it.
- **The right answer** is 503. NOTES.md says "A dump whose file is damaged or gone gets 503", and
  makes no exception for a download. With a segment of 60,000 bytes, that's what it gets.
- **What it did:** It answered 200 with `content-length: 70048`, sent 65,536 bytes and hung up.
  Dumps of up to 3 MiB did the same, each stopping at the last 64 KiB before the damage.
- **The harm** is small, since no wrong byte is sent and curl exits with 18. But nearly all of a
  real dump is past 64 KiB, and the engineer sees what looks like a network fault, with part of a
  file.

### For the owner to decide
README.md or NOTES.md names each of these, and I saw each happen.
- **A move to the wrong application destroys data, with no warning** (NOTES.md's open question). I
  moved a dump to one with the rules `{"owner": "CORE"}` and `{"mask": "the "}`, and then back. Both
  moves got 200, and its registers and some of its memory were gone for good.
- **A move can take over a minute, though no prefix is in the dump.** With 200 masks of 100 bytes in
  each application, 4 GiB that was packed with their first 99 bytes took 79 and 82 s. With 20 in
  each it took 28 s. No real dump looks like that, so it may be the slowness that you allowed.
- **A rule doesn't follow a dump that has been moved.** If the old application gets a mask for a
  secret afterwards, the dump still downloads from the new one with that secret in it.
- **A mask misses some copies of a secret.** Under `{"mask": "TOKEN="}`, the download had one in a
  kept note, one in UTF-16, and the end of one that ran on into the next segment in memory.
- **A dump that's moved beside an older alike one can't be mended.** After damage to it, a repeat
  got 200 with the older one's record, and it still got 503.

Three more are as your earlier answers left them. A note that arrives before its rule stays in the
unfinished file until more arrives. A key outlasts the engineer who made it. And one machine can
fill the memory, so that uploads get 507, which took 6,860 dumps under a limit of 64 MB.

### What I tried, on the built server
- 600 random dumps and sets of rules, each uploaded, checked for holding back and moved, against a
  model of my own. Some had a dump or most of the form's boundary inside them.
- 12 callers who uploaded, repeated, moved, stripped, downloaded and changed rules at once, through
  30 restarts by SIGKILL and SIGTERM. No dump was lost or under two applications, and no file was
  spare.
- Stored files that were changed, cut short, added to, emptied, removed, swapped or made a link, and
  downloads that were under way during a move, a strip, a repeat or a deletion.
- Odd labels, bodies, forms, pages, ranges and idempotency keys, `HOSTS`, a proxy's settings, and
  wrong tokens on the second port.
- Moves of 4 GiB with secrets to mask (20 to 30 s), 60 moves at once with full tables and 400 rules,
  and 40,000 dumps that the build from before moves had stored.
- 3,000 moves at once, which all got 200. With 256 MB of memory or less, or 1,024 open files, some
  of several hundred got 503. In one run with 128 MB, 149 of 600 got 500, which didn't recur.

## 2027-01-07, a second look, at 05a5b77
One more bug, which takes a server that's short of memory. Again I found no lost dump, no wrong
byte, and no way to get a file without the right to. The bug above is still there.

### Bug: a burst of uploads or moves gets 500s, and leaves secrets on the disk until a restart
- **Input:** Start the server with `STET_MEMORY=256M`. Give an application 200 masks of 20 bytes,
  from `000KKK…` to `199KKK…`. Send it 200 uploads at once, each with its own signature. The dump
  has no notes and one segment of 16 MiB, which is `TOKEN=hunter2` and then NULs. When all have been
  answered, set the rules to `[{"mask": "TOKEN="}]`, strip every listed dump, and then delete them.
- **The right answer:** Each upload is stored, or is turned away and leaves nothing. After the
  stripping, no file under `DATA/blobs` has `hunter2`. NOTES.md's rule 2 lets an unfinished file
  stay "until more arrives, the upload times out, or the next start", and these uploads had ended.
  It also says that a move's refusal changes nothing.
- **What it did:** In each of three runs, 134 or 135 uploads got 500 `unsure` ("the service is low
  on memory right now: it may have been done"), and weren't stored. They left 66 to 84 partial files
  in `DATA/blobs`, and 60 to 77 of those had `hunter2`. With every dump deleted, the files were
  still there five minutes later, and after a SIGTERM. They went at the next start.
- **Moves do the same.** Of 200 at once between two such applications, 139 got 500, and left 59
  copies of the secret. Every dump was still listed, under just one application. This may be what
  the first review's 500s were.
- **Other ways in:** Under 512 MB, 100 uploads with 200 masks of 100 bytes left 4 or 5 files, and
  about 80 got 500. On a busy machine, 300 uploads with just 20 masks of 16 bytes left 95 files
  under 256 MB, and 60 uploads with full tables and no rules left one under 1 GB. On an idle
  machine, 300 uploads under 256 MB were all stored, with 20 masks or none.
- **The harm:** A bad build crashes many machines at once, so a burst is ordinary. An engineer who
  has stripped or deleted every dump takes the secret to be gone, and no route shows these files or
  removes them. They can't be downloaded, but whoever can read or copy the data folder gets them.

### For the owner to decide
- **Once records fill the memory, engineers can be shut out too.** NOTES.md says only that uploads
  get 507 until some dumps are deleted. But under 64 or 96 MB, every login then got 503, the admin's
  included, even after a restart. So only someone who already had a session could delete a dump,
  until I raised `STET_MEMORY`. Under 128 to 512 MB, logins worked, but an engineer's new rule
  sometimes got 507, so they couldn't hold a secret back. The admin's rules got through.
- **An upload can hold much more memory than its size suggests.** With 200 masks of 100 bytes, 100
  unfinished uploads of 173 bytes took 1 GB. One machine's key can open that many, and README.md
  doesn't say how much memory the server needs.
- **A list with an empty or misspelled filter gives all of the application's dumps,** as `?build=`
  and `?sig=x` did, with 200. A script that strips, moves or deletes what it lists would reach them
  all.
- **`curl -C -` can't resume a download,** and exits with 33, though the reply says
  `accept-ranges: bytes`. Resuming takes an `If-Range` header, which README.md doesn't mention.

### What I tried, on the built server
- A million dumps in one application. The next upload and a move into it got 507, and a repeat, a
  strip and a move out worked. It used 770 MB, restarted in 12 s, and listed every dump.
- The quota in bytes, in a scratch build where it was 2,000, through 2,500 random uploads, repeats,
  strips, moves, deletions and restarts. Nothing was refused that fitted, or stored that didn't.
- 20,000 dumps with counts, offsets and sizes near 0, 2^32, 2^63 and 2^64, against a model of my
  own. Each named the right entry, and none caused a panic.
- Builds and signatures with NULs, line ends and 1,000 bytes, paged by each filter. Odd JSON in
  rules, names made of dots, and the largest list of applications.
- Chunked uploads, HTTP/1.0, curl's kinds of form part, early refusals of 100 MiB, and 900 stalled
  uploads. `HEAD`, `If-None-Match` and `If-Range` on a dump that's held back all got 409.
- In real time: an upload that trickled for two minutes, a silent one, a key revoked and an engineer
  removed partway, and slow downloads of large dumps that had been deleted.
- `DATA` and `DATA/blobs` as links, parts of the folder missing, a journal cut short, a second copy
  of the server, a limit on file size, 1 and 16 cores, and blocks swapped inside a stored file.
- I didn't try power cuts, a disk that's really full, or backups.
