# Core note intake

This HTTP service collects core dumps from test machines, and keeps secrets out of them. When a
program crashes, its machine's reporter uploads the dump, with the build and a crash signature of
the reporter's own choosing. The service checks the dump, takes out what that application's rules
forbid, and stores the rest. Engineers then list and download dumps by application, build and
signature.

A dump is stripped as it streams in, so it needn't fit in memory, and what the rules take out never
reaches the disk. The last section says which of these promises are proved, and which are only
tested.

## Storing your first dump
Build the server and start it, from the top of this project:

    stet build
    ADMIN_NAME=admin ADMIN_PASSWORD='a long password' tmp/main

Then open another shell in the same folder. The examples on this page all run there, in order, and
need curl and Python 3.

    field() { python3 -c "import json, sys; print(json.load(sys.stdin)['$1'])"; }
    api=http://127.0.0.1:8080

    # An engineer logs in, sets an application's rules, and makes a key for a machine.
    token=$(curl -s $api/login --json '{"name": "admin", "password": "a long password"}' | field token)
    curl --oauth2-bearer $token -X PUT $api/apps/editor \
      --json '{"rules": [{"owner": "ENV"}, {"mask": "CI_TOKEN="}]}'
    key=$(curl -s --oauth2-bearer $token $api/machines/rig-1/keys \
      --json '{"password": "a long password"}' | field key)

    # The machine's reporter uploads a dump. This sample has an ENV note, which is stripped.
    python3 test/dump_format.py > tmp/crash.cdmp
    id=$(curl -s --oauth2-bearer $key $api/apps/editor/dumps \
      -F build=1.4.2 -F signature=SIGSEGV-in-redraw -F dump=@tmp/crash.cdmp | field id)

    # The engineer finds it, and downloads it.
    curl --oauth2-bearer $token "$api/apps/editor/dumps?build=1.4.2&signature=SIGSEGV-in-redraw"
    curl --oauth2-bearer $token $api/apps/editor/dumps/$id/file -o tmp/stripped.cdmp

The server listens on `HOST` and `PORT` (127.0.0.1:8080), and keeps everything in the folder `DATA`
(data). Once it's deployed, set `HOSTS` to the names that it's called by, and give it at least 256M
of memory. It also opens a second port on 127.0.0.1, through which it reads its own stored files,
and which refuses anyone else.

## Writing rules
A dump has notes, such as a process's environment, and segments, which are its memory. A rule such
as `{"owner": "ENV"}`, `{"type": 6}` or `{"owner": "CORE", "type": 6}` strips each note that it
matches.

A process's environment is on its stack too, so stripping its note isn't enough. A rule such as
`{"mask": "CI_TOKEN="}` gives a prefix. Wherever that occurs in a segment, it covers each byte after
it, up to the next NUL or the segment's end, and those are stored as `*`. So `CI_TOKEN=abc` becomes
`CI_TOKEN=***`, and a record's `bytes_masked` counts the bytes that were changed.

**A mask finds a secret only by what comes just before it,** so these limits remain:
- A copy of a secret with no prefix before it is stored, and shells and interpreters do keep such
  copies. So mask a token's own first letters too, as in `{"mask": "ghp_"}`.
- A prefix has to match byte for byte, within one segment. A copy in UTF-16 or base64 isn't found.
- Notes are never masked. A secret in a kept note needs a note rule.

## Downloading
A dump's whole file is checked before its download begins, which takes under a second for each GiB.
If it's gone, or any of it is damaged, the download gets 503, whether it's whole or resumed.
**Damage that happens after a download has begun may still cut it off,** as a network fault would.
No wrong byte is sent.

**Resuming takes `If-Range`,** with the `ETag` of the first reply. `curl -C -` doesn't send that by
itself. Here, `head` stands in for a download that was cut off:

    file=$api/apps/editor/dumps/$id/file
    curl -s --oauth2-bearer $token $file --etag-save tmp/etag | head -c 100 > tmp/resumed.cdmp
    curl --oauth2-bearer $token $file -o tmp/resumed.cdmp -C - -H "If-Range: $(cat tmp/etag)"

If the dump has had a new file since then, the server offers all of that, and curl exits with 33.
Download it afresh.

## When a stored dump holds a secret
Add a rule for the note, or a mask for the secret. From then on, each stored dump that the rule
would change is held back, which means that its download gets 409 `needs_stripping`:

    curl --oauth2-bearer $token -X PUT $api/apps/editor \
      --json '{"rules": [{"owner": "ENV"}, {"mask": "CI_TOKEN="}, {"owner": "CORE", "type": 6}]}'
    curl --oauth2-bearer $token $api/apps/editor/dumps/$id/file

Nothing is destroyed yet, so if the rule was a mistake, just remove it. Once you're sure of it,
strip the dumps again. **That deletes their old files, and can't be undone.** Each keeps its id,
build, signature, machine and `received_at`.

This strips all of an application's dumps that were stored under older rules, a page at a time:

    get() { curl -sS --fail-with-body --oauth2-bearer $token "$@"; }
    version=$(get $api/apps/editor | field rules_version)
    from=
    while page=$(get -G $api/apps/editor/dumps -d limit=200 --data-urlencode "from=$from"); do
      for id in $(printf %s "$page" | python3 -c "import json, sys
    print(*(d['id'] for d in json.load(sys.stdin)['dumps'] if d['rules_version'] < $version))"); do
        get -X POST $api/apps/editor/dumps/$id/strip || echo " $id wasn't stripped"
        echo
      done
      from=$(printf %s "$page" | python3 -c "import json, sys; print(json.load(sys.stdin).get('next', ''))")
      [ -n "$from" ] || break
    done

It's safe to run again. The disk needs room for a second copy of the dump that's being stripped.

While there's a mask rule, a dump under older rules is searched before each download, until it's
stripped again. That takes about 2 s for each GiB. Memory that's packed from end to end with long
prefixes is much slower, at up to 10 s a GiB with 20 masks and 35 s with 200, and stripping it may
take twice that.

## When a dump is under the wrong application
Move it. The new application has to exist, so this adds `viewer` first. The dump keeps its id,
build, signature, machine and `received_at`.

    curl --oauth2-bearer $token -X PUT $api/apps/viewer --json '{"rules": [{"owner": "ENV"}]}'
    curl --oauth2-bearer $token $api/apps/editor/dumps/$id/move --json '{"to": "viewer"}'

If either application's rules would strip a note or change a byte, the move gets 409 `would_strip`,
and nothing changes. So a move neither lets out a dump that's held back, nor brings in what the new
application forbids. If the rule is a mistake, remove it. Otherwise add `"strip": true` to the body.
**The dump is then stripped and masked by both applications' rules, which can't be undone.**

The file is copied, so the disk needs room for a second one. That takes about 4 s for each GiB.
Memory that's packed with either application's prefixes is much slower, as it is to strip.

## Routes

| Route | Who | What it does |
|-|-|-|
| `POST /apps/:app/dumps` | a machine | Uploads a multipart form: `build` and `signature`, and after them the file `dump` |
| `GET /apps/:app/dumps` | an engineer | Lists dumps, newest first. `?build=…` and `?signature=…` narrow the list |
| `GET`, `DELETE /apps/:app/dumps/:id` | an engineer | Shows a dump's record, or deletes it and its file |
| `GET /apps/:app/dumps/:id/file` | an engineer | Downloads the stripped dump, or gets 409 `needs_stripping` if the current rules would change it |
| `POST /apps/:app/dumps/:id/strip` | an engineer | Strips and masks a stored dump by the current rules, for good, and shows its record. It takes no body |
| `POST /apps/:app/dumps/:id/move` | an engineer | Moves a dump to the application `to`, and shows its record there. If either application's rules would change it, that takes `"strip": true`, or gets 409 `would_strip` |
| `PUT /apps/:app` | an engineer | Adds an application, or replaces its `rules`. Each has an `owner`, a `type` or both, or else a `mask` of 3 to 100 bytes with no NUL or `*` |
| `GET /apps`, `GET /apps/:app` | an engineer | Shows applications and their rules |
| `POST /machines/:machine/keys` | an engineer | Makes a key, given their `password`. It's shown only once |
| `GET /machines`, `DELETE /machines/:machine/keys/:id` | an engineer | Lists machines' keys, or revokes one |
| `POST /logout`, `POST /password` | an engineer | Ends the session, or changes `password` to `new_password` |
| `GET`, `POST /engineers`, `DELETE /engineers/:id` | the admin | Lists engineers, adds one by `name` and `password`, or removes one |
| `POST /login`, `GET /healthz` | anyone | Gives a `token` for a `name` and `password`, or says that the service is up |

A list takes `?limit=` (50, and at most 200). If it has a `next`, pass that as `?from=` for more.
In the list of dumps, an empty `build` or `signature` gets 400 and is named in `field`. Any name but
those two, `from` and `limit` gets 400 too.

A dump with a bad entry gets 422, and `field` names the first one, counting from 0. If a table's
count is wrong, that's the first entry that's missing or spare.

    {"error":"bad_entry","message":"notes[1]: its range overlaps that of notes[0]","field":"notes[1]"}

## The container
Numbers are unsigned and little-endian, and offsets count from the start of the file.

| Part | Fields, with their sizes in bytes |
|-|-|
| The header, 24 bytes | `CDMP` (4), version 1 (4), the count of notes (4), their table's size (4), the count of segments (4), their table's size (4) |
| An entry for each note, 52 bytes | owner, padded with NULs (32), type (4), offset (8), size (8) |
| An entry for each segment, 24 bytes | memory address (8), offset (8), size (8) |
| The rest | The notes' and segments' bytes, in any order |

## Memory
`STET_MEMORY` sets the server's limit, which is otherwise the container's or the machine's. **Give
it at least 256M.** Then engineers can log in, set rules, revoke keys, and download, strip and
delete dumps, however many have been uploaded.

A dump's record is kept in memory, and counts as 1.3 KB, or up to 13 KB with the longest build,
signature and names. Records may have five eighths of the limit less 72 MiB, or a third of a limit
that's under 256M. After that a new dump gets 507, until some are deleted. So 256M holds about
7,000 to 70,000 dumps, and 1G six times as many. A data folder that already has more still opens.

**A burst needs no more than 256M, since what doesn't fit waits its turn.** A dump's size makes no
difference. Each request needs the sum of these:

| For | It needs |
|-|-|
| An upload | 0.2 MiB |
| A strip, a move, or the check before a download | 1 MiB |
| Its masks, which for a move are both applications' | 1.1 KB for each byte of them, so 4 MiB for 200 of 20 bytes, and 21 MiB for 200 of 100 |
| Its dump's tables | 9 times their size, so 43 MiB for two full ones |

For a burst to run with no waiting, the limit should be 256M, plus twice the records' memory, three
times what its masks and tables need, and six times the rest. For 200 uploads under 200 masks of 20
bytes, that's 3G.

**A few machines' stalled uploads hold up only their own, but many machines' hold up everyone's.** A
busy machine leaves room for the others, but each machine may always take room for one upload, so
enough of them use it all. Under 256M and with few records, that took 17 machines with 200 masks of
20 bytes, and 4 with 200 of 100 bytes. Other requests then wait until a stalled upload ends, which
it does after 60 s of silence, or when its machine's key is revoked. With 100 uploads stalled across
30 machines, another machine waited 57 s. A request that needs most of the room, such as a strip of
full tables on a full server, may have to wait even for one machine.

A request gets 503 `busy`, changes nothing, and can be sent again, if any of these is so:
- It has waited for an hour.
- Too many are waiting already, which under 256M is 300 to 600.
- The server is too full for it. At 256M, a server that's full of records can't move two full
  tables under 400 of the longest masks, or take many forms with large text fields at once.

If a burst begins while a full server is working on two full tables, that request may still run out
of memory and get 500. Its unfinished file is deleted within a minute, like any other.

All of these figures were measured, or are worked out from measurements. src/memory.stet has the
sums.

## What's proved, and what's tested
What's proved holds for every input, and what's tested holds for the cases that were tried. The
proofs cover calls that return, and take the server library's word for what its store does. To check
it all, run `stet prove --thorough` and then `stet test --thorough --scripts`. That leaves out the
two scripts in slow/, which try more shapes of record and time the largest dump under masks.

| The promise | Its rule in NOTES.md | How sure it is |
|-|-|-|
| Only a sound dump is stored. | 1 | It's proved. |
| An upload loses just what its rules name. | 2 and 3 | It's proved, up to the hand-over to the store. |
| A download gives nothing that a rule names. | 2 | It's proved, if the record is true to its file. |
| A strip or a move takes only what the rules name. | 3 | It's proved, up to the hand-over to the store. |
| A crash leaves no half dump and no spare file. | 4 | It's only tested. |
| Only the right callers get in. | 5 and 6 | It's partly proved. |
| Bursts fit in memory, and engineers can always work. | 7 | It's only tested. |

The sections below give the limits of each.

### Only a sound dump is stored
**It's proved** that the tables are read by the layout above. A dump passes the check exactly if
each count matches, and every range is inside the file and overlaps neither another range, the
header nor the tables. A refusal names the first bad entry, for a reason that's true of it. The
check and the stripper refuse no sound dump of version 1 with tables of an allowed size, unless
there's no memory for it.

**It's only tested** that a sound dump also gets past the form and the store, however large or slow
it is, and that a refusal is put into the right words.

### An upload loses just what its rules name
**It's proved** that, however the upload is split into chunks:
- The stripped dump is sound, and has no note that matches a rule. It has every other note with its
  original bytes, every segment at its address and size, and nothing else.
- In a segment, each byte that a mask covers is `*`, and every other is as it was uploaded. The
  stripper's count of masked bytes is exact.
- The store is handed that dump unchanged, and no other file is written. Even if the upload is cut
  off or refused, the store gets no byte of a stripped note, and no covered byte unmasked.
- Nothing that arrives after the rules have changed is handed to the store. What arrived earlier may
  have been, as NOTES.md's rule 2 allows.
- A dump is recorded only once all of it has been stripped, and only if its application still has
  those rules. The record has their version, and the machine whose key was used. No other code can
  add a dump.
- A repeat replaces a file only if the application, machine, build, signature and hash all match. In
  the record, it changes only `rules_version`.

**It's only tested** that:
- The stripper is given the form's whole file, and the rules that the engineer sent.
- The store saves what it's handed, the record gets that very file and its counts, and a reply of
  success means that the record was saved. This goes for strips and moves too.
- An upload whose rules change gets 409, and what was written of it is deleted.
- A repeat is recognized, and mends a damaged file.
- No reply or log gives away a stripped note's bytes.

### A download gives nothing that a rule names
**It's proved** that a file is sent only if its record has the current rules' version, or else if
the server has read it and found nothing that those rules would change. The record and the rules are
from one moment of the request. The file has also been read to its end first. No other route of the
main port sends a stored file.

**It's only tested** that the server reads a stored file whole and in order, that damage gets 503,
and that a dump with nothing to hide does download. So is holding a dump back by a rule that's set
while its file is being checked. A record with the current version is trusted, so the proof relies
on the last steps of saving, which are only tested.

### A strip or a move takes only what the rules name
**It's proved** that:
- Both use the upload's stripper, and hand the store its output unchanged. A move uses every rule of
  its two applications, and no other.
- A dump changes only once all of it has been stripped, and only if it still has the bytes that were
  read and the rules that were used. A strip keeps the old file only if they'd change nothing in it.
- A move without `"strip": true` leaves a dump with the same hash. The hashes are compared on every
  such move.
- A move takes the dump from one application and gives it to the other in a single save, and its
  file counts against the new one.
- Apart from deleting it, only a strip, a move or a repeat can change a stored dump. None changes
  its build, signature, machine or `received_at`. Its counts never go back, and its hash changes
  only if they show a lost note or a masked byte.
- Changed rules get a new version, and a dump is saved only under the current one.

Every save is also checked for those last rules on records and versions, and so that no dump is
under two applications.

**It's only tested** that a sound dump does get moved, and that a move gets `would_strip` just when
a rule would change the dump. So is what a strip or a move answers when it meets a new rule, a
deletion or another engineer.

### A crash leaves no half dump and no spare file
**This is only tested.** Simulations try kills, power cuts and a failing disk during uploads,
repeats, strips, moves and deletions, and SIGTERM during uploads, strips and moves. A script sends
the built server real signals. Other simulations check that a server which keeps running deletes
what a failed request leaves, and never a stored dump's file. All this relies on how Stet's store
lays out its files, so read src/store_layout.stet before you upgrade Stet.

### Only the right callers get in
**It's proved** that every route but `/login` and `/healthz` asks for a token or a key. The second
port is opened on 127.0.0.1, and its one route sends only the file that an open ticket was issued
for. Only the server's own reader issues tickets or connects there, and each ticket is 32 random
bytes. The code that uses that reader can't write to a client, though it isn't proved that the
record or error which it returns holds nothing that it read.

**It's only tested** which kind of caller may use each route, that a revoked key stores nothing, and
that a caller of the second port needs a ticket, which ends with its reader. So is that a stranger
or another machine can't tell what a dump holds, though an id may show how many dumps came before
it. The loopback connection is trusted to keep a file unchanged and private.

### Bursts fit in memory, and engineers can always work
**This is only tested,** by scripts that run the built server under 256M to 1G. One small part is
proved, which is the rule for sharing a pool of memory. It gives out no more than is free, refuses
nobody who holds none if their request fits, and makes anyone else leave some free. The counts that
it's given are only tested, as is a request that has a pool to itself.

### Everything else
**The rest is only tested.** Drawn histories of rules, uploads, strips, moves, damage and restarts
check lists, records and downloads against a plain model. Scripts put the largest dump, the largest
note and the fullest tables through the built server, and open a data folder from before there were
masks.
