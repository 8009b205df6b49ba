# Core note intake

An HTTP service that takes core dumps from test machines. It checks each dump's tables, strips the
notes that its application's rules name, masks the secrets that they mark in its memory, rewrites
the offsets and stores the result. Engineers list and download dumps by application, build and crash
signature. A dump is stripped as it streams in, so it needn't fit in memory, and what the rules
strip or mask never reaches the disk.

## Masking secrets in memory
A process's environment is on its stack too, so stripping its note isn't enough. A rule such as
`{"mask": "CI_TOKEN="}` gives a prefix. Wherever that occurs in a segment, each byte after it is
stored as `*`, up to the next NUL or the segment's end. So `CI_TOKEN=abc` becomes `CI_TOKEN=***`,
and a record's `bytes_masked` counts the bytes that were changed.

**A mask finds a secret only by what comes just before it,** so these limits remain:
- A copy of a secret with no prefix before it is stored, and shells and interpreters do keep such
  copies. So mask a token's own first letters too, as in `{"mask": "ghp_"}`.
- A prefix has to match byte for byte, within one segment. A copy in UTF-16 or base64 isn't found.
- Notes are never masked. A secret in a kept note needs a note rule.

## Running it

    stet build
    ADMIN_NAME=admin ADMIN_PASSWORD='a long password' tmp/main

It listens on `HOST` and `PORT` (127.0.0.1:8080), and keeps everything in the folder `DATA` (data).
Once it's deployed, set `HOSTS` to the names that it's called by. It also opens a free port on
127.0.0.1, through which it reads its own stored files, and which refuses anyone else.

In another shell:

    field() { python3 -c "import json, sys; print(json.load(sys.stdin)['$1'])"; }
    api=http://127.0.0.1:8080

    # An engineer logs in, sets an application's rules, and makes a key for a machine.
    token=$(curl -s $api/login --json '{"name": "admin", "password": "a long password"}' | field token)
    curl --oauth2-bearer $token -X PUT $api/apps/editor \
      --json '{"rules": [{"owner": "ENV"}, {"owner": "CORE", "type": 6},
                         {"mask": "CI_TOKEN="}, {"mask": "ghp_"}]}'
    key=$(curl -s --oauth2-bearer $token $api/machines/rig-1/keys \
      --json '{"password": "a long password"}' | field key)

    # The machine's reporter uploads a dump.
    python3 test/dump_format.py > tmp/crash.cdmp
    id=$(curl -s --oauth2-bearer $key $api/apps/editor/dumps \
      -F build=1.4.2 -F signature=SIGSEGV-in-redraw -F dump=@tmp/crash.cdmp | field id)

    # The engineer finds it, and downloads it.
    curl --oauth2-bearer $token "$api/apps/editor/dumps?build=1.4.2&signature=SIGSEGV-in-redraw"
    curl --oauth2-bearer $token $api/apps/editor/dumps/$id/file -o tmp/stripped.cdmp

## Memory
`STET_MEMORY` sets the server's limit, which is otherwise the container's or the machine's. **Give
it at least 256M.** Then engineers can log in, set rules, revoke keys, and download, strip and
delete dumps, however many have been uploaded.

A dump's record is kept in memory, and counts as 1.3 KB, or up to 13 KB with the longest build,
signature and names. Records may have five eighths of the limit less 72 MiB, or a third of a limit
that's under 256M. After that a new dump gets 507, until some are deleted. So 256M holds about
7,000 to 70,000 dumps, and 1G six times as many. A data folder that already has more still opens.

**A burst needs no more than 256M, since what doesn't fit waits its turn.** A dump's size makes no
difference. Each request needs the sum of these:

| For | It needs |
|-|-|
| An upload | 0.2 MiB |
| A strip, a move, or the check before a download | 1 MiB |
| Its masks, which for a move are both applications' | 1.1 KB for each byte of them, so 4 MiB for 200 of 20 bytes, and 21 MiB for 200 of 100 |
| Its dump's tables | 9 times their size, so 43 MiB for two full ones |

For a burst to run with no waiting, the limit should be 256M, plus twice the records' memory, three
times what its masks and tables need, and six times the rest. For 200 uploads under 200 masks of 20
bytes, that's 3G.

A busy machine always leaves room for other machines and for engineers, so its stalled uploads hold
up only its own. A request that needs most of what's left, such as a strip of full tables on a full
server, may have to wait for them. Revoking the machine's key ends them.

A request gets 503 `busy`, changes nothing, and can be sent again, if any of these is so:
- It has waited for an hour.
- Too many are waiting already, which under 256M is 300 to 600.
- The server is too full for it. At 256M, a server that's full of records can't move two full
  tables under 400 of the longest masks, or take many forms with large text fields at once.

If a burst begins while a full server is working on two full tables, that request may still run out
of memory and get 500. Its unfinished file is deleted within a minute, like any other.

## Downloading
A dump's whole file is checked before its download begins, which takes under a second for each GiB.
If any of it is damaged, the download gets 503, whether it's whole or resumed. **Damage that happens
after a download has begun may still cut it off,** as a network fault would. No wrong byte is sent.

**Resuming takes `If-Range`,** with the `ETag` of the first reply. `curl -C -` doesn't send that by
itself:

    file=$api/apps/editor/dumps/$id/file
    curl --oauth2-bearer $token $file -o tmp/stripped.cdmp --etag-save tmp/etag
    curl --oauth2-bearer $token $file -o tmp/stripped.cdmp -C - -H "If-Range: $(cat tmp/etag)"

If the dump has had a new file since then, the server offers all of that, and curl exits with 33.
Download it afresh.

## When a stored dump holds a secret
Add a rule for the note, or a mask for the secret. From then on, each stored dump that the rule
would change is held back: its download gets 409 `needs_stripping`. Nothing is destroyed yet, so if
the rule was a mistake, just remove it. Once you're sure of it, strip the dumps again, which can't
be undone.

While there's a mask rule, a dump under older rules is searched before each download, until it's
stripped again. That takes about 2 s for each GiB. Memory that's packed from end to end with long
prefixes is much slower, at up to 10 s a GiB with 20 masks and 35 s with 200, and stripping it may
take twice that.

This strips all of an application's dumps that were stored under older rules, a page at a time:

    get() { curl -sS --fail-with-body --oauth2-bearer $token "$@"; }
    version=$(get $api/apps/editor | field rules_version)
    from=
    while page=$(get -G $api/apps/editor/dumps -d limit=200 --data-urlencode "from=$from"); do
      for id in $(printf %s "$page" | python3 -c "import json, sys
    print(*(d['id'] for d in json.load(sys.stdin)['dumps'] if d['rules_version'] < $version))"); do
        get -X POST $api/apps/editor/dumps/$id/strip || echo " $id wasn't stripped"
        echo
      done
      from=$(printf %s "$page" | python3 -c "import json, sys; print(json.load(sys.stdin).get('next', ''))")
      [ -n "$from" ] || break
    done

It's safe to run again. The disk needs room for a second copy of the dump that's being stripped.

## When a dump is under the wrong application
Move it. It keeps its id, build, signature, machine and `received_at`:

    curl --oauth2-bearer $token $api/apps/editor/dumps/$id/move --json '{"to": "viewer"}'

If either application's rules would strip a note or change a byte, the move gets 409 `would_strip`,
and nothing changes. So a move neither lets out a dump that's held back, nor brings in what the new
application forbids. If the rule is a mistake, remove it. Otherwise add `"strip": true` to the body.
**The dump is then stripped and masked by both applications' rules, which can't be undone.**

The file is copied, so the disk needs room for a second one. That takes about 4 s for each GiB.
Memory that's packed with either application's prefixes is much slower, as it is to strip.

## Routes

| Route | Who | What it does |
|-|-|-|
| `POST /apps/:app/dumps` | a machine | Uploads a multipart form: `build` and `signature`, and after them the file `dump` |
| `GET /apps/:app/dumps` | an engineer | Lists dumps, newest first. `?build=…` and `?signature=…` narrow the list |
| `GET`, `DELETE /apps/:app/dumps/:id` | an engineer | Shows a dump's record, or deletes it and its file |
| `GET /apps/:app/dumps/:id/file` | an engineer | Downloads the stripped dump, or gets 409 `needs_stripping` if the current rules would change it |
| `POST /apps/:app/dumps/:id/strip` | an engineer | Strips and masks a stored dump by the current rules, for good, and shows its record. It takes no body |
| `POST /apps/:app/dumps/:id/move` | an engineer | Moves a dump to the application `to`, and shows its record there. If either application's rules would change it, that takes `"strip": true`, or gets 409 `would_strip` |
| `PUT /apps/:app` | an engineer | Adds an application, or replaces its `rules`. Each has an `owner`, a `type` or both, or else a `mask` of 3 to 100 bytes with no NUL or `*` |
| `GET /apps`, `GET /apps/:app` | an engineer | Shows applications and their rules |
| `POST /machines/:machine/keys` | an engineer | Makes a key, given their `password`. It's shown only once |
| `GET /machines`, `DELETE /machines/:machine/keys/:id` | an engineer | Lists machines' keys, or revokes one |
| `POST /logout`, `POST /password` | an engineer | Ends the session, or changes `password` to `new_password` |
| `GET`, `POST /engineers`, `DELETE /engineers/:id` | the admin | Lists engineers, adds one by `name` and `password`, or removes one |
| `POST /login`, `GET /healthz` | anyone | Gives a `token` for a `name` and `password`, or says that the service is up |

A list takes `?limit=` (50, and at most 200). If it has a `next`, pass that as `?from=` for more.
In the list of dumps, an empty `build` or `signature` gets 400 and is named in `field`. Any name but
those two, `from` and `limit` gets 400 too.

A dump with a bad entry gets 422, and `field` names the first one, counting from 0:

    {"error":"bad_entry","message":"notes[1]: its range overlaps that of notes[0]","field":"notes[1]"}

## The container
Numbers are unsigned and little-endian, and offsets count from the start of the file.

| Part | Fields, with their sizes in bytes |
|-|-|
| The header, 24 bytes | `CDMP` (4), version 1 (4), the count of notes (4), their table's size (4), the count of segments (4), their table's size (4) |
| An entry for each note, 52 bytes | owner, padded with NULs (32), type (4), offset (8), size (8) |
| An entry for each segment, 24 bytes | memory address (8), offset (8), size (8) |
| The rest | The notes' and segments' bytes, in any order |

## What's proved, and what's tested
The proofs cover calls that return, and take the server library's word for what its store does.
NOTES.md has the rules that they're about. Below, *the stream* is the stripped dump as it comes out
of the stripper, a chunk at a time, and *a change* is one save to the store, which is all or
nothing.

**The check** is proved:
- The header and the tables are read by the layout above. The check passes exactly if every range is
  inside the file, no two overlap, none overlaps the header or the tables, and each count matches.
- The check and the stripper refuse no dump that passes and has a usable header, unless it can't get
  its memory. A usable header is of version 1, and gives neither table a size of more than 65,536
  entries.
- If the header is usable, a refusal names the first bad entry of the whole upload, for a reason
  that's true of it. For a wrong count, that's the first entry that's missing or spare. For an
  overlap, the other entry is the first one that it overlaps.

**Stripping** is proved, however the upload is split into chunks:
- A stream that ends cleanly has given a dump in the layout above, which would pass the check. It
  has no note that matches a rule. It has every other note with its original bytes, and every
  segment at its address and size. Nothing else follows its tables.
- In each segment, a byte is `*` if a prefix comes before it with no NUL from there to the byte
  itself, and otherwise it's as it was uploaded. So a search of a stored segment finds only stars
  between a prefix and the next NUL. The stream's count is the number of bytes that it changed.
- Even if the upload is cut off or refused, each byte that was given after the tables came from a
  kept note or a segment, and none from a note that matches a rule. Each covered one was `*`.

**The upload route** is proved to use that code:
- It hands the store each chunk of that stream unchanged, and never an empty one. It writes no
  other file.
- It hands a chunk over only if, after the chunk arrived, the application still had the rules that
  stripped it. So a note or a secret that arrives after its rule is set doesn't reach the disk. One
  that arrived earlier may have, as NOTES.md's rule 2 allows.
- It records a dump only once the stream has ended cleanly, and only if the application still has
  the rules that stripped it. The record has their version, and the machine that the caller's key
  belongs to. No other code can add a dump.
- A repeat replaces a stored dump's file only if the two have the same application, machine, build,
  signature and hash. Nothing else in the record changes but `rules_version`.

**The download route** is proved to take a dump and its application's rules from one moment of the
request. It sends the file only if the dump has those rules' version, or if what it reads from the
file has no note that they match and, if they have a mask, no byte that they'd change. It
also sends it only after the server's reader has read that file to its end.

**Stripping again** is proved to use the same stream as an upload:
- It changes a dump only once the stream has ended cleanly. At that moment, the dump still has the
  file that was opened, and the application still has the rules that were used.
- It hands the store each chunk unchanged, and writes no other file. It skips writing a new file
  only if the rules match none of the dump's notes, and would change none of its bytes.
- Apart from deleting it, no code but this, a move and a repeat can change a stored dump.

**A move** is proved to use that stream too, with every rule of the two applications and no other:
- The file that it writes counts against the application that was asked for.
- It moves a dump only once the stream has ended cleanly. At that moment, the dump still has the
  hash of the file that was opened, and both applications still have the rules that were used.
- Without `"strip": true`, its record gets a file with the same hash as before. The hashes are
  compared on every such move. That the refusal is `would_strip`, and comes just when a rule would
  change the dump, is only tested.
- One change takes the dump from the old application, and adds it to the new one under the same id.
  That no id is under two applications is checked at every change.

**For an upload, stripping again and a move, two last steps are only tested:** that the record gets
the file which was just written, and that a reply of success means that the record was saved. A
download trusts a record that has the current rules' version, so it relies on the first of those.

**The second port** is how the server reads its own stored files. Its reader issues a ticket for a
file, and shows that to the port. This much is proved:
- It's opened on 127.0.0.1, with one route, which isn't on the main port. That sends only the file
  which the caller's ticket was issued for, and only if the ticket is still open.
- Only the server's own reader issues tickets. Each is 32 random bytes, and is for the one file that
  the reader was asked for.
- Nothing else in the server connects to the port. The reader is used only to check or search a dump
  before a download, or to strip or move it. That code can't write to the client, but it does return
  a record or an error for the reply. It isn't proved that those hold nothing that it read.
- No other code sends a stored file, but for the download route.

**The rule for sharing a pool of memory** is proved to give out no more than is free, to refuse
nobody who holds none of it if their request fits, and to make anyone else leave some free. The
counts that it's given are only tested, as is a request that has a pool to itself.

**For every route,** it's proved that changed rules get a new version, and that a dump is saved only
under the current one. A stored dump keeps its build, signature, machine and `received_at`, even
when it's moved. Its `notes_kept` can only fall, by as much as `notes_stripped` rises, and its
`bytes_masked` can only rise. Its hash changes only if one of those does. Those are checked at every
change too. It's also proved that every route but `/login` and `/healthz` asks for a token or a key.

The proofs stop there, and these are only tested:
- That bursts fit in memory and wait their turn, and that engineers can work on a full server.
  Scripts try the built server under 256M to 1G, since all the sizes above come from measuring it.
  slow/every_filling.py tries more shapes of record, and the gate doesn't run it.
- That the bytes which the proofs call the upload are the form's whole file, and that the store
  saves what it's handed.
- That the server's reader gets a stored file whole and in order, and that damage which it meets
  gets 503. The store checks each byte before it sends it to the reader, and the loopback connection
  is trusted to keep it unchanged and private.
- That the library turns away a caller of the second port who has no ticket, and that a ticket ends
  with its reader.
- That a dump which the rules wouldn't change downloads, that a repeat mends a damaged one, and what
  a record shows after any kind of change. Drawn histories of rules, masks, uploads, stripping,
  moves, damage and restarts check those against a model.
- That the stream's count of masked bytes reaches its own record, through crashes and with several
  callers at once.
- That a data folder from before there were mask rules still works.
- That replacing a file leaves the old file and record or the new ones, and no spare file. It's
  tried with kills, power cuts, a failing disk and SIGTERM.
- That a server which keeps running deletes what a stopped or failed upload, strip or move leaves,
  within a minute, and never a stored dump's file. Simulations try each fault in each of them.
- That a move leaves the whole dump under one application, and no spare file. It's tried in the same
  ways.
- That a sound dump does get moved, and then counts toward the new application's repeats and limits.
- What stripping again or a move answers when it meets a new rule, a deletion or another engineer.
- That a sound dump gets past the form and the store, however large its parts are and however slowly
  they arrive.
- That the rules which an engineer sends are the ones saved.
- How a refusal is put into words. A slow model checks that on every small case.
- That an upload, a repeat or a deletion leaves the whole dump and its record, or neither.
  Simulations try a kill, a power cut and a failing disk at each write and sync of a small dump, and
  at some of a larger one's. Others try SIGTERM, and a script sends the built server real signals.
- That an upload whose rules change gets 409, and that what was written of it is deleted as soon as
  more of it arrives.
- Which kind of caller may use each route, and that a revoked key stores nothing.
- That no reply or log gives away a stripped note's bytes, and that a stranger or another machine
  can't tell what a dump holds. A dump's id may show how many came before it.
- Which uploads count as repeats, and that the older of two alike dumps answers.
- Listing, downloading, and a record's build, signature and counts of notes.
- That a download which meets a new rule before its first byte is held back by it.
- The largest dump, the largest stripped note and the fullest tables, through the built server. The
  largest dump and the fullest tables are also held back, stripped again and moved, and so is a
  full table under 200 masks. slow/largest_mask.py times the largest dump under masks, and the gate
  doesn't run it.
