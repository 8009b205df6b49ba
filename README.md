# Core note intake

An HTTP service that takes core dumps from test machines. It checks each dump's tables, strips the
notes that its application's rules name, rewrites the offsets and stores the result. Engineers list
and download dumps by application, build and crash signature. A dump is stripped as it streams in,
so it needn't fit in memory, and a stripped note never reaches the disk.

## Running it

    stet build
    ADMIN_NAME=admin ADMIN_PASSWORD='a long password' tmp/main

It listens on `HOST` and `PORT` (127.0.0.1:8080), and keeps everything in the folder `DATA` (data).
Once it's deployed, set `HOSTS` to the names that it's called by. In another shell:

    field() { python3 -c "import json, sys; print(json.load(sys.stdin)['$1'])"; }
    api=http://127.0.0.1:8080

    # An engineer logs in, sets an application's rules, and makes a key for a machine.
    token=$(curl -s $api/login --json '{"name": "admin", "password": "a long password"}' | field token)
    curl --oauth2-bearer $token -X PUT $api/apps/editor \
      --json '{"rules": [{"owner": "ENV"}, {"owner": "CORE", "type": 6}]}'
    key=$(curl -s --oauth2-bearer $token $api/machines/rig-1/keys \
      --json '{"password": "a long password"}' | field key)

    # The machine's reporter uploads a dump.
    python3 test/dump_format.py > tmp/crash.cdmp
    id=$(curl -s --oauth2-bearer $key $api/apps/editor/dumps \
      -F build=1.4.2 -F signature=SIGSEGV-in-redraw -F dump=@tmp/crash.cdmp | field id)

    # The engineer finds it, and downloads it.
    curl --oauth2-bearer $token "$api/apps/editor/dumps?build=1.4.2&signature=SIGSEGV-in-redraw"
    curl --oauth2-bearer $token $api/apps/editor/dumps/$id/file -o tmp/stripped.cdmp

## Routes

| Route | Who | What it does |
|-|-|-|
| `POST /apps/:app/dumps` | a machine | Uploads a multipart form: `build` and `signature`, and after them the file `dump` |
| `GET /apps/:app/dumps` | an engineer | Lists dumps, newest first. `?build=` and `?signature=` narrow the list |
| `GET`, `DELETE /apps/:app/dumps/:id` | an engineer | Shows a dump's record, or deletes it and its file |
| `GET /apps/:app/dumps/:id/file` | an engineer | Downloads the stripped dump |
| `PUT /apps/:app` | an engineer | Adds an application, or replaces its `rules`. Each has an `owner`, a `type` or both |
| `GET /apps`, `GET /apps/:app` | an engineer | Shows applications and their rules |
| `POST /machines/:machine/keys` | an engineer | Makes a key, given their `password`. It's shown only once |
| `GET /machines`, `DELETE /machines/:machine/keys/:id` | an engineer | Lists machines' keys, or revokes one |
| `POST /logout`, `POST /password` | an engineer | Ends the session, or changes `password` to `new_password` |
| `GET`, `POST /engineers`, `DELETE /engineers/:id` | the admin | Lists engineers, adds one by `name` and `password`, or removes one |
| `POST /login`, `GET /healthz` | anyone | Gives a `token` for a `name` and `password`, or says that the service is up |

A list takes `?limit=` (50, and at most 200). If it has a `next`, pass that as `?from=` for more.
A dump with a bad entry gets 422, and `field` names the first one, counting from 0:

    {"error":"bad_entry","message":"notes[1]: its range overlaps that of notes[0]","field":"notes[1]"}

## The container
Numbers are unsigned and little-endian, and offsets count from the start of the file.

| Part | Fields, with their sizes in bytes |
|-|-|
| The header, 24 bytes | `CDMP` (4), version 1 (4), the count of notes (4), their table's size (4), the count of segments (4), their table's size (4) |
| An entry for each note, 52 bytes | owner, padded with NULs (32), type (4), offset (8), size (8) |
| An entry for each segment, 24 bytes | memory address (8), offset (8), size (8) |
| The rest | The notes' and segments' bytes, in any order |

## What's proved, and what's tested
These are proved of the code that checks and strips a dump, whenever it returns:
- The check passes exactly if every range is inside the file, no two overlap, none overlaps the
  header or the tables, and each count matches its table. Every entry before the one that it names
  is good. If a range is at fault, it's that entry's.
- The uploaded tables are read by the layout above, and the stored ones are written by it.
- The stored table has no note that matches a rule, and has every other note and every segment.
- Each of those has its original bytes at its new offset, however the upload is split into chunks.
  Nothing else follows the tables.
- The stream of stripped bytes comes to a clean end only if the check passes.

It's also proved that no route saves a dump whose record has any but its application's current
version of the rules, and that changed rules get a new version. Both are checked at every change too.

These are only tested:
- That the upload route gives that code the whole file and the application's rules, and stores what
  comes out. Which entry a wrong count names, and the wording of refusals.
- That a shutdown leaves the whole dump and its record, or neither. Simulations try SIGTERM, kills,
  power cuts and a failing disk, and a script sends the built server real signals.
- Who may call each route, and listing, downloading, deleting and repeated uploads.
- The largest dump and the fullest tables, through the built server.
