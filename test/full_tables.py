#!/usr/bin/env python3
"""Dumps with two full tables, under the most rules, from several reporters at once."""
import concurrent.futures
import random
import time

from dump_format import FULL, dump, head, head_size
from harness import download, is_held_back, move_to_viewer, send, server, set_up, strip_again, upload

owners = [b"%032d" % i for i in range(400)]
notes = [(owners[i % 400], i, b"note %d" % i) for i in range(FULL)]
segments = [(i << 12, b"segment %d" % i) for i in range(FULL)]

with server():
    token, key = set_up([{"owner": owner.decode()} for owner in owners[:200]])

    began = time.monotonic()
    file = dump(notes, segments)
    with concurrent.futures.ThreadPoolExecutor(8) as pool:
        replies = list(pool.map(lambda _: upload(key, file), range(8)))
    assert sorted(status for status, _ in replies) == [200] * 7 + [201], replies
    kept = [note for note in notes if note[1] % 400 >= 200]
    assert download(token, replies[0][1]).read() == dump(kept, segments)
    print(f"8 uploads took {time.monotonic() - began:.2f} s")

    # The slowest check of a download has a full table, and only its last note matches a rule.
    send("PUT", "/apps/editor", token, {"rules": []})
    status, record = upload(key, file)
    assert status == 201, record
    misses = [{"owner": "%032d" % i} for i in range(400, 599)]
    send("PUT", "/apps/editor", token, {"rules": misses + [{"type": FULL - 1}]})
    began = time.monotonic()
    assert is_held_back(token, record)
    print(f"holding it back took {time.monotonic() - began:.2f} s")
    with concurrent.futures.ThreadPoolExecutor(8) as pool:
        records = list(pool.map(lambda _: strip_again(token, record), range(8)))
    assert [stripped["notes_stripped"] for stripped in records] == [1] * 8, records
    assert download(token, record).read() == dump(notes[:-1], segments)

    began = time.monotonic()
    moved = move_to_viewer(token, record, misses + [{"type": FULL - 2}], strip=True)
    print(f"moving it took {time.monotonic() - began:.2f} s")
    assert download(token, moved).read() == dump(notes[:-2], segments)

    # The slowest refusal has its ranges in no order, and only the last entry is bad.
    offsets = [head_size(FULL, FULL) + i for i in range(2 * FULL)]
    random.Random(1).shuffle(offsets)
    offsets[-1] = offsets[7]
    file = head([(b"CORE", 1, at, 1) for at in offsets[:FULL]], [(0, at, 1) for at in offsets[FULL:]])
    began = time.monotonic()
    status, refusal = upload(key, file + bytes(2 * FULL))
    assert (status, refusal.get("field")) == (422, "segments[65535]"), refusal
    assert "notes[7]" in refusal["message"], refusal
    print(f"the refusal took {time.monotonic() - began:.2f} s")
