#!/usr/bin/env python3
"""200 of the longest masks, on a full table of segments, with several callers at once."""
import concurrent.futures
import random
import time

from dump_format import FULL, dump
from harness import download, is_held_back, move_to_viewer, send, server, set_up, strip_again, upload

letters = [chr(code) for code in range(0x80, 0x800)]
masks = ["".join(random.Random(i).choices(letters, k=50)) for i in range(200)]
rules = [{"mask": mask} for mask in masks]


def table_with_masked(masked_count):
    secrets = [b"******" if i < masked_count else b"secret" for i in range(200)]
    return dump([], [(i << 12, masks[i % 200].encode() + secrets[i % 200]) for i in range(FULL)])


with server(), concurrent.futures.ThreadPoolExecutor(8) as pool:
    token, key = set_up(rules[:199] + [{"type": 6}])
    began, file = time.monotonic(), table_with_masked(0)
    replies = list(pool.map(lambda _: upload(key, file), range(8)))
    assert sorted(status for status, _ in replies) == [200] * 7 + [201], replies
    record = replies[0][1]
    assert record["bytes_masked"] == 6 * (FULL - FULL // 200), record
    assert download(token, record).read() == table_with_masked(199)

    send("PUT", "/apps/editor", token, {"rules": rules})
    assert all(pool.map(lambda _: is_held_back(token, record), range(8)))
    records = list(pool.map(lambda _: strip_again(token, record), range(8)))
    assert [stripped["bytes_masked"] for stripped in records] == [6 * FULL] * 8, records
    assert download(token, record).read() == table_with_masked(200)

    # A move has both applications' masks, so it can have 400.
    others = ["".join(random.Random(i).choices(letters, k=50)) for i in range(200, 400)]
    segments = [(i << 12, others[i % 200].encode() + b"secret") for i in range(FULL)]
    status, record = upload(key, dump([], segments))
    assert status == 201 and record["bytes_masked"] == 0, record
    moved = move_to_viewer(token, record, [{"mask": mask} for mask in others], strip=True)
    assert moved["bytes_masked"] == 6 * FULL, moved
    assert download(token, moved).read() == dump([], segments).replace(b"secret", b"******")
    print(f"it all took {time.monotonic() - began:.2f} s")
