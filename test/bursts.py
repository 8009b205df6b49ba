#!/usr/bin/env python3
"""A burst that needs more memory than the server has gets no 500, and leaves no file behind."""
import collections
import concurrent.futures
import contextlib
import json
import os
import shutil
import time

from dump_format import FULL, dump
from harness import PART, begin_upload, download, form_start, is_on_disk, issue_key, masks
from harness import path_of, request, send, server, set_up, upload, wait_until

SECRET = b"TOKEN=hunter2"
LARGE = dump([], [(4096, SECRET.ljust(16 << 20, b"\0"))])
SMALL = dump([], [(4096, SECRET)])
TABLES = dump([(b"%032d" % i, i, b"n") for i in range(FULL)], [(i, SECRET) for i in range(FULL)])


@contextlib.contextmanager
def fresh_server(title, memory, rules):
    began = time.monotonic()
    with server(memory):
        yield set_up(rules)
    shutil.rmtree("data")
    print(f"{title} took {time.monotonic() - began:.1f} s")


def at_once(call, items):
    with concurrent.futures.ThreadPoolExecutor(len(items)) as pool:
        return list(pool.map(call, items))


def upload_all(key, file, count):
    """A longer line could get 503, but these are few enough that each has its turn."""
    replies = at_once(lambda i: upload(key, file, form_start(signature=f"{i}")), range(count))
    statuses = collections.Counter(status for status, _ in replies)
    assert statuses == {201: count}, statuses
    return [record for _, record in replies]


def post_all(token, records, action, body=None):
    replies = at_once(lambda it: request("POST", f"{path_of(it)}/{action}", token, body), records)
    statuses = collections.Counter(reply.status for reply in replies)
    assert statuses == {200: len(records)}, statuses
    return [json.load(reply) for reply in replies]


def listed(token, app):
    page = json.load(send("GET", f"/apps/{app}/dumps?limit=200", token))
    return sorted(record["id"] for record in page["dumps"])


def delete_all(token, records):
    assert listed(token, records[0]["app"]) == sorted(record["id"] for record in records)
    for record in records:
        send("DELETE", path_of(record), token)
    wait_until(lambda: len(os.listdir("data/blobs")) == 3, "a dump's file is still there")
    assert not is_on_disk(b"hunter2")


for memory, rules, file, count in [
    ("256M", masks(), LARGE, 200),
    ("512M", masks(size=100), LARGE, 100),
    ("1G", [], TABLES, 60),
    ("256M", masks(20, 16), LARGE, 200),
]:
    with fresh_server(f"{count} uploads under {len(rules)} masks", memory, rules) as (token, key):
        delete_all(token, upload_all(key, file, count))

ENDING = masks()[0]["mask"].encode() + b"abc\0"
for action in ["move", "strip"]:
    with fresh_server(f"200 {action}s", "256M", []) as (token, key):
        records = upload_all(key, LARGE[: -len(ENDING)] + ENDING, 200)
        sizes = at_once(lambda it: len(download(token, it).read()), records[:50])
        assert sizes == [len(LARGE)] * 50

        for app in ["editor", "viewer"]:
            send("PUT", f"/apps/{app}", token, {"rules": masks()})
        body = {"to": "viewer", "strip": True} if action == "move" else None
        records = post_all(token, records, action, body)
        assert all(record["bytes_masked"] == 3 for record in records)
        assert listed(token, "editor" if action == "move" else "viewer") == []
        delete_all(token, records)

# A form's text fields are kept in memory too, and how large they are isn't known beforehand.
with fresh_server("uploads with long fields", "256M", masks()) as (token, key):
    log = PART + b"log\r\n\r\n%s\r\n" % (b"l" * 1_000_000)
    replies = at_once(lambda i: upload(key, LARGE, log + form_start(signature=f"{i}")), range(200))
    assert all(status in (201, 503) for status, _ in replies), {status for status, _ in replies}
    delete_all(token, [record for status, record in replies if status == 201])

for memory in [None, "256M"]:
    with fresh_server("stalled uploads", memory, masks()) as (token, key):
        other_key = issue_key(token, "other")["key"]
        stalled = [begin_upload(key, len(LARGE)) for _ in range(100)]
        for connection in stalled:
            connection.send(LARGE[:1000])
        time.sleep(3)

        # Other scripts are using the disk, so any one sync may be slow.
        times = []
        for i in range(3):
            began = time.monotonic()
            status, record = upload(other_key, SMALL, form_start(signature=f"{i}"))
            times.append(time.monotonic() - began)
            assert status == 201, record
        assert min(times) < 1 and max(times) < 20, times
        assert download(token, record).read() == SMALL
