#!/usr/bin/env python3
"""A real signal during an upload leaves nothing of it, and keeps what was stored before."""
import json
import signal

from dump_format import dump
from harness import begin_upload, download, is_on_disk, send, server, set_up, upload, wait_until

secret, kept = (b"ENV", 1, b"TOKEN=hunter2"), (b"CORE", 1, b"registers")
with server():
    token, key = set_up([{"owner": "ENV"}])
    status, record = upload(key, dump([secret, kept], []))
    assert status == 201, record

unfinished = dump([secret], [(0x1000, b"unfinished" * 400_000)])
for stop in (signal.SIGTERM, signal.SIGKILL):
    with server() as process:
        connection = begin_upload(key, len(unfinished))
        connection.send(unfinished[:-1])
        wait_until(lambda: is_on_disk(b"unfinished" * 2), "none of the upload was written")
        process.send_signal(stop)
        process.wait(30)

    with server():
        assert json.load(send("GET", "/apps/editor/dumps", token))["dumps"] == [record]
        assert download(token, record).read() == dump([kept], [])
        assert not is_on_disk(b"unfinished" * 2) and not is_on_disk(b"hunter2")
