#!/usr/bin/env python3
"""A real signal during an upload leaves nothing of it, and keeps what was stored before."""
import json
import pathlib
import signal
import time

from dump_format import dump
from harness import begin_upload, download, send, server, set_up, upload


def is_on_disk(text):
    return any(text in path.read_bytes() for path in pathlib.Path("data").rglob("*") if path.is_file())


secret, kept = (b"ENV", 1, b"TOKEN=hunter2"), (b"CORE", 1, b"registers")
with server():
    token, key = set_up([{"owner": "ENV"}])
    status, record = upload(key, dump([secret, kept], []))
    assert status == 201, record

unfinished = dump([secret], [(0x1000, b"unfinished" * 400_000)])
for stop in (signal.SIGTERM, signal.SIGKILL):
    with server() as process:
        connection = begin_upload(key, len(unfinished))
        connection.send(unfinished[:-1])
        deadline = time.monotonic() + 30
        while not is_on_disk(b"unfinished" * 2):
            assert time.monotonic() < deadline, "none of the upload was written"
            time.sleep(0.05)
        process.send_signal(stop)
        process.wait(30)

    with server():
        assert json.load(send("GET", "/apps/editor/dumps", token))["dumps"] == [record]
        assert download(token, record).read() == dump([kept], [])
        assert not is_on_disk(b"unfinished" * 2) and not is_on_disk(b"hunter2")
