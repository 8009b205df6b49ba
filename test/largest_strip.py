#!/usr/bin/env python3
"""The largest dump is held back, stripped again and moved, within a request's usual memory limit."""
import hashlib
import os
import pathlib
import shutil
import sys
import time

from dump_format import head, head_size
from harness import FORM_END, FORM_START, begin_upload, download, end_upload, is_held_back
from harness import move_to_viewer, send, server, set_up, strip_again, wait_until

if shutil.disk_usage(".").free < 16 << 30:
    pathlib.Path(os.environ["SKIP_FILE"]).write_text("it needs 16 GiB of free disk")
    sys.exit()

size = (4 << 30) - len(FORM_START) - len(FORM_END)
secret, start = b"auxv-token", head_size(1, 1)
memory_size = size - start - len(secret)
block = os.urandom(1_000_003)


def bytes_stored():
    return sum(path.stat().st_size for path in pathlib.Path("data/blobs").glob("[!-]*"))


with server():
    token, key = set_up([])
    connection = begin_upload(key, size)
    segment = (0x1000, start + len(secret), memory_size)
    connection.send(head([(b"CORE", 6, start, len(secret))], [segment]) + secret)
    expected = hashlib.sha256(head([], [(0x1000, head_size(0, 1), memory_size)]))
    for at in range(0, memory_size, len(block)):
        chunk = block[: memory_size - at]
        connection.send(chunk)
        expected.update(chunk)
    status, record = end_upload(connection)
    assert status == 201, record

    send("PUT", "/apps/editor", token, {"rules": [{"type": 6}]})
    assert is_held_back(token, record)

    began = time.monotonic()
    stripped = strip_again(token, record)
    assert stripped["sha256"] == expected.hexdigest(), stripped
    print(f"stripping took {time.monotonic() - began:.1f} s")

    began = time.monotonic()
    assert strip_again(token, record) == stripped
    print(f"stripping with nothing to lose took {time.monotonic() - began:.1f} s")

    began = time.monotonic()
    moved = move_to_viewer(token, record, [{"mask": "A_TOKEN_THAT_ISNT_THERE="}])
    assert moved == dict(stripped, app="viewer", rules_version=1), moved
    print(f"moving took {time.monotonic() - began:.1f} s")

    received, response = hashlib.sha256(), download(token, moved)
    while chunk := response.read(1 << 20):
        received.update(chunk)
    assert received.digest() == expected.digest()
    wait_until(lambda: bytes_stored() < 5 << 30, "an old file is still there")
