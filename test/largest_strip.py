#!/usr/bin/env python3
"""The largest dump is held back, stripped again and moved, within a request's usual memory limit."""
import pathlib
import time

from harness import is_held_back, move_to_viewer, send, server, set_up, strip_again, wait_until
from largest import hash_of_download, skip_without_disk, upload_largest

skip_without_disk(16)


def bytes_stored():
    return sum(path.stat().st_size for path in pathlib.Path("data/blobs").glob("[!-]*"))


with server():
    token, key = set_up([])
    record, stripped_hash = upload_largest(key, b"CORE", 6, b"auxv-token")

    send("PUT", "/apps/editor", token, {"rules": [{"type": 6}]})
    assert is_held_back(token, record)

    began = time.monotonic()
    stripped = strip_again(token, record)
    assert stripped["sha256"] == stripped_hash, stripped
    print(f"stripping took {time.monotonic() - began:.1f} s")

    began = time.monotonic()
    assert strip_again(token, record) == stripped
    print(f"stripping with nothing to lose took {time.monotonic() - began:.1f} s")

    began = time.monotonic()
    moved = move_to_viewer(token, record, [{"mask": "A_TOKEN_THAT_ISNT_THERE="}])
    assert moved == dict(stripped, app="viewer", rules_version=1), moved
    print(f"moving took {time.monotonic() - began:.1f} s")

    assert hash_of_download(token, moved) == stripped_hash
    wait_until(lambda: bytes_stored() < 5 << 30, "an old file is still there")
