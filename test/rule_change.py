#!/usr/bin/env python3
"""A rule that's set during an upload keeps a note that's still to come off the disk."""
from dump_format import dump
from harness import begin_upload, end_upload, is_on_disk, send, server, set_up, wait_until

MEGABYTE = 1 << 20

# The file has these in the opposite order.
notes = [(b"CORE", 1, b"late" * (8 * MEGABYTE)), (b"ENV", 1, b"TOKEN=hunter2"), (b"CORE", 2, b"soon" * MEGABYTE)]
file = dump(notes, [])

with server():
    token, key = set_up([])
    connection = begin_upload(key, len(file))
    connection.send(file[: 2 * MEGABYTE])
    wait_until(lambda: is_on_disk(b"soonsoon"), "none of the upload was written")
    send("PUT", "/apps/editor", token, {"rules": [{"owner": "ENV"}]})

    # The reporter is slow to finish, and reads no reply until it has.
    connection.send(file[2 * MEGABYTE : 8 * MEGABYTE])
    wait_until(lambda: is_on_disk(b"hunter2") or not is_on_disk(b"soonsoon"), "the file was kept")
    assert not is_on_disk(b"hunter2")
    connection.send(file[8 * MEGABYTE :])
    status, refusal = end_upload(connection)
    assert (status, refusal["error"]) == (409, "rules_changed"), refusal
