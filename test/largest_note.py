#!/usr/bin/env python3
"""An upload of exactly 4 GiB that's all one stripped note is stored as a bare header."""
from dump_format import head, head_size
from harness import begin_upload, download, end_upload, server, set_up
from largest import LARGEST

start = head_size(1, 0)
block = bytes(1 << 20)

with server():
    token, key = set_up([{"owner": "ENV"}])
    connection = begin_upload(key, LARGEST)
    connection.send(head([(b"ENV", 1, start, LARGEST - start)], []))
    for at in range(start, LARGEST, len(block)):
        connection.send(block[: LARGEST - at])
    status, record = end_upload(connection)
    assert status == 201 and download(token, record).read() == head([], []), record
