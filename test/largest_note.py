#!/usr/bin/env python3
"""An upload of exactly 4 GiB that's all one stripped note is stored as a bare header."""
from dump_format import head, head_size
from harness import FORM_END, FORM_START, begin_upload, download, end_upload, server, set_up

size = (4 << 30) - len(FORM_START) - len(FORM_END)
start = head_size(1, 0)
block = bytes(1 << 20)

with server():
    token, key = set_up([{"owner": "ENV"}])
    connection = begin_upload(key, size)
    connection.send(head([(b"ENV", 1, start, size - start)], []))
    for at in range(start, size, len(block)):
        connection.send(block[: size - at])
    status, record = end_upload(connection)
    assert status == 201 and download(token, record).read() == head([], []), record
