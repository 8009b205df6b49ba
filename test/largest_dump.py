#!/usr/bin/env python3
"""An upload of exactly 4 GiB is stored and read back, and one more byte is refused."""
import hashlib
import os
import pathlib
import shutil
import sys
import time

from dump_format import head, head_size
from harness import FORM_END, FORM_START, begin_upload, download, end_upload, server, set_up

if shutil.disk_usage(".").free < 6 << 30:
    pathlib.Path(os.environ["SKIP_FILE"]).write_text("it needs 6 GiB of free disk")
    sys.exit()

size = (4 << 30) - len(FORM_START) - len(FORM_END)
secret, start = b"TOKEN=hunter2", head_size(1, 1)
memory_size = size - start - len(secret)
block = os.urandom(1_000_003)

with server():
    token, key = set_up([{"owner": "ENV"}])
    assert begin_upload(key, size + 1).getresponse().status == 413

    began = time.monotonic()
    connection = begin_upload(key, size)
    segment = (0x1000, start + len(secret), memory_size)
    connection.send(head([(b"ENV", 1, start, len(secret))], [segment]) + secret)
    expected = hashlib.sha256(head([], [(0x1000, head_size(0, 1), memory_size)]))
    for at in range(0, memory_size, len(block)):
        chunk = block[: memory_size - at]
        connection.send(chunk)
        expected.update(chunk)
    status, record = end_upload(connection)
    assert status == 201 and record["sha256"] == expected.hexdigest(), record
    print(f"the upload took {time.monotonic() - began:.1f} s")

    received, response = hashlib.sha256(), download(token, record)
    while chunk := response.read(1 << 20):
        received.update(chunk)
    assert received.digest() == expected.digest()
