"""Sends and reads back uploads of exactly 4 GiB, without holding them in memory."""
import hashlib
import os
import pathlib
import shutil
import sys

from dump_format import head, head_size
from harness import FORM_END, FORM_START, begin_upload, download, end_upload

LARGEST = (4 << 30) - len(FORM_START) - len(FORM_END)


def skip_without_disk(gibibytes):
    if shutil.disk_usage(".").free < gibibytes << 30:
        pathlib.Path(os.environ["SKIP_FILE"]).write_text(f"it needs {gibibytes} GiB of free disk")
        sys.exit()


def upload_largest(key, owner, note_type, secret):
    """Stores one note and a random segment. Returns the record, and the hash without the note."""
    start = head_size(1, 1)
    memory_size = LARGEST - start - len(secret)
    block = os.urandom(1_000_003)

    connection = begin_upload(key, LARGEST)
    segment = (0x1000, start + len(secret), memory_size)
    connection.send(head([(owner, note_type, start, len(secret))], [segment]) + secret)
    stripped = hashlib.sha256(head([], [(0x1000, head_size(0, 1), memory_size)]))
    for at in range(0, memory_size, len(block)):
        chunk = block[: memory_size - at]
        connection.send(chunk)
        stripped.update(chunk)
    status, record = end_upload(connection)
    assert status == 201, record
    return record, stripped.hexdigest()


def hash_of_download(token, record):
    received, response = hashlib.sha256(), download(token, record)
    while chunk := response.read(1 << 20):
        received.update(chunk)
    return received.hexdigest()
