#!/usr/bin/env python3
"""An upload of exactly 4 GiB is stored and read back, and one more byte is refused."""
import time

from harness import begin_upload, server, set_up
from largest import LARGEST, hash_of_download, skip_without_disk, upload_largest

skip_without_disk(6)

with server():
    token, key = set_up([{"owner": "ENV"}])
    assert begin_upload(key, LARGEST + 1).getresponse().status == 413

    began = time.monotonic()
    record, stripped_hash = upload_largest(key, b"ENV", 1, b"TOKEN=hunter2")
    assert record["sha256"] == stripped_hash, record
    print(f"the upload took {time.monotonic() - began:.1f} s")

    assert hash_of_download(token, record) == stripped_hash
