#!/usr/bin/env python3
"""One machine can't fill the memory so far that engineers are shut out."""
import shutil

from dump_format import FULL, dump
from filling import check_full_server, fill
from harness import download, is_held_back, masks, send, server, set_up, strip_again, upload

count = check_full_server("256M")
assert count >= 8000, count
print(f"{count} dumps were stored")

# Older builds stored about 16,500 of these under 256M, and such a folder still has to work.
shutil.rmtree("data")
count = check_full_server("400M", later_memory="256M")
assert count >= 16_000, count

# There's room left for the fullest tables under the longest masks.
shutil.rmtree("data")
with server("256M"):
    token, key = set_up([])
    notes, rules = [(b"%032d" % i, i, b"n") for i in range(FULL)], masks(size=100)
    segments = [(i, b"s") for i in range(FULL - 1)] + [(0, rules[0]["mask"].encode() + b"secret")]
    file = dump(notes, segments)
    _, record = upload(key, file)
    fill(key, "editor", 1000)
    send("PUT", "/apps/editor", token, {"rules": rules})
    assert is_held_back(token, record) and strip_again(token, record)["bytes_masked"] == 6
    assert download(token, record).read() == file.replace(b"secret", b"******")
