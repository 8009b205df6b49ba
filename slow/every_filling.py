#!/usr/bin/env python3
"""Whatever the size of the records that fill a server, an engineer can still do their work.

It takes about five minutes. Run it in an empty folder, with PROGRAM and PORT set.
"""
import pathlib
import shutil
import sys

sys.path.insert(0, str(pathlib.Path(__file__).parent.parent / "test"))
from filling import check_full_server

for memory, label_size, name_size in [
    ("256M", 1000, 100),
    ("256M", 500, 1),
    ("256M", 16, 100),
    ("256M", 16, 1),
    ("512M", 1000, 1),
    ("1G", 1000, 100),
]:
    count = check_full_server(memory, label_size, "a" * name_size, "m" * name_size)
    print(f"{memory} held {count} dumps, with labels of {label_size} bytes and names of {name_size}")
    shutil.rmtree("data")
