#!/usr/bin/env python3
"""One machine can't fill the memory so far that engineers are shut out."""
import shutil

from filling import check_full_server

count = check_full_server("256M")
assert count >= 8000, count
print(f"{count} dumps were stored")

# Older builds stored about 16,500 of these under 256M, and such a folder still has to work.
shutil.rmtree("data")
count = check_full_server("384M", later_memory="256M")
assert count >= 16_000, count
