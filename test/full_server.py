#!/usr/bin/env python3
"""One machine can't fill the memory so far that engineers are shut out."""
from filling import check_full_server

count = check_full_server("256M")
assert count >= 8000, count
print(f"{count} dumps were stored")
