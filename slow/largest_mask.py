#!/usr/bin/env python3
"""With 20 masks or 200, the largest dump is uploaded, held back, masked again and moved.

Each step has a minute. Its memory is full of near misses, and the secret that holds it back is in
its very last bytes.
It takes three minutes and 8 GiB of disk. Run it in an empty folder, with PROGRAM and PORT set.
"""
import concurrent.futures
import contextlib
import hashlib
import pathlib
import random
import sys
import time

sys.path.insert(0, str(pathlib.Path(__file__).parent.parent / "test"))
from dump_format import head, head_size
from harness import begin_upload, download, end_upload, is_held_back
from harness import move_to_viewer, path_of, send, server, set_up, strip_again
from largest import LARGEST


def chunks(masks, first_secret, last_secret):
    near_misses = "".join(mask[:-1] for mask in random.Random(1).choices(masks, k=60_000)).encode()
    start, end = masks[0].encode() + first_secret + b"\0", masks[-1].encode() + last_secret
    memory_size = LARGEST - head_size(0, 1)
    yield head([], [(0x1000, head_size(0, 1), memory_size)]) + start
    filler_size = memory_size - len(start) - len(end)
    for at in range(0, filler_size, len(near_misses)):
        yield near_misses[: filler_size - at]
    yield end


@contextlib.contextmanager
def within_a_minute(what):
    began = time.monotonic()
    yield
    took = time.monotonic() - began
    print(f"{what} took {took:.1f} s")
    assert took < 60, what


def slowest_health_check(work):
    slowest = 0
    while not work.done():
        began = time.monotonic()
        send("GET", "/healthz").read()
        slowest = max(slowest, time.monotonic() - began)
        time.sleep(0.02)
    return slowest


def try_masks(count, pool):
    print(f"with {count} masks:")
    masks = ["SERVICE_%03d_TOKEN=" % i for i in range(count)]
    rules = [{"mask": mask} for mask in masks]
    token, key = set_up(rules[:-1] + [{"mask": "ghp_"}])
    with within_a_minute("the upload"):
        connection = begin_upload(key, LARGEST)
        for chunk in chunks(masks, b"abc", b"xy"):
            connection.send(chunk)
        status, record = end_upload(connection)
    assert status == 201 and record["bytes_masked"] == 3, record

    send("PUT", "/apps/editor", token, {"rules": rules})
    with within_a_minute("holding it back"):
        search = pool.submit(is_held_back, token, record)
        slowest = slowest_health_check(search)
        assert search.result()
    print(f"another request waited {slowest:.2f} s at most")
    assert slowest < 3, "the search held up its core"

    with within_a_minute("masking it again"):
        stripped = strip_again(token, record)
    assert stripped["bytes_masked"] == 5, stripped

    with within_a_minute("moving it"):
        moved = move_to_viewer(token, record, [{"mask": mask + "!"} for mask in masks])
    assert moved["sha256"] == stripped["sha256"], moved

    received, response = hashlib.sha256(), download(token, moved)
    for chunk in chunks(masks, b"***", b"**"):
        assert response.read(len(chunk)) == chunk
        received.update(chunk)
    assert response.read() == b"" and stripped["sha256"] == received.hexdigest()
    send("DELETE", path_of(moved), token)


with server(), concurrent.futures.ThreadPoolExecutor(1) as pool:
    for count in (20, 200):
        try_masks(count, pool)
