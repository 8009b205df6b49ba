#!/usr/bin/env python3
"""A dump that was stored before there were mask rules can be downloaded, held back, masked and moved.

before_masks.tar.xz is a data folder that the last build without them wrote. It has one dump, which
was uploaded under the rule {"owner": "ENV"}.
"""
import json
import pathlib
import tarfile

from dump_format import dump
from harness import download, is_held_back, is_on_disk, log_in, move_to_viewer, send, server
from harness import strip_again, wait_until


def dump_with_token(token):
    return dump([(b"CORE", 1, b"TOKEN=note")], [(4096, b"LANG=C\0CI_TOKEN=%s\0PW=xy\0" % token)])


with tarfile.open(pathlib.Path(__file__).with_name("before_masks.tar.xz")) as archive:
    archive.extractall()

with server():
    token = log_in()
    [record] = json.load(send("GET", "/apps/editor/dumps", token))["dumps"]
    assert record["bytes_masked"] == 0, record
    assert download(token, record).read() == dump_with_token(b"abc")

    send("PUT", "/apps/editor", token, {"rules": [{"owner": "ENV"}, {"mask": "TOKEN="}]})
    assert is_held_back(token, record)
    assert strip_again(token, record)["bytes_masked"] == 3
    assert download(token, record).read() == dump_with_token(b"***")
    wait_until(lambda: not is_on_disk(b"TOKEN=abc"), "the old file is still there")

    moved = move_to_viewer(token, record, [])
    assert moved["bytes_masked"] == 3 and download(token, moved).read() == dump_with_token(b"***"), moved
