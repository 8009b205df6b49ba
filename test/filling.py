"""Fills a server with records, and checks that an engineer can still do their work."""
import concurrent.futures
import os

from dump_format import dump
from harness import PASSWORD, download, form_start, issue_key, log_in, masks, path_of, send, server
from harness import strip_again, upload

SMALL = dump([(b"CORE", 1, b"regs")], [])


def fill(key, app, label_size):
    """Uploads small dumps until each of several reporters gets 507, and returns their records."""

    def label():
        return os.urandom(label_size // 2).hex()

    def report(_):
        records = []
        while (reply := upload(key, SMALL, form_start(label(), label()), app))[0] == 201:
            records.append(reply[1])
        assert reply[0] == 507, reply
        return records

    with concurrent.futures.ThreadPoolExecutor(16) as pool:
        return sum(pool.map(report, range(16)), [])


def check_full_server(memory, label_size=1000, app="editor", machine="rig", later_memory=None):
    """Returns how many dumps it took to fill the server. It's restarted under `later_memory`."""
    with server(memory):
        admin = log_in()
        send("POST", "/engineers", admin, {"name": "ann", "password": PASSWORD})
        send("PUT", f"/apps/{app}", admin, {"rules": []})
        issued = issue_key(admin, machine)
        records = fill(issued["key"], app, label_size)

        ann = log_in("ann")
        assert download(ann, records[0]).read() == SMALL
        send("PUT", f"/apps/{app}", ann, {"rules": masks(199) + [{"owner": "CORE"}]})
        assert strip_again(ann, records[0])["notes_stripped"] == 1
        send("DELETE", f"/machines/{machine}/keys/{issued['id']}", ann)
        send("DELETE", path_of(records[1]), ann)

    with server(later_memory or memory):
        ann = log_in("ann")
        send("PUT", f"/apps/{app}", ann, {"rules": masks()})
        send("DELETE", path_of(records[2]), ann)
    return len(records)
