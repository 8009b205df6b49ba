"""Starts the built server, and talks to it as an engineer and as a reporter."""
import contextlib
import http.client
import json
import os
import pathlib
import subprocess
import time

PASSWORD = "a long password"
PART = b"--edge-of-part\r\nContent-Disposition: form-data; name="
FORM_END = b"\r\n--edge-of-part--\r\n"


def form_start(build="1.0", signature="SIGSEGV"):
    return (
        PART + b"build\r\n\r\n%s\r\n" % build.encode()
        + PART + b"signature\r\n\r\n%s\r\n" % signature.encode()
        + PART + b"dump; filename=core\r\n\r\n"
    )


FORM_START = form_start()


@contextlib.contextmanager
def server(memory=None):
    settings = dict(os.environ, ADMIN_NAME="admin", ADMIN_PASSWORD=PASSWORD)
    if memory:
        settings["STET_MEMORY"] = memory
    process = subprocess.Popen([os.environ["PROGRAM"]], env=settings, stdout=subprocess.PIPE)
    try:
        assert process.stdout.readline().startswith(b"ready"), "the server didn't start"
        yield process
    finally:
        process.kill()
        process.wait()


def connect():
    return http.client.HTTPConnection("127.0.0.1", int(os.environ["PORT"]), timeout=120)


def request(method, path, token=None, body=None):
    headers = {"Content-Type": "application/json"}
    if token:
        headers["Authorization"] = f"Bearer {token}"
    connection = connect()
    connection.request(method, path, body and json.dumps(body), headers)
    return connection.getresponse()


def send(method, path, token=None, body=None):
    response = request(method, path, token, body)
    assert response.status < 300, (response.status, response.read())
    return response


def log_in(name="admin"):
    return json.load(send("POST", "/login", body={"name": name, "password": PASSWORD}))["token"]


def masks(count=200, size=20):
    return [{"mask": f"{i:03}".ljust(size, "K")} for i in range(count)]


def issue_key(token, machine):
    return json.load(send("POST", f"/machines/{machine}/keys", token, {"password": PASSWORD}))


def set_up(rules):
    """Adds the application "editor", and returns an engineer's token and a machine's key."""
    token = log_in()
    send("PUT", "/apps/editor", token, {"rules": rules})
    return token, issue_key(token, "rig")["key"]


def begin_upload(key, size, start=FORM_START, app="editor"):
    """Sends all that comes before the dump's own bytes."""
    connection = connect()
    connection.putrequest("POST", f"/apps/{app}/dumps")
    connection.putheader("Authorization", f"Bearer {key}")
    connection.putheader("Content-Type", "multipart/form-data; boundary=edge-of-part")
    connection.putheader("Content-Length", len(start) + size + len(FORM_END))
    connection.endheaders(start)
    return connection


def end_upload(connection):
    connection.send(FORM_END)
    response = connection.getresponse()
    return response.status, json.load(response)


def upload(key, file, start=FORM_START, app="editor"):
    connection = begin_upload(key, len(file), start, app)
    connection.send(file)
    return end_upload(connection)


def path_of(record):
    return f"/apps/{record['app']}/dumps/{record['id']}"


def download(token, record):
    return send("GET", f"{path_of(record)}/file", token)


def is_held_back(token, record):
    response = request("GET", f"{path_of(record)}/file", token)
    return response.status == 409 and json.load(response)["error"] == "needs_stripping"


def strip_again(token, record):
    return json.load(send("POST", f"{path_of(record)}/strip", token))


def move_to_viewer(token, record, rules, **options):
    """Gives the application "viewer" these rules first."""
    send("PUT", "/apps/viewer", token, {"rules": rules})
    return json.load(send("POST", f"{path_of(record)}/move", token, {"to": "viewer", **options}))


def is_on_disk(text):
    for path in pathlib.Path("data").rglob("*"):
        # The server may delete a file while this looks.
        with contextlib.suppress(FileNotFoundError):
            if path.is_file() and text in path.read_bytes():
                return True
    return False


def wait_until(condition, complaint):
    deadline = time.monotonic() + 30
    while not condition():
        assert time.monotonic() < deadline, complaint
        time.sleep(0.05)
