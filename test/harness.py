"""Starts the built server, and talks to it as an engineer and as a reporter."""
import contextlib
import http.client
import json
import os
import pathlib
import subprocess
import time

PASSWORD = "a long password"
PART = b"--edge-of-part\r\nContent-Disposition: form-data; name="
FORM_START = (
    PART + b"build\r\n\r\n1.0\r\n"
    + PART + b"signature\r\n\r\nSIGSEGV\r\n"
    + PART + b"dump; filename=core\r\n\r\n"
)
FORM_END = b"\r\n--edge-of-part--\r\n"


@contextlib.contextmanager
def server():
    settings = dict(os.environ, ADMIN_NAME="admin", ADMIN_PASSWORD=PASSWORD)
    process = subprocess.Popen([os.environ["PROGRAM"]], env=settings, stdout=subprocess.PIPE)
    try:
        assert process.stdout.readline().startswith(b"ready"), "the server didn't start"
        yield process
    finally:
        process.kill()
        process.wait()


def connect():
    return http.client.HTTPConnection("127.0.0.1", int(os.environ["PORT"]), timeout=120)


def request(method, path, token=None, body=None):
    headers = {"Content-Type": "application/json"}
    if token:
        headers["Authorization"] = f"Bearer {token}"
    connection = connect()
    connection.request(method, path, body and json.dumps(body), headers)
    return connection.getresponse()


def send(method, path, token=None, body=None):
    response = request(method, path, token, body)
    assert response.status < 300, (response.status, response.read())
    return response


def log_in():
    return json.load(send("POST", "/login", body={"name": "admin", "password": PASSWORD}))["token"]


def set_up(rules):
    """Adds the application "editor", and returns an engineer's token and a machine's key."""
    token = log_in()
    send("PUT", "/apps/editor", token, {"rules": rules})
    return token, json.load(send("POST", "/machines/rig/keys", token, {"password": PASSWORD}))["key"]


def begin_upload(key, size):
    """Sends all that comes before the dump's own bytes."""
    connection = connect()
    connection.putrequest("POST", "/apps/editor/dumps")
    connection.putheader("Authorization", f"Bearer {key}")
    connection.putheader("Content-Type", "multipart/form-data; boundary=edge-of-part")
    connection.putheader("Content-Length", len(FORM_START) + size + len(FORM_END))
    connection.endheaders(FORM_START)
    return connection


def end_upload(connection):
    connection.send(FORM_END)
    response = connection.getresponse()
    return response.status, json.load(response)


def upload(key, file):
    connection = begin_upload(key, len(file))
    connection.send(file)
    return end_upload(connection)


def path_of(record):
    return f"/apps/{record['app']}/dumps/{record['id']}"


def download(token, record):
    return send("GET", f"{path_of(record)}/file", token)


def is_held_back(token, record):
    response = request("GET", f"{path_of(record)}/file", token)
    return response.status == 409 and json.load(response)["error"] == "needs_stripping"


def strip_again(token, record):
    return json.load(send("POST", f"{path_of(record)}/strip", token))


def move_to_viewer(token, record, rules, **options):
    """Gives the application "viewer" these rules first."""
    send("PUT", "/apps/viewer", token, {"rules": rules})
    return json.load(send("POST", f"{path_of(record)}/move", token, {"to": "viewer", **options}))


def is_on_disk(text):
    for path in pathlib.Path("data").rglob("*"):
        # The server may delete a file while this looks.
        with contextlib.suppress(FileNotFoundError):
            if path.is_file() and text in path.read_bytes():
                return True
    return False


def wait_until(condition, complaint):
    deadline = time.monotonic() + 30
    while not condition():
        assert time.monotonic() < deadline, complaint
        time.sleep(0.05)
