"""Starts and calls the built server, for the scripts beside this file."""
import contextlib
import http.client
import json
import os
import subprocess
import time

# The limits that README.md gives.
BANDS, ORDERS, INSTRUMENTS, FIRMS, BODY_BYTES = 1_000, 500_000, 100_000, 5_000, 32 << 20
PASSWORD = "a long password"
FORM_TYPE = "multipart/form-data; boundary=cut"


def start():
    settings = {**os.environ, "ADMIN_NAME": "admin", "ADMIN_PASSWORD": PASSWORD}
    server = subprocess.Popen([os.environ["PROGRAM"]], env=settings, stdout=subprocess.PIPE)
    assert server.stdout.readline(), "the server didn't start"
    return server


def send(path, token=None, body=None, content_type="application/json"):
    """Returns the reply's status and body. A body that's an iterator is sent in chunks."""
    headers = {"content-type": content_type} if body else {}
    if token:
        headers["authorization"] = f"Bearer {token}"
    began = time.monotonic()
    connection = http.client.HTTPConnection("127.0.0.1", int(os.environ["PORT"]), timeout=120)

    # The server may refuse a body, and stop reading it, before it has all been sent.
    with contextlib.suppress(BrokenPipeError, ConnectionResetError):
        connection.request("POST" if body else "GET", path, body, headers)
    response = connection.getresponse()
    reply = response.read()
    connection.close()
    print(f"{path}: {response.status}, {len(reply)} bytes in {time.monotonic() - began:.2f} s")
    return response.status, reply


def call(path, token=None, body=None, content_type="application/json"):
    """Returns the body of a reply that has to be a success."""
    status, reply = send(path, token, body, content_type)
    assert status in (200, 201), f"{path}: {status} {reply}"
    return reply


def post(path, token, **fields):
    return json.loads(call(path, token, json.dumps(fields).encode()))


def form(date, order_count=None, **files):
    """An upload's body. Each file is a list of its rows."""
    body = ""
    for name, value in [("effective_date", date), ("order_count", order_count)]:
        if value is not None:
            body += f'--cut\r\nContent-Disposition: form-data; name="{name}"\r\n\r\n{value}\r\n'
    for name, rows in files.items():
        body += f'--cut\r\nContent-Disposition: form-data; name="{name}"; filename="f.csv"\r\n\r\n'
        body += "".join(f"{row}\n" for row in rows) + "\r\n"
    return (body + "--cut--\r\n").encode()
