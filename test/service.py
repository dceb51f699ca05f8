# What the scripts share: starting the built server, and calling it.
import contextlib
import json
import os
import subprocess
import time
import urllib.error
import urllib.request

ADMIN = "the admin's token for this script"

# The longest that a name can be, in characters and in bytes.
NAME = "\N{ICE SKATE}" * 100

# The seconds that each route's slowest call has taken.
slowest = {}


# Returns the reply's JSON. Unless other statuses are expected, the call has to succeed.
def call(token, method, path, body=None, expected=None):
    request = urllib.request.Request(
        os.environ["URL"] + path,
        data=None if body is None else json.dumps(body).encode(),
        method=method,
        headers={"authorization": f"Bearer {token}", "content-type": "application/json"},
    )
    began = time.monotonic()
    try:
        reply = urllib.request.urlopen(request, timeout=120)
    except urllib.error.HTTPError as refusal:
        reply = refusal
    text = reply.read()
    successes = (200, 201) if method == "POST" else (200, 204)
    assert reply.status in (expected or successes), (method, path, reply.status, text[:300])
    route = method + " " + "/".join(":id" if part.isdigit() else part for part in path.split("/"))
    slowest[route] = max(slowest.get(route, 0), time.monotonic() - began)
    return json.loads(text or "null")


def wait_until_listening():
    for _ in range(300):
        try:
            urllib.request.urlopen(os.environ["URL"] + "/healthz").close()
            return
        except OSError:
            time.sleep(0.1)


@contextlib.contextmanager
def running_server():
    with open("server.log", "w") as log:
        settings = {**os.environ, "ADMIN_TOKEN": ADMIN}
        server = subprocess.Popen([os.environ["PROGRAM"]], env=settings, stderr=log)
    try:
        wait_until_listening()
        yield
    finally:
        server.terminate()
        server.wait()
