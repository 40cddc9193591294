"""Starts the built program for a script, and calls it."""
import json
import os
import subprocess
import time
import urllib.error
import urllib.request
from collections import defaultdict

ADMIN = "the-admin-token-for-this-test"

# The longest time that each kind of call took, by its method and its label or path.
slowest = defaultdict(float)


def call(token, method, path, body=None, label=None, refused_as=None):
    """Returns the reply's JSON. The call has to succeed, or be refused with the code that's given."""
    request = urllib.request.Request(
        os.environ["URL"] + path,
        data=None if body is None else json.dumps(body, separators=(",", ":")).encode(),
        method=method,
        headers={"authorization": f"Bearer {token}", "content-type": "application/json"},
    )
    began = time.monotonic()
    try:
        with urllib.request.urlopen(request, timeout=120) as reply:
            text = reply.read()
        assert refused_as is None, f"{method} {path} wasn't refused"
    except urllib.error.HTTPError as refusal:
        text = refusal.read()
        if refused_as is None or json.loads(text).get("code") != refused_as:
            raise SystemExit(f"{method} {path}: {refusal.code} {text}")
    label = f"{method} {label or path}"
    slowest[label] = max(slowest[label], time.monotonic() - began)
    return json.loads(text) if text else None


def wait_until_up(server):
    for _ in range(600):
        assert server.poll() is None, "the server exited"
        try:
            return urllib.request.urlopen(os.environ["URL"] + "/healthz", timeout=5).close()
        except OSError:
            time.sleep(0.1)
    raise SystemExit("the server didn't start")


def add_account(role, **more):
    account = call(ADMIN, "POST", "/accounts", {"name": role, "role": role, **more})
    return call(ADMIN, "POST", f"/accounts/{account['id']}/token", label="token")["token"]


def with_server(run):
    server = subprocess.Popen([os.environ["PROGRAM"]], env={**os.environ, "ADMIN_TOKEN": ADMIN})
    try:
        wait_until_up(server)
        run()
    finally:
        server.terminate()
        server.wait()
        for label, seconds in slowest.items():
            print(f"{seconds:6.2f} s  {label}")
