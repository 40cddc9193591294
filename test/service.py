"""Starts the built program for a script, and calls it."""
import fcntl
import json
import os
import subprocess
import time
import urllib.error
import urllib.request
from collections import defaultdict
from concurrent.futures import ThreadPoolExecutor

ADMIN = "the-admin-token-for-this-test"

# The longest time that each kind of call took, by its method and its label or path.
slowest = defaultdict(float)


def port_of(copy):
    return int(os.environ["PORT"]) + copy


def url_of(copy):
    return f"{os.environ['URL'].rsplit(':', 1)[0]}:{port_of(copy)}"


def send(token, method, path, body=None, label=None, copy=0):
    """Returns the reply's status and its JSON, whether or not it's a refusal."""
    request = urllib.request.Request(
        url_of(copy) + path,
        data=None if body is None else json.dumps(body, separators=(",", ":")).encode(),
        method=method,
        headers={"authorization": f"Bearer {token}", "content-type": "application/json"},
    )
    began = time.monotonic()
    try:
        with urllib.request.urlopen(request, timeout=120) as reply:
            status, text = reply.status, reply.read()
    except urllib.error.HTTPError as refusal:
        status, text = refusal.code, refusal.read()
    label = f"{method} {label or path}"
    slowest[label] = max(slowest[label], time.monotonic() - began)
    return status, json.loads(text) if text else None


def call(token, method, path, body=None, label=None, refused_as=None, copy=0):
    """Returns the reply's JSON. The call has to succeed, or be refused with the given code or status."""
    status, reply = send(token, method, path, body, label, copy)
    if refused_as is None:
        assert status < 300, f"{method} {path}: {status} {reply}"
    else:
        assert status >= 400, f"{method} {path} wasn't refused"
        assert refused_as in [reply.get("code"), status], f"{method} {path}: {status} {reply}"
    return reply


def check_each_call_took_under(seconds):
    too_slow = {label: took for label, took in slowest.items() if took >= seconds}
    assert not too_slow, f"the limit is {seconds:.1f} s: {too_slow}"


def at_once(task, items):
    with ThreadPoolExecutor(len(items)) as pool:
        return list(pool.map(task, items))


def wait_until_up(server, copy):
    for _ in range(600):
        assert server.poll() is None, "the server exited"
        try:
            return urllib.request.urlopen(url_of(copy) + "/healthz", timeout=5).close()
        except OSError:
            time.sleep(0.1)
    raise SystemExit("the server didn't start")


def add_account(role, **more):
    account = call(ADMIN, "POST", "/accounts", {"name": role, "role": role, **more})
    return call(ADMIN, "POST", f"/accounts/{account['id']}/token", label="token")["token"]


def with_server(run, copies=1):
    """The copies share one database. Scripts take turns, since several need all the cores, and time their calls."""
    fcntl.flock(os.open(__file__, os.O_RDONLY), fcntl.LOCK_EX)
    servers = [
        subprocess.Popen([os.environ["PROGRAM"]], env={**os.environ, "ADMIN_TOKEN": ADMIN, "PORT": str(port_of(copy))})
        for copy in range(copies)
    ]
    try:
        for copy, server in enumerate(servers):
            wait_until_up(server, copy)
        run()
    finally:
        for server in servers:
            server.terminate()
            server.wait()
        for label, seconds in slowest.items():
            print(f"{seconds:6.2f} s  {label}")
