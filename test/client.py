# How the scripts start the built server and call it. Each thread has a connection of its own.
import http.client
import json
import os
import secrets
import subprocess
import threading
import time
from datetime import datetime, timedelta, timezone

OFFICER = secrets.token_hex(16)

# The server closes a connection that's left idle, so one that has rested this long isn't used again.
MAX_IDLE_SECONDS = 5

_thread = threading.local()


def _connection():
    if not hasattr(_thread, "connection"):
        _thread.connection = http.client.HTTPConnection("127.0.0.1", int(os.environ["PORT"]), timeout=300)
    elif time.monotonic() - _thread.last_used > MAX_IDLE_SECONDS:
        _thread.connection.close()  # Its next request opens it again.
    _thread.last_used = time.monotonic()
    return _thread.connection


def start():
    env = {**os.environ, "OFFICER_TOKENS": f"olga:{OFFICER}", "DATA": "data"}
    with open("server.log", "a") as log:
        server = subprocess.Popen([os.environ["PROGRAM"]], env=env, stdout=subprocess.PIPE, stderr=log)
    assert server.stdout.readline().startswith(b"ready"), open("server.log").read()[-2000:]
    _connection().close()  # If it was open, it was to an earlier server.
    return server


def stop(server):
    server.terminate()
    assert server.wait(60) == 0


# Returns the reply's status and its JSON.
def send(method, path, body=None, token=OFFICER):
    connection = _connection()
    headers = {"Content-Type": "application/json", "Authorization": f"Bearer {token}"}
    connection.request(method, path, None if body is None else json.dumps(body).encode(), headers)
    reply = connection.getresponse()
    text = reply.read()
    return reply.status, json.loads(text) if text else None


def call(method, path, body=None, token=OFFICER, status=200):
    got, answer = send(method, path, body, token)
    assert got == status, (method, path, got, answer)
    return answer


def every_item(path, token=OFFICER):
    cursor = ""
    while cursor is not None:
        page = call("GET", f"{path}?limit=1000&from={cursor}", token=token)
        yield from page["items"]
        cursor = page["next"]


def timed(what, work):
    began = time.monotonic()
    result = work()
    print(f"{what}: {time.monotonic() - began:.2f} s", flush=True)
    return result


def cpu_seconds(server):
    with open(f"/proc/{server.pid}/stat") as stat:
        user, system = stat.read().rpartition(")")[2].split()[11:13]
    return (int(user) + int(system)) / os.sysconf("SC_CLK_TCK")


def pass_deadline():
    call("PUT", "/round", {"deadline": (datetime.now(timezone.utc) + timedelta(seconds=5)).isoformat()})
    while call("GET", "/round")["phase"] == "open":
        time.sleep(0.2)
