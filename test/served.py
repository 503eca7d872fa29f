# Starts the built server and calls it, for the scripts here and in slow/.
import http.client
import json
import os
import socket
import subprocess
import threading
import time
from concurrent.futures import ThreadPoolExecutor

PORT = int(os.environ["PORT"])
TOKENS = {name: f"token-of-{name}-for-the-tests" for name in ["sam", "ann", "bo"]}
SETTINGS = {"TOKENS": ",".join(f"{n}:{t}" for n, t in TOKENS.items()), "SUPERVISORS": "sam"}
_local = threading.local()


def launch(**overrides):
    with open("server.log", "a") as log:
        return subprocess.Popen([os.environ["PROGRAM"]], env={**os.environ, **SETTINGS, **overrides}, stderr=log)


def start():
    server = launch()
    while server.poll() is None:
        try:
            socket.create_connection(("127.0.0.1", PORT)).close()
            _local.connection = None
            return server
        except ConnectionRefusedError:
            time.sleep(0.05)
    raise AssertionError("the server didn't start")


def call(who, method, path, body=None, status=200, key=None):
    """Returns the JSON of a response that has to have this status."""
    if getattr(_local, "connection", None) is None:
        _local.connection = http.client.HTTPConnection("127.0.0.1", PORT, timeout=60)
    headers = {"Content-Type": "application/json", "Authorization": f"Bearer {TOKENS[who]}"}
    if key is not None:
        headers["Idempotency-Key"] = key
    _local.connection.request(method, path, None if body is None else json.dumps(body), headers)
    response = _local.connection.getresponse()
    text = response.read()
    assert response.status == status, (method, path, response.status, text)
    return json.loads(text)


def in_parallel(function, items):
    """Returns the function's result for each item, with 16 callers at once."""
    with ThreadPoolExecutor(16) as pool:
        results = list(pool.map(function, items))
    _local.connection = None  # The server may have closed this thread's while it was idle.
    return results
