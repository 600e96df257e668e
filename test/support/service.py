"""Starts the built server and calls it, for the scripts in test/ and slow/."""
import contextlib
import http.client
import json
import os
import subprocess
import time

ENGINEER = "test-token-of-an-engineer"
APP = "test-token-of-an-application"


def call(token, method, path, body=None, status=200):
    connection = http.client.HTTPConnection("127.0.0.1", int(os.environ["PORT"]), timeout=60)
    with contextlib.closing(connection):
        headers = {"authorization": f"Bearer {token}", "content-type": "application/json"}
        connection.request(method, path, json.dumps(body) if isinstance(body, dict) else body, headers)
        reply = connection.getresponse()
        text = reply.read()
    assert reply.status == status, (method, path, reply.status, text[:500])
    return json.loads(text) if text.startswith(b"{") else None


@contextlib.contextmanager
def running(program=None):
    """Runs the server on ./data, and kills it without warning at the end."""
    settings = {"ENGINEER_TOKENS": f"eve:{ENGINEER}", "APP_TOKENS": f"shop:{APP}", "DATA": "data"}
    with open("server.log", "a") as log:
        command = [program or os.environ["PROGRAM"]]
        server = subprocess.Popen(command, env={**os.environ, **settings}, stdout=log, stderr=log)
    try:
        deadline = time.monotonic() + 60
        while True:
            try:
                call(ENGINEER, "GET", "/healthz")
                break
            except ConnectionError:
                assert server.poll() is None and time.monotonic() < deadline, "it didn't start"
                time.sleep(0.05)
        yield server
    finally:
        server.kill()
        server.wait()
