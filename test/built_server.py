"""Starts the built server for a script, and calls its exports as the release engineer."""
import contextlib
import json
import os
import subprocess
import time
import urllib.request

URL = os.environ["URL"]
EMAIL, PASSWORD = "engineer@example.com", "a-long-password"
cookies = {}


def call(export, **arguments):
    headers = {"content-type": "application/json", "origin": URL, "cookie": "; ".join(cookies.values())}
    request = urllib.request.Request(f"{URL}/_calls/{export}", json.dumps(arguments).encode(), headers)
    with urllib.request.urlopen(request, timeout=60) as reply:
        for header in reply.headers.get_all("set-cookie", []):
            cookies[header.split("=")[0]] = header.split(";")[0]
        return json.loads(reply.read() or "null")


def wait_for_server():
    for _ in range(300):
        try:
            return urllib.request.urlopen(f"{URL}/healthz", timeout=5).close()
        except OSError:
            time.sleep(0.1)
    raise SystemExit("the server didn't start")


@contextlib.contextmanager
def running(**settings):
    """Runs the server with these settings, and with the engineer signed in."""
    settings = {**os.environ, "ADMIN_EMAIL": EMAIL, "ADMIN_PASSWORD": PASSWORD, **settings}
    server = subprocess.Popen([os.environ["PROGRAM"]], env=settings)
    try:
        wait_for_server()
        call("account/sign_in", email=EMAIL, password=PASSWORD)
        yield
    finally:
        server.terminate()
        server.wait()
