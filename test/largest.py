#!/usr/bin/env python3
"""Closes the slowest auction that there can be, on the built server.

Twenty one-hour candidates compete for nineteen hours, and nobody bids. So nearly every set is
allowed, and all twenty lose and need a search of their own.
"""
import json
import os
import subprocess
import time
import urllib.request

URL = os.environ["URL"]
EMAIL, PASSWORD = "engineer@example.com", "a-long-password"
cookies = {}


def call(export, **arguments):
    headers = {
        "content-type": "application/json",
        "origin": URL,
        "cookie": "; ".join(cookies.values()),
    }
    request = urllib.request.Request(f"{URL}/_calls/{export}", json.dumps(arguments).encode(), headers)
    with urllib.request.urlopen(request, timeout=60) as reply:
        for header in reply.headers.get_all("set-cookie", []):
            cookies[header.split("=")[0]] = header.split(";")[0]
        return json.loads(reply.read() or "null")


def wait_for_server():
    for _ in range(300):
        try:
            return urllib.request.urlopen(f"{URL}/healthz", timeout=5).close()
        except OSError:
            time.sleep(0.1)
    raise SystemExit("the server didn't start")


def open_auction():
    call("account/sign_in", email=EMAIL, password=PASSWORD)
    for name in ["Red", "Blue"]:
        call("teams/add", name=name)
    for number in range(20):
        call("candidates/add", details={"title": f"Change {number}", "summary": "", "hours": 1, "needs": []})
    settings = call("auction/current")["settings"]
    call("auction/change_settings", change={"was": settings, "now": {**settings, "hours": 19}})
    call("auction/open", seen=call("auction/current"), closes_at="2999-01-01T00:00:00Z")


settings = {**os.environ, "ADMIN_EMAIL": EMAIL, "ADMIN_PASSWORD": PASSWORD}
server = subprocess.Popen([os.environ["PROGRAM"]], env=settings)
try:
    wait_for_server()
    open_auction()
    started = time.monotonic()
    call("closing/close_now", number=1)
    print(f"The count took {time.monotonic() - started:.1f} s.")
    verdicts = [standing["verdict"] for standing in call("results/one", number=1)["standings"]]
    one_short = {"short": {"credits": 1, "joins": [], "displaces": [], "lost_a_tie": False}}
    assert verdicts == [one_short] * 20, verdicts
finally:
    server.terminate()
    server.wait()
