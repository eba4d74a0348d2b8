#!/usr/bin/env python3
"""Sends a reminder from the built server to 20 teams, or as many as the argument says.

It first tries with no mail settings. A scene can't, since a test's build then prints its mail.
"""
import email
import json
import os
import queue
import socketserver
import subprocess
import sys
import threading
import time
import urllib.error
import urllib.request

URL = os.environ["URL"]
EMAIL, PASSWORD = "engineer@example.com", "a-long-password"
TEAM_COUNT = int(sys.argv[1]) if len(sys.argv) > 1 else 20
cookies, inbox = {}, queue.Queue()


class Relay(socketserver.StreamRequestHandler):
    def handle(self):
        self.wfile.write(b"220 Hello\r\n")
        for line in self.rfile:
            if line == b"DATA\r\n":
                self.wfile.write(b"354 Go on\r\n")
                inbox.put(email.message_from_bytes(b"".join(iter(self.rfile.__next__, b".\r\n"))))
            self.wfile.write(b"250 OK\r\n")


def call(export, **arguments):
    headers = {"content-type": "application/json", "origin": URL, "cookie": "; ".join(cookies.values())}
    request = urllib.request.Request(f"{URL}/_calls/{export}", json.dumps(arguments).encode(), headers)
    with urllib.request.urlopen(request, timeout=60) as reply:
        for header in reply.headers.get_all("set-cookie", []):
            cookies[header.split("=")[0]] = header.split(";")[0]
        return json.loads(reply.read() or "null")


def with_server(settings, work):
    settings = {**os.environ, "ADMIN_EMAIL": EMAIL, "ADMIN_PASSWORD": PASSWORD, **settings}
    server = subprocess.Popen([os.environ["PROGRAM"]], env=settings)
    try:
        for _ in range(300):
            try:
                urllib.request.urlopen(f"{URL}/healthz", timeout=5).close()
                break
            except OSError:
                time.sleep(0.1)
        call("account/sign_in", email=EMAIL, password=PASSWORD)
        work()
    finally:
        server.terminate()
        server.wait()


def open_bidding():
    call("candidates/add", details={"title": "Base", "summary": "", "hours": 1, "needs": []})
    for number in range(TEAM_COUNT):
        team_id = call("teams/add", name=f"Team {number}")
        call("people/invite", name="Member", email=f"member{number}@example.com", team_id=team_id)
    for _ in range(TEAM_COUNT):
        link = inbox.get(timeout=60).get_payload(decode=True).decode().split()[0]
        call("reset/set_password", code=link.split("#")[1], password=PASSWORD)
    call("auction/open", seen=call("auction/current"), closes_at="2999-03-03T17:00:00Z")


def be_refused():
    try:
        call("reminders/send", number=1)
    except urllib.error.HTTPError as refusal:
        assert json.load(refusal)["message"] == "This site can't send email yet."
    assert call("reminders/last", number=1) is None


def remind():
    started = time.monotonic()
    call("reminders/send", number=1)
    replied = time.monotonic()
    mails = [inbox.get(timeout=60) for _ in range(TEAM_COUNT)]
    print(f"The reply took {replied - started:.2f} s, and the mail {time.monotonic() - replied:.2f} s more.")
    texts = {mail["to"]: mail.get_payload(decode=True).decode() for mail in mails}
    for number in range(TEAM_COUNT):
        assert texts[f"member{number}@example.com"].startswith(f"Your team, Team {number}, has no bids")


with socketserver.ThreadingTCPServer(("127.0.0.1", 0), Relay) as relay:
    relay.daemon_threads = True
    threading.Thread(target=relay.serve_forever, daemon=True).start()
    mail_settings = {
        "SMTP": f"127.0.0.1:{relay.server_address[1]}",
        "MAIL_FROM": "app@example.com",
        "SITE_URL": "https://app.example",
    }
    with_server(mail_settings, open_bidding)
    with_server({}, be_refused)
    with_server(mail_settings, remind)
