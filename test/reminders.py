#!/usr/bin/env python3
"""Sends a reminder from the built server to 20 teams, or as many as the argument says.

It first tries with no mail settings. A scene can't, since a test's build then prints its mail.
"""
import email
import json
import queue
import socketserver
import sys
import threading
import time
import urllib.error

from built_server import PASSWORD, call, running

TEAM_COUNT = int(sys.argv[1]) if len(sys.argv) > 1 else 20
inbox = queue.Queue()


class Relay(socketserver.StreamRequestHandler):
    def handle(self):
        self.wfile.write(b"220 Hello\r\n")
        for line in self.rfile:
            if line == b"DATA\r\n":
                self.wfile.write(b"354 Go on\r\n")
                inbox.put(email.message_from_bytes(b"".join(iter(self.rfile.__next__, b".\r\n"))))
            self.wfile.write(b"250 OK\r\n")


def open_bidding():
    call("candidates/add", details={"title": "Base", "summary": "", "hours": 1, "needs": []})
    for number in range(TEAM_COUNT):
        team_id = call("teams/add", name=f"Team {number}")
        call("people/invite", name="Member", email=f"member{number}@example.com", team_id=team_id)
    for _ in range(TEAM_COUNT):
        link = inbox.get(timeout=60).get_payload(decode=True).decode().split()[0]
        call("reset/set_password", code=link.split("#")[1], password=PASSWORD)
    call("auction/open", seen=call("auction/current"), closes_at="2999-03-03T17:00:00Z")


def be_refused():
    try:
        call("reminders/send", number=1)
    except urllib.error.HTTPError as refusal:
        assert json.load(refusal)["message"] == "This site can't send email yet."
    assert call("reminders/last", number=1) is None


def remind():
    started = time.monotonic()
    call("reminders/send", number=1)
    replied = time.monotonic()
    mails = [inbox.get(timeout=60) for _ in range(TEAM_COUNT)]
    print(f"The reply took {replied - started:.2f} s, and the mail {time.monotonic() - replied:.2f} s more.")
    texts = {mail["to"]: mail.get_payload(decode=True).decode() for mail in mails}
    for number in range(TEAM_COUNT):
        assert texts[f"member{number}@example.com"].startswith(f"Your team, Team {number}, has no bids")


with socketserver.ThreadingTCPServer(("127.0.0.1", 0), Relay) as relay:
    relay.daemon_threads = True
    threading.Thread(target=relay.serve_forever, daemon=True).start()
    mail_settings = {
        "SMTP": f"127.0.0.1:{relay.server_address[1]}",
        "MAIL_FROM": "app@example.com",
        "SITE_URL": "https://app.example",
    }
    with running(**mail_settings):
        open_bidding()
    with running():
        be_refused()
    with running(**mail_settings):
        remind()
