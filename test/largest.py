#!/usr/bin/env python3
"""Closes the slowest auction that there can be, on the built server, early and at its deadline,
and recounts it.

Twenty one-hour candidates compete for nineteen hours, and nobody bids. So nearly every set is
allowed, and all twenty lose and need a search of their own.
"""
import datetime
import time

from built_server import call, running


def open_auction(seconds):
    for number in range(20):
        call("candidates/add", details={"title": f"Change {number}", "summary": "", "hours": 1, "needs": []})
    settings = call("auction/current")["settings"]
    call("auction/change_settings", change={"was": settings, "now": {**settings, "hours": 19}})
    seen = call("auction/current")
    deadline = datetime.datetime.now(datetime.timezone.utc) + datetime.timedelta(seconds=seconds)
    call("auction/open", seen=seen, closes_at=deadline.strftime("%Y-%m-%dT%H:%M:%SZ"))


def wait_for_result(number):
    for _ in range(240):
        if any(past["number"] == number for past in call("results/list")):
            return
        time.sleep(0.25)
    raise SystemExit("the auction didn't close at its deadline")


def check_result(number):
    verdicts = [standing["verdict"] for standing in call("results/one", number=number)["report"]["standings"]]
    one_short = {"short": {"credits": 1, "joins": [], "displaces": [], "lost_a_tie": False}}
    assert verdicts == [one_short] * 20, verdicts


def recount(number):
    """With twenty hours, every set is allowed."""
    lines = [{"number": at + 1, "hours": 1, "is_pulled": False, "is_verified": False} for at in range(20)]
    arguments = {"number": number, "began_from": 0, "proposal": {"hours": 20, "lines": lines}}
    started = time.monotonic()
    preview = call("recounting/preview", **arguments)
    previewed = time.monotonic()
    call("recounting/publish", reason="An hour more", **arguments)
    print(f"The preview took {previewed - started:.1f} s, and publishing {time.monotonic() - previewed:.1f} s.")
    latest = call("results/one", number=number)
    assert latest["which"] == 1 and latest["report"] == preview["report"], latest
    check_result(number)


with running():
    for name in ["Red", "Blue"]:
        call("teams/add", name=name)

    open_auction(seconds=3600)
    started = time.monotonic()
    call("closing/close_now", number=1, done=[])
    print(f"The count took {time.monotonic() - started:.1f} s.")
    check_result(1)
    recount(1)

    # The deadline's job has limits of its own, and nobody can close the auction in its place.
    call("closing/start_next", number=1)
    open_auction(seconds=6)
    wait_for_result(2)
    check_result(2)
