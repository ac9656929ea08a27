#!/usr/bin/env python3
"""Checks that the built daemon accepts about as many purges whatever answers it has been keeping."""
import json
import os
import sys
import time

sys.dont_write_bytecode = True
from harness import ask, connect, hand_over, hold, hold_up_runs, idle_daemon, start_afresh

CUSTOMERS = [
    {"name": "acme", "root": "/acme/", "users": [os.getuid()]},
    {"name": "bolt", "root": "/bolt/", "users": [os.getuid()], "widen_at": 3},
]
EVICT = """#!/bin/sh
echo "$1" >> runs
while [ -e hold ]; do sleep 0.01; done
case $1 in /acme/bad/*) exit 1 ;; esac
"""


def purge_together(paths):
    """Waits for the receipts for bolt's paths. The others are left to pause."""
    hold_up_runs()
    with connect() as caller, caller.makefile("rb") as lines:
        ask(caller, paths)
        replies = map(json.loads, lines)
        assert all(next(replies)["type"] == "accepted" for _ in paths)
        hold.unlink()
        assert all(next(replies)["type"] == "receipt" for path in paths if path.startswith("/bolt/"))


def room_after(rounds, flags):
    """Returns how many new purges are accepted after the rounds."""
    start_afresh()
    flags = f"--state state --gather 0s --pause 1h {flags}"
    with idle_daemon(CUSTOMERS, EVICT, flags, env=os.environ | {"STET_MEMORY": "100M"}):
        for paths in rounds:
            purge_together(paths)

        hold_up_runs()
        count = 0
        for pause in [0, 2, 2, 2]:
            time.sleep(pause)
            accepted = 500
            while accepted == 500:
                accepted = len(hand_over([f"/bolt/a/{count + n}" for n in range(500)]))
                count += accepted
        return count


def some_requests_wait_among_answered_ones():
    paths = [f"/bolt/a/{n}" if n % 20 else f"/acme/bad/{n}" for n in range(2000)]
    rounds = [["/acme/bad/"] + [path.ljust(310, "x") for path in paths]] * 50
    keeping_one, keeping_many = room_after(rounds, "--keep 1"), room_after(rounds, "")
    assert keeping_one > 50_000 and keeping_many >= 0.95 * keeping_one, (keeping_one, keeping_many)


some_requests_wait_among_answered_ones()
