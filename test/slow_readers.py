#!/usr/bin/env python3
"""Tries the built daemon with callers that write, and are slow to read their replies."""
import json
import os
import sys
import time

sys.dont_write_bytecode = True
from harness import connect, runs, saving_daemon, start_afresh

CUSTOMERS = [
    {"name": "acme", "root": "/acme/", "users": [os.getuid()]},
    {"name": "bolt", "root": "/bolt/", "users": [os.getuid()], "widen_at": 3},
]


def a_flood_is_purged_before_its_caller_reads():
    start_afresh()
    with saving_daemon(customers=CUSTOMERS), connect() as caller, caller.makefile("rb") as lines:
        asks = (f'{{"path":"/bolt/a/{n}","within_ms":3000}}\n' for n in range(50_000))
        caller.sendall("".join(asks).encode())
        time.sleep(10)
        runs_before_reading, accepted, answered = runs(), set(), set()
        for _ in range(100_000):
            reply = json.loads(next(lines))
            if reply["type"] == "accepted":
                accepted.add(reply["line"])
            else:
                assert reply["line"] in accepted and not reply["late"], reply
                answered.add(reply["line"])
        assert len(answered) == 50_000 and runs() == runs_before_reading


a_flood_is_purged_before_its_caller_reads()
