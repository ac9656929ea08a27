#!/usr/bin/env python3
"""Floods the built daemon, $PROGRAM, with the largest loads that its default limits allow."""
import json
import os
import socket
import subprocess
import time
from contextlib import contextmanager
from pathlib import Path

QUOTA = 1_000_000
CUSTOMERS = [
    {"name": "acme", "root": "/acme/", "users": [os.getuid()], "widen_at": 8},
    {"name": "bolt", "root": "/bolt/", "users": [os.getuid()]},
]
EVICT = """#!/bin/sh
echo "$1" >> runs
while [ -e hold ]; do sleep 0.05; done
if [ "$1" = /bolt/ ] && [ -e fail-once ]; then rm fail-once; exit 1; fi
"""
hold = Path("hold")


def eventually(is_so):
    deadline = time.monotonic() + 20
    while not is_so():
        assert time.monotonic() < deadline, "gave up waiting"
        time.sleep(0.05)


def connect():
    caller = socket.socket(socket.AF_UNIX)
    caller.connect("purge.sock")
    caller.settimeout(120)
    return caller


def ask(caller, paths):
    caller.sendall("".join(f'{{"path":"{path}"}}\n' for path in paths).encode())


def runs():
    return Path("runs").read_text().splitlines()


@contextmanager
def busy_daemon(**environment):
    """Starts a daemon, whose first run lasts until `hold` is removed."""
    Path("customers.json").write_text(json.dumps(CUSTOMERS))
    Path("runs").write_text("")
    Path("evict").write_text(EVICT)
    Path("evict").chmod(0o755)
    hold.touch()
    arguments = "serve --socket purge.sock --customers customers.json --run ./evict --pause 0s".split()
    daemon = subprocess.Popen(
        [os.environ["PROGRAM"], *arguments], stdout=subprocess.PIPE, env=os.environ | environment
    )
    try:
        daemon.stdout.readline()
        with connect() as first:
            ask(first, ["/acme/first"])
            eventually(runs)
        yield daemon
    finally:
        daemon.terminate()
        assert daemon.wait(20) == 0


def flood(paths, last_line, refusal, folder):
    """Checks that the paths need one run. `last_line` is refused, which shows that all were read."""
    with busy_daemon(), connect() as caller:
        ask(caller, [*paths, last_line])
        answers = map(json.loads, caller.makefile("rb"))
        assert next(answers)["code"] == refusal
        hold.unlink()
        unanswered = dict(enumerate(paths, start=1))
        while unanswered:
            receipt = next(answers)
            assert (receipt["type"], receipt["purged"]) == ("receipt", folder), receipt
            assert receipt["path"] == unanswered.pop(receipt["line"])
        assert runs() == ["/acme/first", folder]


def callers_that_leave_free_their_sockets():
    with busy_daemon() as daemon:
        for _ in range(500):
            with connect() as caller:
                ask(caller, ["/bolt/a"])
        eventually(lambda: len(os.listdir(f"/proc/{daemon.pid}/fd")) < 50)


def a_caller_may_write_everything_before_it_reads():
    with busy_daemon(), connect() as caller:
        hold.unlink()
        ask(caller, ["/bolt/a"] * 200_000)
        caller.shutdown(socket.SHUT_WR)
        assert sum(b'"receipt"' in line for line in caller.makefile("rb")) == 200_000


def a_shortage_of_memory_loses_no_request(limit, padding):
    """Asks until the daemon is short of memory. All that it admitted must survive a failed run."""
    Path("fail-once").touch()
    with busy_daemon(STET_MEMORY=limit), connect() as caller:
        answers = map(json.loads, caller.makefile("rb"))
        ask(caller, ["/bolt/"])
        lines_sent, admitted = 1, {1}

        # A path that's denied ends each batch, so its refusal shows that the batch was read.
        is_short = False
        while not is_short:
            ask(caller, [f"/bolt/{lines_sent}/{n}{padding}" for n in range(99)] + ["/nobody/a"])
            admitted.update(range(lines_sent + 1, lines_sent + 101))
            lines_sent += 100
            while lines_sent in admitted:
                refusal = next(answers)
                admitted.remove(refusal["line"])
                is_short = is_short or refusal["reason"] == "the daemon is short of memory"

        assert len(admitted) > 1000
        hold.unlink()
        while admitted:
            receipt = next(answers)
            assert receipt["type"] == "receipt", receipt
            admitted.remove(receipt["line"])
        ask(caller, ["/bolt/a"])
        assert next(answers)["type"] == "receipt"


# Widening condenses a whole site's files.
flood([f"/acme/{n % 100}/{n}" for n in range(100_000)], "", "invalid", "/acme/")

# Without it, the tree holds a whole quota of jobs until a folder absorbs them.
flood([f"/bolt/{n % 1000}/{n}" for n in range(QUOTA - 1)] + ["/bolt/"], "/bolt/a", "busy", "/bolt/")

# These paths are as long and as deep as they can be, and the last is a byte too long.
deep = [f"/bolt/{n:04}" + "/a" * 2043 for n in range(2000)]
flood(deep + ["/bolt/"], deep[0] + "a", "invalid", "/bolt/")

callers_that_leave_free_their_sockets()
a_caller_may_write_everything_before_it_reads()
for limit, padding in [("100M", 0), ("200M", 200), ("48M", 4000)]:
    a_shortage_of_memory_loses_no_request(limit, "x" * padding)
