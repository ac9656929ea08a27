#!/usr/bin/env python3
"""Floods the built daemon, $PROGRAM, with the largest loads that its default limits allow."""
import json
import os
import socket
import subprocess
import time
from contextlib import contextmanager
from pathlib import Path

QUOTA = 1_000_000
CUSTOMERS = [
    {"name": "acme", "root": "/acme/", "users": [os.getuid()], "widen_at": 8},
    {"name": "bolt", "root": "/bolt/", "users": [os.getuid()]},
]
hold = Path("hold")


def eventually(is_so):
    deadline = time.monotonic() + 20
    while not is_so():
        assert time.monotonic() < deadline, "gave up waiting"
        time.sleep(0.05)


def connect():
    caller = socket.socket(socket.AF_UNIX)
    caller.connect("purge.sock")
    caller.settimeout(120)
    return caller


def ask(caller, paths):
    caller.sendall("".join(f'{{"path":"{path}"}}\n' for path in paths).encode())


def runs():
    return Path("runs").read_text().splitlines()


@contextmanager
def busy_daemon():
    """Starts a daemon, whose first run lasts until `hold` is removed."""
    Path("customers.json").write_text(json.dumps(CUSTOMERS))
    Path("runs").write_text("")
    Path("evict").write_text('#!/bin/sh\necho "$1" >> runs\nwhile [ -e hold ]; do sleep 0.05; done\n')
    Path("evict").chmod(0o755)
    hold.touch()
    arguments = "serve --socket purge.sock --customers customers.json --run ./evict".split()
    daemon = subprocess.Popen([os.environ["PROGRAM"], *arguments], stdout=subprocess.PIPE)
    try:
        daemon.stdout.readline()
        with connect() as first:
            ask(first, ["/acme/first"])
            eventually(runs)
        yield daemon
    finally:
        daemon.terminate()
        assert daemon.wait(20) == 0


def flood(paths, last_line, refusal, folder):
    """Checks that the paths need one run. `last_line` is refused, which shows that all were read."""
    with busy_daemon(), connect() as caller:
        ask(caller, [*paths, last_line])
        answers = map(json.loads, caller.makefile("rb"))
        assert next(answers)["code"] == refusal
        hold.unlink()
        unanswered = dict(enumerate(paths, start=1))
        while unanswered:
            receipt = next(answers)
            assert (receipt["type"], receipt["purged"]) == ("receipt", folder), receipt
            assert receipt["path"] == unanswered.pop(receipt["line"])
        assert runs() == ["/acme/first", folder]


def callers_that_leave_free_their_sockets():
    with busy_daemon() as daemon:
        for _ in range(500):
            with connect() as caller:
                ask(caller, ["/bolt/a"])
        eventually(lambda: len(os.listdir(f"/proc/{daemon.pid}/fd")) < 50)


def a_caller_may_write_everything_before_it_reads():
    with busy_daemon(), connect() as caller:
        hold.unlink()
        ask(caller, ["/bolt/a"] * 200_000)
        caller.shutdown(socket.SHUT_WR)
        assert sum(b'"receipt"' in line for line in caller.makefile("rb")) == 200_000


# Widening condenses a whole site's files.
flood([f"/acme/{n % 100}/{n}" for n in range(100_000)], "", "invalid", "/acme/")

# Without it, the tree holds a whole quota of jobs until a folder absorbs them.
flood([f"/bolt/{n % 1000}/{n}" for n in range(QUOTA - 1)] + ["/bolt/"], "/bolt/a", "busy", "/bolt/")

# These paths are as long and as deep as they can be, and the last is a byte too long.
deep = [f"/bolt/{n:04}" + "/a" * 2043 for n in range(2000)]
flood(deep + ["/bolt/"], deep[0] + "a", "invalid", "/bolt/")

callers_that_leave_free_their_sockets()
a_caller_may_write_everything_before_it_reads()
