#!/usr/bin/env python3
"""Floods the built daemon, $PROGRAM, with the largest loads that its default limits allow."""
import json
import os
import socket
import subprocess
import time
from contextlib import contextmanager
from pathlib import Path

QUOTA = 1_000_000
CUSTOMERS = [
    {"name": "acme", "root": "/acme/", "users": [os.getuid()], "widen_at": 8},
    {"name": "bolt", "root": "/bolt/", "users": [os.getuid()]},
]
EVICT = """#!/bin/sh
echo "$1" >> runs
while [ -e hold ]; do sleep 0.05; done
if [ "$1" = /bolt/ ] && [ -e fail-once ]; then rm fail-once; exit 1; fi
"""
hold = Path("hold")


def eventually(is_so):
    deadline = time.monotonic() + 20
    while not is_so():
        assert time.monotonic() < deadline, "gave up waiting"
        time.sleep(0.05)


def connect():
    caller = socket.socket(socket.AF_UNIX)
    caller.connect("purge.sock")
    caller.settimeout(120)
    return caller


def ask(caller, paths):
    caller.sendall("".join(f'{{"path":"{path}"}}\n' for path in paths).encode())


def runs():
    return Path("runs").read_text().splitlines()


def hold_up_runs():
    """Has an idle daemon start a run that lasts until `hold` is removed."""
    hold.touch()
    count = len(runs())
    with connect() as caller:
        ask(caller, ["/acme/first"])
        eventually(lambda: len(runs()) > count)


@contextmanager
def busy_daemon(**environment):
    """Starts a daemon, whose first run lasts until `hold` is removed."""
    Path("customers.json").write_text(json.dumps(CUSTOMERS))
    Path("runs").write_text("")
    Path("evict").write_text(EVICT)
    Path("evict").chmod(0o755)
    arguments = "serve --socket purge.sock --customers customers.json --run ./evict --pause 0s".split()
    daemon = subprocess.Popen(
        [os.environ["PROGRAM"], *arguments], stdout=subprocess.PIPE, env=os.environ | environment
    )
    try:
        daemon.stdout.readline()
        hold_up_runs()
        yield daemon
    finally:
        daemon.terminate()
        assert daemon.wait(20) == 0


def flood(paths, last_line, refusal, folder):
    """Checks that the paths need one run. `last_line` is refused, which shows that all were read."""
    with busy_daemon(), connect() as caller:
        ask(caller, [*paths, last_line])
        answers = map(json.loads, caller.makefile("rb"))
        assert next(answers)["code"] == refusal
        hold.unlink()
        unanswered = dict(enumerate(paths, start=1))
        while unanswered:
            receipt = next(answers)
            assert (receipt["type"], receipt["purged"]) == ("receipt", folder), receipt
            assert receipt["path"] == unanswered.pop(receipt["line"])
        assert runs() == ["/acme/first", folder]


def callers_that_leave_free_their_sockets():
    with busy_daemon() as daemon:
        for _ in range(500):
            with connect() as caller:
                ask(caller, ["/bolt/a"])
        eventually(lambda: len(os.listdir(f"/proc/{daemon.pid}/fd")) < 50)


def a_caller_may_write_everything_before_it_reads():
    with busy_daemon(), connect() as caller:
        hold.unlink()
        ask(caller, ["/bolt/a"] * 200_000)
        caller.shutdown(socket.SHUT_WR)
        assert sum(b'"receipt"' in line for line in caller.makefile("rb")) == 200_000


class Publisher:
    """A caller that keeps track of which of its lines were admitted."""

    def __init__(self):
        self.socket = connect()
        self.answers = map(json.loads, self.socket.makefile("rb"))
        self.lines_sent = 0
        self.admitted = set()

    def ask(self, paths):
        """Returns false if memory was short. No run may end meanwhile."""
        # A path that's denied ends the batch, so its refusal shows that the batch was read.
        ask(self.socket, [*paths, "/nobody/a"])
        self.admitted.update(range(self.lines_sent + 1, self.lines_sent + len(paths) + 2))
        self.lines_sent += len(paths) + 1
        has_room = True
        while self.lines_sent in self.admitted:
            refusal = next(self.answers)
            self.admitted.remove(refusal["line"])
            has_room = has_room and refusal["reason"] != "the daemon is short of memory"
        return has_room

    def fill_memory(self, pattern):
        """Asks for numbered paths until memory is short, and returns how many are waiting."""
        while self.ask([pattern.format(self.lines_sent + n) for n in range(99)]):
            pass
        return len(self.admitted)

    def expect_receipts(self):
        while self.admitted:
            receipt = next(self.answers)
            assert receipt["type"] == "receipt", receipt
            self.admitted.remove(receipt["line"])


def a_shortage_of_memory_loses_no_request(limit, padding):
    """Asks until the daemon is short of memory. All that it admitted must survive a failed run."""
    Path("fail-once").touch()
    with busy_daemon(STET_MEMORY=limit):
        publisher = Publisher()
        publisher.ask(["/bolt/"])
        assert publisher.fill_memory("/bolt/a/{}" + padding) > 1000
        hold.unlink()
        publisher.expect_receipts()
        ask(publisher.socket, ["/bolt/a"])
        assert next(publisher.answers)["type"] == "receipt"


def callers_that_stay_connected_leave_room_for_others():
    with busy_daemon(STET_MEMORY="40M"):
        publishers = [Publisher() for _ in range(20)]
        for at, publisher in enumerate(publishers):
            hold.touch()
            assert publisher.ask(["/bolt/a"] * 10_000), f"memory is short after {at} callers"
            hold.unlink()
            publisher.expect_receipts()


def answered_requests_leave_no_memory_behind(pattern, has_failed_run):
    """However a flood went, the daemon then has as much room as before, but for a small margin."""
    # The memory in use varies by about a megabyte at any size, so a small limit would hide a leak.
    with busy_daemon(STET_MEMORY="400M"):
        publisher = Publisher()

        def finish():
            hold.unlink()
            publisher.expect_receipts()
            hold_up_runs()

        before = publisher.fill_memory("/bolt/a")
        finish()

        # The folder comes last, so until then the paths may have jobs of their own.
        assert publisher.ask([pattern.format(n) for n in range(before // 2)] + ["/bolt/"])
        if has_failed_run:
            Path("fail-once").touch()
        finish()

        after = publisher.fill_memory("/bolt/a")
        assert after > 0.99 * before, f"room for {before} requests, and then for {after}"


# Widening condenses a whole site's files.
flood([f"/acme/{n % 100}/{n}" for n in range(100_000)], "", "invalid", "/acme/")

# Without it, the tree holds a whole quota of jobs until a folder absorbs them.
flood([f"/bolt/{n % 1000}/{n}" for n in range(QUOTA - 1)] + ["/bolt/"], "/bolt/a", "busy", "/bolt/")

# These paths are as long and as deep as they can be, and the last is a byte too long.
deep = [f"/bolt/{n:04}" + "/a" * 2043 for n in range(2000)]
flood(deep + ["/bolt/"], deep[0] + "a", "invalid", "/bolt/")

callers_that_leave_free_their_sockets()
a_caller_may_write_everything_before_it_reads()
for limit, padding in [("100M", 0), ("200M", 200), ("48M", 4000)]:
    a_shortage_of_memory_loses_no_request(limit, "x" * padding)
callers_that_stay_connected_leave_room_for_others()
for pattern in ["/bolt/a", "/bolt/a/{}", "/bolt/{}/a"]:
    for has_failed_run in [False, True]:
        answered_requests_leave_no_memory_behind(pattern, has_failed_run)
