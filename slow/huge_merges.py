#!/usr/bin/env python3
"""Has the built daemon, $PROGRAM, merge backlogs that take it over 10 s, in each way that it can."""
import json
import os
import random
import socket
import sys
import tempfile
import time
from concurrent.futures import ProcessPoolExecutor, ThreadPoolExecutor
from pathlib import Path

sys.dont_write_bytecode = True
sys.path.insert(0, str(Path(__file__).resolve().parent.parent / "test"))
from harness import ask, connect, hold, hold_up_runs, idle_daemon, runs

BACKLOG = 3_000_000
CUSTOMERS = [
    {"name": "acme", "root": "/acme/", "users": [os.getuid()], "max_waiting": 4_000_000},
    {"name": "bolt", "root": "/bolt/", "users": [os.getuid()], "max_waiting": 4_000_000, "widen_at": 3},
]


class Publisher:
    """A caller that expects exactly one receipt for each path."""

    def __init__(self):
        self.socket = connect()
        lines = self.socket.makefile("rb")
        self.answers = (json.loads(line) for line in lines if b'"type":"accepted"' not in line)
        self.lines_sent = 0
        self.unanswered = set()

    def ask(self, paths):
        """Ends with a blank line, whose refusal shows that the others were read."""
        self.unanswered.update(range(self.lines_sent + 1, self.lines_sent + len(paths) + 1))
        self.lines_sent += len(paths) + 1
        with ThreadPoolExecutor() as threads:
            refusal = threads.submit(next, self.answers)
            ask(self.socket, [*paths, ""])
            assert refusal.result()["line"] == self.lines_sent

    def runs_in_receipts(self):
        self.socket.shutdown(socket.SHUT_WR)
        names = set()
        for answer in self.answers:
            if answer["type"] != "waiting":
                self.unanswered.remove(answer["line"])
                names.add((answer["run"], answer["purged"]))
        assert not self.unanswered
        return names


def every_line_is_answered(backlog, last_paths, folder, is_same_caller, flags="", fails_once=False):
    paths = [backlog.format(n) for n in range(BACKLOG)]
    random.shuffle(paths)
    with tempfile.TemporaryDirectory() as scratch:
        os.chdir(scratch)
        if fails_once:
            Path("fail-once").touch()
        with idle_daemon(CUSTOMERS, flags=flags):
            hold_up_runs()
            first = Publisher()
            first.ask(paths)
            second = first if is_same_caller else Publisher()
            with ThreadPoolExecutor() as threads:
                merge = threads.submit(second.ask, last_paths)
                time.sleep(2)  # This one calls in the middle of the merge.
                newcomer = Publisher()
                newcomer.ask([paths[0]])
                merge.result()

            hold.unlink()
            names = set().union(*(each.runs_in_receipts() for each in {first, second, newcomer}))
            assert [purged for _, purged in names] == [folder]
            assert runs() == ["/acme/first"] + [folder] * (1 + fails_once)


CASES = [
    ("/acme/img/{}/a.png", ["/acme/"], "/acme/", True),
    ("/acme/img/{}/a.png", ["/acme/img/*"], "/acme/img/", True, "--state state"),
    ("/bolt/a/{}/a.png", ["/bolt/a/x", "/bolt/a/y", "/bolt/a/z"], "/bolt/a/", False, "--state state"),
    ("/bolt/a/{}/a.png", ["/bolt/x", "/bolt/y", "/bolt/z"], "/bolt/", False, "", True),
]

os.environ["PROGRAM"] = os.path.abspath(os.environ["PROGRAM"])
with ProcessPoolExecutor(2) as processes:
    for case in [processes.submit(every_line_is_answered, *case) for case in CASES]:
        case.result()
