#!/usr/bin/env python3
"""Tries the built daemon at the limit of its memory."""
import os
import sys
from pathlib import Path

sys.dont_write_bytecode = True
from harness import (
    Publisher, ask, busy_daemon, eventually, fill_memory, hold, hold_up_runs, idle_daemon, runs,
)


def a_shortage_of_memory_loses_no_request(limit, padding):
    """Asks until the daemon is short of memory. All that it admitted must survive a failed run."""
    Path("fail-once").touch()
    with busy_daemon(STET_MEMORY=limit):
        publisher = Publisher()
        assert not publisher.ask(["/bolt/"])
        assert len(fill_memory(publisher.admit, "/bolt/a/{}" + padding)) > 1000
        hold.unlink()
        publisher.expect_receipts()
        ask(publisher.socket, ["/bolt/a"])
        assert next(publisher.incoming)["type"] == "receipt"


def a_failed_folder_may_split_at_the_limit():
    """Memory fills while one job absorbs every request, and then each needs a job of its own."""
    evict = """#!/bin/sh
echo "$1" >> runs
case $1 in
  /bolt/) until [ -e fail ]; do sleep 0.05; done; exit 1 ;;
  /acme/first) while [ -e hold ]; do sleep 0.05; done ;;
esac
"""
    hold.touch()
    environment = os.environ | {"STET_MEMORY": "48M"}
    with idle_daemon(evict=evict, flags="--tries 2", env=environment), Publisher() as other:
        assert not other.ask(["/bolt/"])
        eventually(runs)

        # This runs between the folder's two tries.
        assert not other.ask(["/acme/first"], within_ms=0)
        Path("fail").touch()
        eventually(lambda: runs() == ["/bolt/", "/acme/first"])

        publisher = Publisher()
        count = len(fill_memory(publisher.admit, "/bolt/{}" + "x" * 4000 + "/a"))
        hold.unlink()
        publisher.expect_receipts()
        assert count > 1000 and len(runs()) == 3 + count


def last_runs_may_begin_at_the_limit(pattern):
    """Memory fills with groups of 100 files, whose widened folders all fail their only try."""
    evict = """#!/bin/sh
echo "$1" >> runs
while [ -e hold ]; do sleep 0.05; done
case $1 in */) exit 1 ;; esac
"""
    environment = os.environ | {"STET_MEMORY": "48M"}
    with idle_daemon(evict=evict, flags="--tries 1", env=environment):
        hold_up_runs()
        publisher = Publisher()
        while not publisher.ask([pattern.format(at=publisher.lines_sent, n=n) for n in range(100)]):
            pass
        assert len(publisher.unanswered) > 1000
        hold.unlink()
        publisher.expect_receipts()


def callers_that_stay_connected_leave_room_for_others():
    with busy_daemon(STET_MEMORY="40M"):
        publishers = [Publisher() for _ in range(20)]
        for at, publisher in enumerate(publishers):
            hold.touch()
            assert not publisher.ask(["/bolt/a"] * 10_000), f"memory is short after {at} callers"
            hold.unlink()
            publisher.expect_receipts()


# The memory in use varies by about a megabyte at any size, so a small limit would hide a leak.
LARGE_LIMIT = "400M"


def room_in_a_new_daemon():
    with busy_daemon(STET_MEMORY=LARGE_LIMIT):
        return len(fill_memory(Publisher().admit, "/bolt/a"))


def answered_requests_leave_no_memory_behind(before, pattern, has_failed_run):
    """However a flood went, the daemon then has as much room as before, but for a small margin."""
    with busy_daemon(STET_MEMORY=LARGE_LIMIT):
        publisher = Publisher()

        # The folder comes last, so until then the paths may have jobs of their own.
        assert not publisher.ask([pattern.format(n) for n in range(before // 2)] + ["/bolt/"])
        if has_failed_run:
            Path("fail-once").touch()
        hold.unlink()
        publisher.expect_receipts()

        hold_up_runs()
        after = len(fill_memory(publisher.admit, "/bolt/a"))
        assert after > 0.99 * before, f"room for {before} requests, and then for {after}"


for limit, padding in [("100M", 0), ("200M", 200), ("48M", 4000)]:
    a_shortage_of_memory_loses_no_request(limit, "x" * padding)
a_failed_folder_may_split_at_the_limit()

# All the requests share 100 last runs, or else each needs its own.
for pattern in ["/acme/x/{n}", "/acme/{at}/x/{n}" + "x" * 4000]:
    last_runs_may_begin_at_the_limit(pattern)

callers_that_stay_connected_leave_room_for_others()

room = room_in_a_new_daemon()
for pattern in ["/bolt/a", "/bolt/a/{}", "/bolt/{}/a"]:
    for has_failed_run in [False, True]:
        answered_requests_leave_no_memory_behind(room, pattern, has_failed_run)
