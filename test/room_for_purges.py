#!/usr/bin/env python3
"""Checks that the built daemon accepts about as many purges whatever answers it has been keeping."""
import os
import random
import sys
import tempfile
import time
from concurrent.futures import ProcessPoolExecutor
from functools import partial

sys.dont_write_bytecode = True
from harness import WIDENING_BOLT, fill_memory, hand_over, hold_up_runs, idle_daemon, purge_together

EVICT = """#!/bin/sh
echo "$1" >> runs
while [ -e hold ]; do sleep 0.01; done
case $1 in /acme/bad/*) exit 1 ;; esac
"""


def room_after(rounds, limit, pauses, flags):
    """Returns how many new purges are accepted after the rounds, in a flood after each pause."""
    os.chdir(tempfile.mkdtemp(dir="."))
    flags = f"--state state --gather 0s --pause 1h {flags}"
    with idle_daemon(WIDENING_BOLT, EVICT, flags, env=os.environ | {"STET_MEMORY": limit}):
        for paths in rounds:
            purge_together(paths)

        hold_up_runs()
        count = 0
        for pause in pauses:
            time.sleep(pause)
            count += len(fill_memory(hand_over, "/bolt/a/{}", batch=500, first=count))
        return count


def keeping_costs_no_room(rounds, limit, pauses, at_least):
    with ProcessPoolExecutor(2) as processes:
        one, many = processes.map(partial(room_after, rounds, limit, pauses), ["--keep 1", ""])
    assert one > at_least and many >= 0.95 * one, f"{many} were accepted, and {one} with --keep 1"


def batch(count, one_in, size, folder="/bolt/a/"):
    """Returns paths of `size()` bytes, of which one in so many will wait."""
    paths = [f"{folder}{n}" if n % one_in else f"/acme/bad/{n}" for n in range(count)]
    return ["/acme/bad/"] + [path.ljust(size(), "x") for path in paths]


keeping_costs_no_room([batch(2000, 20, lambda: 310)] * 50, "100M", [0, 2, 2, 2], at_least=50_000)

draw = random.Random(1)
for rounds in [
    # The paths are short, or as large as the rest of an answer, or of any size.
    [batch(2000, 50, lambda: 0)] * 40,
    [batch(2000, 50, lambda: 100)] * 40,
    [batch(500, 20, lambda: draw.randrange(2000)) for _ in range(40)],
    # Each answer has a run of its own.
    [batch(50, 10, lambda: 4000, "/acme/a/")] * 40,
]:
    keeping_costs_no_room(rounds, "64M", [0], at_least=20_000)
