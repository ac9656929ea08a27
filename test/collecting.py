#!/usr/bin/env python3
"""Checks that the built daemon forgets no answer because of collecting, near its memory limit."""
import json
import sys
from contextlib import contextmanager

sys.dont_write_bytecode = True
from harness import (
    collect, collecting_lines, connect, hand_over, hold, hold_up_runs, saving_daemon, start_afresh,
)


def count_kept(names):
    return sum(answer["type"] == "receipt" for answer in collect(names))


@contextmanager
def waiting_to_collect(names):
    """Gives the lines that are refused. The blank line's refusal shows that all were read."""
    with connect() as caller, caller.makefile("rb") as lines:
        caller.sendall("".join([*collecting_lines(names), "\n"]).encode())
        refused = []
        while (refusal := json.loads(next(lines)))["code"] == "busy":
            refused.append(refusal["line"])
        assert refusal["line"] == len(names) + 1
        yield refused


def a_thousand_receipts_outlast(waiting_count, repeats):
    start_afresh()
    with saving_daemon(STET_MEMORY="100M"):
        hold_up_runs()
        answered = hand_over(["/bolt/a/"] + [f"/bolt/a/{n}" for n in range(999)])
        hold.unlink()
        assert count_kept(answered) == 1000

        hold_up_runs()
        waiting = hand_over([f"/bolt/b/{n}" for n in range(waiting_count)])
        with waiting_to_collect(waiting * repeats) as refused:
            assert len(waiting) == waiting_count and all(line > waiting_count for line in refused)
            assert hand_over(["/acme/one"]) and count_kept(answered) == 1000


a_thousand_receipts_outlast(waiting_count=32_000, repeats=1)
a_thousand_receipts_outlast(waiting_count=1, repeats=110_000)
