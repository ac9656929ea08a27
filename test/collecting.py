#!/usr/bin/env python3
"""Checks that the built daemon forgets no answer because of collecting, near its memory limit."""
import json
import sys
from contextlib import ExitStack, contextmanager

sys.dont_write_bytecode = True
from harness import (
    collect, collecting_lines, connect, eventually, hand_over, hold, hold_up_runs, saving_daemon,
    start_afresh,
)


def count_kept(names):
    return sum(answer["type"] == "receipt" for answer in collect(names))


@contextmanager
def waiting_to_collect(names):
    """Gives the lines that are refused. The blank line's refusal shows that all were read."""
    with connect() as caller, caller.makefile("rb") as lines:
        caller.sendall("".join([*collecting_lines(names), "\n"]).encode())
        refused = []
        while (refusal := json.loads(next(lines)))["code"] == "busy":
            refused.append(refusal["line"])
        assert refusal["line"] == len(names) + 1
        yield refused


def a_thousand_receipts_outlast(waiting_count, repeats):
    start_afresh()
    with saving_daemon(STET_MEMORY="100M"):
        hold_up_runs()
        answered = hand_over(["/bolt/a/"] + [f"/bolt/a/{n}" for n in range(999)])
        hold.unlink()
        assert count_kept(answered) == 1000

        hold_up_runs()
        waiting = hand_over([f"/bolt/b/{n}" for n in range(waiting_count)])
        with waiting_to_collect(waiting * repeats) as refused:
            assert len(waiting) == waiting_count and all(line > waiting_count for line in refused)
            assert hand_over(["/acme/one"]) and count_kept(answered) == 1000


def purge_together(count, padding):
    """Returns the names of this many requests, once they've been answered."""
    hold_up_runs()
    names = hand_over(["/bolt/a/"] + [f"/bolt/a/{n}" + "x" * padding for n in range(count - 1)])
    hold.unlink()
    assert len(names) == count and count_kept(names[-1:]) == 1
    return names


def no_answer_is_forgotten(is_answered, waiting_count, repeats, padding=0, callers=1):
    """Answers fill all the memory that they may. Then lines collect, and a purge is asked for."""
    start_afresh()
    with saving_daemon("--gather 0s", STET_MEMORY="64M"), ExitStack() as stack:
        names = purge_together(500, 2000)
        while count_kept(names[:1]):
            names += purge_together(500, 2000)

        # The slack that this leaves is enough for the waiting requests, but not for their collectors.
        names += purge_together(waiting_count + 3000, 0)
        hold_up_runs()
        waiting = hand_over(["/bolt/b/"] + ["/bolt/b/" + "x" * padding] * (waiting_count - 1))
        kept = count_kept(names)
        assert kept > 1000
        for _ in range(callers):
            stack.enter_context(waiting_to_collect(waiting[-waiting_count // 2 :] * repeats))

        if is_answered:  # The answers are then left unread.
            hold.unlink()
            eventually(lambda: count_kept(waiting[-1:]))
        assert hand_over(["/acme/one"]) and count_kept(names) == kept


a_thousand_receipts_outlast(waiting_count=32_000, repeats=1)
a_thousand_receipts_outlast(waiting_count=1, repeats=110_000)

for is_answered in [False, True]:
    no_answer_is_forgotten(is_answered, waiting_count=12_000, repeats=2)
    no_answer_is_forgotten(is_answered, waiting_count=100, repeats=100, callers=20)
    no_answer_is_forgotten(is_answered, waiting_count=2, repeats=100_000, padding=4000)
