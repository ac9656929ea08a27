#!/usr/bin/env python3
"""Checks that the built daemon forgets no answer because of collecting, near its memory limit."""
import sys
from contextlib import ExitStack

sys.dont_write_bytecode = True
from harness import (
    Publisher, collect, eventually, hand_over, hold, hold_up_runs, kinds_of, purge_together,
    saving_daemon, start_afresh,
)


def count_kept(names):
    return sum(answer["type"] == "receipt" for answer in collect(names))


def wait_to_collect(collector, names):
    """Returns the lines that are refused, which may only be as busy."""
    refusals = collector.collect(names)
    assert kinds_of(refusals) <= {"busy"}
    return [refusal["line"] for refusal in refusals]


def keep_answers(count, padding=0):
    """Returns the names of this many new answers."""
    names = purge_together(["/bolt/a/"] + [f"/bolt/a/{n}" + "x" * padding for n in range(count - 1)])
    assert count_kept(names[-1:]) == 1
    return names


def a_thousand_receipts_outlast(waiting_count, repeats):
    start_afresh()
    with saving_daemon(STET_MEMORY="100M"):
        answered = keep_answers(1000)
        assert count_kept(answered) == 1000

        hold_up_runs()
        waiting = hand_over([f"/bolt/b/{n}" for n in range(waiting_count)])
        with Publisher() as collector:
            refused = wait_to_collect(collector, waiting * repeats)
            assert len(waiting) == waiting_count and all(line > waiting_count for line in refused)
            assert hand_over(["/acme/one"]) and count_kept(answered) == 1000


def no_answer_is_forgotten(is_answered, waiting_count, repeats, padding=0, callers=1):
    """Answers fill all the memory that they may. Then lines collect, and a purge is asked for."""
    start_afresh()
    with saving_daemon("--gather 0s", STET_MEMORY="64M"), ExitStack() as stack:
        names = keep_answers(500, 2000)
        while count_kept(names[:1]):
            names += keep_answers(500, 2000)

        # The slack that this leaves is enough for the waiting requests, but not for their collectors.
        names += keep_answers(waiting_count + 3000)
        hold_up_runs()
        waiting = hand_over(["/bolt/b/"] + ["/bolt/b/" + "x" * padding] * (waiting_count - 1))
        kept = count_kept(names)
        assert kept > 1000
        for _ in range(callers):
            collector = stack.enter_context(Publisher())
            wait_to_collect(collector, waiting[-waiting_count // 2 :] * repeats)

        if is_answered:  # The answers are then left unread.
            hold.unlink()
            eventually(lambda: count_kept(waiting[-1:]))
        assert hand_over(["/acme/one"]) and count_kept(names) == kept


def a_flood_of_collecting_is_refused_and_leaves_nothing_behind():
    start_afresh()
    with saving_daemon(STET_MEMORY="48M"):
        [answered] = hand_over(["/bolt/a"])
        assert kinds_of(collect([answered])) == {"receipt"}
        hold_up_runs()
        [waiting] = hand_over(["/bolt/b"])
        for stays in [False, False, True]:
            with Publisher() as collector:
                refusals = collector.collect([waiting] * 200_000)
                assert kinds_of(refusals) == {"busy"} and len(refusals) < 180_000
                if stays:
                    hold.unlink()
                    collector.expect_receipts()
        assert kinds_of(collect([answered])) == {"receipt"}


a_thousand_receipts_outlast(waiting_count=32_000, repeats=1)
a_thousand_receipts_outlast(waiting_count=1, repeats=110_000)

for is_answered in [False, True]:
    no_answer_is_forgotten(is_answered, waiting_count=12_000, repeats=2)
    no_answer_is_forgotten(is_answered, waiting_count=100, repeats=100, callers=20)
    no_answer_is_forgotten(is_answered, waiting_count=2, repeats=100_000, padding=4000)

a_flood_of_collecting_is_refused_and_leaves_nothing_behind()
