#!/usr/bin/env python3
"""Tries the built daemon, with a state folder, at the limit of its memory."""
import sys
from pathlib import Path

sys.dont_write_bytecode = True
from harness import (
    CUSTOMERS, Publisher, collect, customer, fill_memory, hand_over, hold, hold_up_runs, kinds_of,
    runs, saving_daemon, start_afresh,
)


def what_was_accepted_comes_back(limit, padding):
    """Memory fills, and after a restart everything is collected and outlasts a failed run."""
    start_afresh()
    with saving_daemon(STET_MEMORY=limit):
        hold_up_runs()
        names = hand_over(["/bolt/"]) + fill_memory(hand_over, "/bolt/a/{}" + "x" * padding)
        assert len(names) > 1000

    Path("fail-once").touch()
    with saving_daemon(STET_MEMORY=limit), Publisher() as collector:
        assert not collector.collect(names)
        hold.unlink()
        assert all(answer["request"] == name for name, answer in collector.answers())
        assert runs() == ["/acme/first", "/bolt/", "/bolt/"]

    with saving_daemon(STET_MEMORY=limit):
        assert kinds_of(collect(names)) == {"receipt"}


def a_denied_folder_may_split_at_the_limit(limit, padding):
    """Memory fills while one job absorbs every request, and after a restart each needs its own."""
    start_afresh()
    with saving_daemon(STET_MEMORY=limit):
        hold_up_runs()
        folder = hand_over(["/bolt/"])
        names = fill_memory(hand_over, "/bolt/{}" + "x" * padding + "/a")

    cove = customer("cove", root="/bolt/cove/", users=[])
    with saving_daemon(customers=[*CUSTOMERS, cove], STET_MEMORY=limit):
        assert kinds_of(collect(folder)) == {"denied"}
        hold.unlink()
        assert kinds_of(collect(names[:100])) == {"receipt"}


def answers_give_way_to_purges(limit, padding):
    """Answers come to fill memory, and yet each flood has as much room as the first."""
    start_afresh()
    pattern, floods = "/bolt/a/{}" + "x" * padding, []
    with saving_daemon(STET_MEMORY=limit):
        for _ in range(3):
            hold_up_runs()
            floods.append(hand_over(["/bolt/"]) + fill_memory(hand_over, pattern))
            hold.unlink()
            assert kinds_of(collect(floods[-1][-1:])) == {"receipt"}
            assert len(floods[-1]) > 0.95 * len(floods[0]), [len(flood) for flood in floods]

        # These are small, so that it's answers that fill the memory.
        size, names = len(floods[0]) // 5, []
        for _ in range(25):
            hold_up_runs()
            names += hand_over(["/bolt/"] + [pattern.format(n) for n in range(size - 1)])
            hold.unlink()
            assert kinds_of(collect(names[-1:])) == {"receipt"}
        assert len(names) == 25 * size

        kept = [answer["type"] == "receipt" for answer in collect(names[::50])]
        assert kept == sorted(kept) and len(kept) / 4 < sum(kept) < len(kept)

    with saving_daemon(STET_MEMORY=limit):
        assert [answer["type"] == "receipt" for answer in collect(names[::50])] == kept

    with saving_daemon(STET_MEMORY="16M"):
        assert kinds_of(collect(names[-1:])) == {"receipt"}


for limit, padding in [("100M", 0), ("100M", 200), ("48M", 4000)]:
    what_was_accepted_comes_back(limit, padding)
    a_denied_folder_may_split_at_the_limit(limit, padding)
for padding in [0, 4000]:
    answers_give_way_to_purges("100M", padding)
