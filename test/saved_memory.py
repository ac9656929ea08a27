#!/usr/bin/env python3
"""Tries the built daemon, with a state folder, at the limit of its memory."""
import json
import socket
import sys
from pathlib import Path

sys.dont_write_bytecode = True
from harness import (
    CUSTOMERS, ask, collect, collecting_lines, connect, hand_over, hold, hold_up_runs, runs,
    saving_daemon, start_afresh,
)


def fill_memory(pattern):
    """Asks for numbered paths until memory is short, and returns the names that were accepted."""
    names = []
    while True:
        accepted = hand_over([pattern.format(len(names) + n) for n in range(100)])
        names += accepted
        if len(accepted) < 100:
            return names


def kinds_of(answers):
    return {answer.get("code", answer["type"]) for answer in answers}


def what_was_accepted_comes_back(limit, padding):
    """Memory fills, and after a restart everything is collected and outlasts a failed run."""
    start_afresh()
    with saving_daemon(STET_MEMORY=limit):
        hold_up_runs()
        names = hand_over(["/bolt/"]) + fill_memory("/bolt/a/{}" + "x" * padding)
        assert len(names) > 1000

    Path("fail-once").touch()
    with saving_daemon(STET_MEMORY=limit), connect() as caller:
        # The blank line's refusal shows that the others are waiting.
        caller.sendall("".join([*collecting_lines(names), "\n"]).encode())
        answers = map(json.loads, caller.makefile("rb"))
        assert next(answers)["code"] == "invalid"
        hold.unlink()
        assert {next(answers)["request"] for _ in names} == set(names)
        assert runs() == ["/acme/first", "/bolt/", "/bolt/"]

    with saving_daemon(STET_MEMORY=limit):
        assert kinds_of(collect(names)) == {"receipt"}


def a_denied_folder_may_split_at_the_limit(limit, padding):
    """Memory fills while one job absorbs every request, and after a restart each needs its own."""
    start_afresh()
    with saving_daemon(STET_MEMORY=limit):
        hold_up_runs()
        folder = hand_over(["/bolt/"])
        names = fill_memory("/bolt/{}" + "x" * padding + "/a")

    cove = {"name": "cove", "root": "/bolt/cove/", "users": []}
    with saving_daemon(customers=[*CUSTOMERS, cove], STET_MEMORY=limit):
        assert kinds_of(collect(folder)) == {"denied"}
        hold.unlink()
        assert kinds_of(collect(names[:100])) == {"receipt"}


def answers_give_way_to_purges(limit, padding):
    """Answers come to fill memory, and yet each flood has as much room as the first."""
    start_afresh()
    pattern, floods = "/bolt/a/{}" + "x" * padding, []
    with saving_daemon(STET_MEMORY=limit):
        for _ in range(3):
            hold_up_runs()
            floods.append(hand_over(["/bolt/"]) + fill_memory(pattern))
            hold.unlink()
            assert kinds_of(collect(floods[-1][-1:])) == {"receipt"}
            assert len(floods[-1]) > 0.95 * len(floods[0]), [len(flood) for flood in floods]

        # These are small, so that it's answers that fill the memory.
        size, names = len(floods[0]) // 5, []
        for _ in range(25):
            hold_up_runs()
            names += hand_over(["/bolt/"] + [pattern.format(n) for n in range(size - 1)])
            hold.unlink()
            assert kinds_of(collect(names[-1:])) == {"receipt"}
        assert len(names) == 25 * size

        kept = [answer["type"] == "receipt" for answer in collect(names[::50])]
        assert kept == sorted(kept) and len(kept) / 4 < sum(kept) < len(kept)

    with saving_daemon(STET_MEMORY=limit):
        assert [answer["type"] == "receipt" for answer in collect(names[::50])] == kept

    with saving_daemon(STET_MEMORY="16M"):
        assert kinds_of(collect(names[-1:])) == {"receipt"}


def answers_leave_room_for_a_caller_that_writes_before_it_reads():
    start_afresh()
    path = "/bolt/" + "x" * 4000
    with saving_daemon("--gather 0s", STET_MEMORY="48M"):
        for _ in range(200):
            collect(hand_over([path] * 50)[-1:])
        with connect() as caller:
            caller.settimeout(20)
            ask(caller, [path] * 1000)
            caller.shutdown(socket.SHUT_WR)
            assert sum(b'"receipt"' in line for line in caller.makefile("rb")) == 1000


def a_flood_of_collecting_is_refused_and_leaves_nothing_behind():
    start_afresh()
    with saving_daemon(STET_MEMORY="48M"):
        [answered] = hand_over(["/bolt/a"])
        assert kinds_of(collect([answered])) == {"receipt"}
        hold_up_runs()
        [waiting] = hand_over(["/bolt/b"])
        for stays in [False, False, True]:
            with connect() as caller, caller.makefile("rb") as lines:
                caller.sendall("".join([*collecting_lines([waiting] * 200_000), "\n"]).encode())
                answers, refused = map(json.loads, lines), 0
                while (code := next(answers)["code"]) == "busy":
                    refused += 1
                assert code == "invalid" and 0 < refused < 180_000
                if stays:
                    hold.unlink()
                    assert kinds_of(next(answers) for _ in range(200_000 - refused)) == {"receipt"}
        assert kinds_of(collect([answered])) == {"receipt"}


for limit, padding in [("100M", 0), ("100M", 200), ("48M", 4000)]:
    what_was_accepted_comes_back(limit, padding)
    a_denied_folder_may_split_at_the_limit(limit, padding)
for padding in [0, 4000]:
    answers_give_way_to_purges("100M", padding)
answers_leave_room_for_a_caller_that_writes_before_it_reads()
a_flood_of_collecting_is_refused_and_leaves_nothing_behind()
