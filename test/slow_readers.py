#!/usr/bin/env python3
"""Tries the built daemon with callers that write, and are slow to read their replies."""
import json
import socket
import sys
import time
from contextlib import ExitStack, suppress
from datetime import datetime
from itertools import islice

sys.dont_write_bytecode = True
from harness import (
    WIDENING_BOLT, ask, asking_lines, collect, collecting_lines, connect, eventually, hand_over,
    runs, saving_daemon, send, start_afresh,
)


def a_flood_is_purged_before_its_caller_reads():
    start_afresh()
    with saving_daemon(customers=WIDENING_BOLT), connect() as caller:
        send(caller, asking_lines([f"/bolt/a/{n}" for n in range(50_000)], within_ms=3000))
        time.sleep(10)
        runs_before_reading, accepted, answered = runs(), set(), set()
        for reply in map(json.loads, islice(caller.makefile("rb"), 100_000)):
            if reply["type"] == "accepted":
                accepted.add(reply["line"])
            else:
                assert reply["line"] in accepted and not reply["late"], reply
                answered.add(reply["line"])
        assert len(answered) == 50_000 and runs() == runs_before_reading


def answers_after_last_line(caller):
    """Returns the answers by their lines, and checks that none has two."""
    caller.shutdown(socket.SHUT_WR)
    answers = {}
    for line in caller.makefile("rb"):
        if not line.startswith((b'{"type":"accepted"', b'{"type":"waiting"')):
            answer = json.loads(line)
            assert answers.setdefault(answer["line"], answer) is answer
    return answers


def a_caller_may_write_64_mib_and_no_more():
    line = b'{"path":"/bolt/a/' + b"x" * 236 + b'"}\n'
    count = (64 << 20) // len(line) - 1
    start_afresh()
    with saving_daemon(customers=WIDENING_BOLT), connect() as caller:
        caller.sendall(line * count)
        ask(caller, ["/acme/urgent"])
        eventually(lambda: "/acme/urgent" in runs())
        answers = answers_after_last_line(caller)
        assert [answers[at + 1]["type"] for at in range(count + 1)] == ["receipt"] * (count + 1)

        with connect() as greedy, suppress(TimeoutError):
            greedy.sendall(b"\n" * 10_000)
            greedy.settimeout(3)
            for _ in range(70):
                greedy.sendall(b"x" * (1 << 20))
            raise AssertionError("the daemon read it all")


def late_is_true_though_memory_is_short(filler):
    """The replies need more memory than there is, so the last line may have to wait."""
    start_afresh()
    with saving_daemon(customers=WIDENING_BOLT, STET_MEMORY="48M"), connect() as caller:
        [name] = hand_over(["/acme/kept"])
        collect([name])
        lines = filler.replace("NAME", name) * 50_000
        caller.sendall(lines.encode())
        due = time.time() + 2
        caller.sendall(b'{"path":"/acme/urgent","within_ms":2000}\n')
        time.sleep(2.5)
        count, replies = lines.count("\n") + 1, map(json.loads, caller.makefile("rb"))
        answers = {reply["line"]: reply for reply in islice(replies, count + 1)}
        ended = datetime.fromisoformat(answers[count]["ended"].replace("Z", "+00:00")).timestamp()
        assert len(answers) == count and answers[count]["late"] == (ended > due)

        # Once the caller has caught up, a deadline counts from its line's arrival again.
        caller.sendall(b'{"path":"/acme/next","within_ms":2500}\n')
        assert next(replies)["type"] == "accepted" and not next(replies)["late"]


def callers_that_never_read_cost_others_nothing():
    start_afresh()
    with saving_daemon(customers=WIDENING_BOLT, STET_MEMORY="100M"), ExitStack() as stack:
        kept = hand_over([f"/bolt/kept/{n}" for n in range(1000)])
        collect(kept)
        floods = ["\n" * 100_000, "x\n\n" * 50_000, "".join(collecting_lines(kept * 10))]
        for flood in floods * 6:
            stack.enter_context(connect()).sendall(flood.encode())

        names = hand_over([f"/bolt/a/{n}" for n in range(20_000)])
        assert [answer["type"] for answer in collect(kept + names)] == ["receipt"] * 21_000


def answers_leave_room_for_a_caller_that_writes_before_it_reads():
    start_afresh()
    path = "/bolt/" + "x" * 4000
    with saving_daemon("--gather 0s", STET_MEMORY="48M"):
        for _ in range(200):
            collect(hand_over([path] * 50)[-1:])
        with connect() as caller:
            caller.settimeout(20)
            ask(caller, [path] * 1000)
            caller.shutdown(socket.SHUT_WR)
            assert sum(b'"receipt"' in line for line in caller.makefile("rb")) == 1000


a_flood_is_purged_before_its_caller_reads()
a_caller_may_write_64_mib_and_no_more()
for filler in ["x\n\n" * 2, '{"request":"NAME"}\n']:
    late_is_true_though_memory_is_short(filler)
callers_that_never_read_cost_others_nothing()
answers_leave_room_for_a_caller_that_writes_before_it_reads()
