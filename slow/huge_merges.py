#!/usr/bin/env python3
"""Has the built daemon, $PROGRAM, merge backlogs that take it over 10 s, in each way that it can."""
import os
import random
import sys
import tempfile
import time
from concurrent.futures import ProcessPoolExecutor, ThreadPoolExecutor
from pathlib import Path

sys.dont_write_bytecode = True
sys.path.insert(0, str(Path(__file__).resolve().parent.parent / "test"))
from harness import WIDENING_BOLT, Publisher, hold, hold_up_runs, idle_daemon, runs

BACKLOG = 3_000_000
ROOMY_CUSTOMERS = [{**each, "max_waiting": 4_000_000} for each in WIDENING_BOLT]


def every_line_is_answered(backlog, last_paths, folder, is_same_caller, flags="", fails_once=False):
    paths = [backlog.format(n) for n in range(BACKLOG)]
    random.shuffle(paths)
    with tempfile.TemporaryDirectory() as scratch:
        os.chdir(scratch)
        if fails_once:
            Path("fail-once").touch()
        with idle_daemon(ROOMY_CUSTOMERS, flags=flags):
            hold_up_runs()
            first = Publisher(reads_while_sending=True)
            assert not first.ask(paths)
            second = first if is_same_caller else Publisher()
            with ThreadPoolExecutor() as threads:
                merge = threads.submit(second.ask, last_paths)
                time.sleep(2)  # This one calls in the middle of the merge.
                newcomer = Publisher()
                assert not newcomer.ask([paths[0]]) and not merge.result()

            hold.unlink()
            names = set()
            for publisher in {first, second, newcomer}:
                names |= {(answer["run"], answer["purged"]) for _, answer in publisher.answers()}
                publisher.expect_nothing_more()
            assert [purged for _, purged in names] == [folder]
            assert runs() == ["/acme/first"] + [folder] * (1 + fails_once)


CASES = [
    ("/acme/img/{}/a.png", ["/acme/"], "/acme/", True),
    ("/acme/img/{}/a.png", ["/acme/img/*"], "/acme/img/", True, "--state state"),
    ("/bolt/a/{}/a.png", ["/bolt/a/x", "/bolt/a/y", "/bolt/a/z"], "/bolt/a/", False, "--state state"),
    ("/bolt/a/{}/a.png", ["/bolt/x", "/bolt/y", "/bolt/z"], "/bolt/", False, "", True),
]

os.environ["PROGRAM"] = os.path.abspath(os.environ["PROGRAM"])
with ProcessPoolExecutor(2) as processes:
    for case in [processes.submit(every_line_is_answered, *case) for case in CASES]:
        case.result()
