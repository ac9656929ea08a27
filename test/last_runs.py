#!/usr/bin/env python3
"""Fills a folder with a whole quota of requests in the built daemon, and fails its only try."""
import sys
from pathlib import Path

sys.dont_write_bytecode = True
from harness import Publisher, hold, hold_up_runs, idle_daemon, runs

QUOTA = 1_000_000


def a_failed_folder_leads_to(last_runs, path_count):
    Path("fail-once").touch()
    with idle_daemon(flags="--tries 1"), Publisher() as publisher:
        hold_up_runs()

        # Lines that arrive in the same microsecond run by path, so these are in that order too.
        paths = ["/bolt/"] + [f"/bolt/{n % path_count:02}" for n in range(QUOTA - 1)]
        [refusal] = publisher.ask([*paths, "/bolt/a"])
        assert (refusal["line"], refusal["code"]) == (QUOTA + 1, "busy")
        hold.unlink()
        for path, answer in publisher.answers():
            if path in last_runs:
                assert (answer["type"], answer["purged"]) == ("receipt", path), answer
            else:
                assert answer["type"] == "failed", answer
        assert runs() == ["/acme/first", "/bolt/", *last_runs]


a_failed_folder_leads_to([f"/bolt/{n:02}" for n in range(100)], path_count=100)
a_failed_folder_leads_to([], path_count=QUOTA)
