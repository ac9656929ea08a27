#!/usr/bin/env python3
"""Has the built daemon, $PROGRAM, merge a backlog that takes it over 10 s. Run it by hand."""
import json
import os
import random
import sys
import tempfile
from pathlib import Path

sys.dont_write_bytecode = True
sys.path.insert(0, str(Path(__file__).resolve().parent.parent / "test"))
from harness import ask, connect, hold, hold_up_runs, idle_daemon, runs

BACKLOG = 3_000_000
CUSTOMERS = [{"name": "acme", "root": "/acme/", "users": [os.getuid()], "max_waiting": 4_000_000}]


def a_folder_absorbs_the_backlog():
    paths = [f"/acme/img/{n}/a.png" for n in range(BACKLOG)]
    random.shuffle(paths)
    with idle_daemon(CUSTOMERS), connect() as caller:
        hold_up_runs()

        # The blank line's refusal shows that the others were read.
        ask(caller, [*paths, "/acme/", ""])
        answers = map(json.loads, caller.makefile("rb"))
        assert next(answers)["code"] == "invalid"
        hold.unlink()
        lines = {next(answers)["line"] for _ in range(BACKLOG + 1)}
        assert lines == set(range(1, BACKLOG + 2)) and runs() == ["/acme/first", "/acme/"]


os.environ["PROGRAM"] = os.path.abspath(os.environ["PROGRAM"])
with tempfile.TemporaryDirectory() as folder:
    os.chdir(folder)
    a_folder_absorbs_the_backlog()
