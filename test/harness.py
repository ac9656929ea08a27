"""Starts the built daemon, $PROGRAM, and talks to it, for the scripts beside this file."""
import json
import os
import shutil
import signal
import socket
import subprocess
import threading
import time
from contextlib import contextmanager
from pathlib import Path

CUSTOMERS = [
    {"name": "acme", "root": "/acme/", "users": [os.getuid()], "widen_at": 8},
    {"name": "bolt", "root": "/bolt/", "users": [os.getuid()]},
]
EVICT = """#!/bin/sh
echo "$1" >> runs
while [ -e hold ]; do sleep 0.05; done
if [ "$1" = /bolt/ ] && [ -e fail-once ]; then rm fail-once; exit 1; fi
"""
hold = Path("hold")


def eventually(is_so):
    deadline = time.monotonic() + 20
    while not is_so():
        assert time.monotonic() < deadline, "gave up waiting"
        time.sleep(0.05)


def connect():
    caller = socket.socket(socket.AF_UNIX)
    caller.connect("purge.sock")
    caller.settimeout(120)
    return caller


def ask(caller, paths):
    caller.sendall("".join(f'{{"path":"{path}"}}\n' for path in paths).encode())


def runs():
    return Path("runs").read_text().splitlines()


def hold_up_runs():
    """Has an idle daemon start a run that lasts until `hold` is removed."""
    hold.touch()
    count = len(runs())
    with connect() as caller:
        ask(caller, ["/acme/first"])
        eventually(lambda: len(runs()) > count)


@contextmanager
def idle_daemon(customers=CUSTOMERS, evict=EVICT, flags="", crashes=False, **options):
    """Starts a daemon, which ends by `kill -9` if it crashes. The options are Popen's."""
    Path("customers.json").write_text(json.dumps(customers))
    Path("runs").write_text("")
    Path("evict").write_text(evict)
    Path("evict").chmod(0o755)
    pause = "" if "--pause" in flags else "--pause 0s"
    arguments = f"serve --socket purge.sock --customers customers.json --run ./evict {pause} {flags}"
    daemon = subprocess.Popen(
        [os.environ["PROGRAM"], *arguments.split()], stdout=subprocess.PIPE, **options
    )
    try:
        daemon.stdout.readline()
        yield daemon
    finally:
        daemon.send_signal(signal.SIGKILL if crashes else signal.SIGTERM)
        assert daemon.wait(20) == (-signal.SIGKILL if crashes else 0)


@contextmanager
def busy_daemon(customers=CUSTOMERS, **environment):
    """Starts a daemon, whose first run lasts until `hold` is removed."""
    with idle_daemon(customers, env=os.environ | environment) as daemon:
        hold_up_runs()
        yield daemon


def saving_daemon(flags="", customers=CUSTOMERS, **environment):
    """Starts a daemon on the folder `state`, and ends it by `kill -9`."""
    return idle_daemon(
        customers, flags=f"--state state {flags}", crashes=True, env=os.environ | environment
    )


def start_afresh():
    shutil.rmtree("state", ignore_errors=True)
    hold.unlink(missing_ok=True)


def replies_to(lines):
    """Sends the lines on a new connection, and returns the first reply to each, in their order."""
    with connect() as caller:
        sender = threading.Thread(target=caller.sendall, args=["".join(lines).encode()])
        sender.start()
        replies, first_replies = map(json.loads, caller.makefile("rb")), {}
        while len(first_replies) < len(lines):
            reply = next(replies)
            first_replies.setdefault(reply["line"], reply)
        sender.join()
        return [first_replies[at + 1] for at in range(len(lines))]


def hand_over(paths):
    """Returns the names of the requests that are accepted."""
    replies = replies_to([f'{{"path":"{path}"}}\n' for path in paths])
    return [reply["request"] for reply in replies if reply["type"] == "accepted"]


def collecting_lines(names):
    return [f'{{"request":"{name}"}}\n' for name in names]


def collect(names):
    return replies_to(collecting_lines(names))
