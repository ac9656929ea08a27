"""Starts the built daemon, $PROGRAM, and talks to it, for the scripts beside this file."""
import json
import os
import socket
import subprocess
import time
from contextlib import contextmanager
from pathlib import Path

CUSTOMERS = [
    {"name": "acme", "root": "/acme/", "users": [os.getuid()], "widen_at": 8},
    {"name": "bolt", "root": "/bolt/", "users": [os.getuid()]},
]
EVICT = """#!/bin/sh
echo "$1" >> runs
while [ -e hold ]; do sleep 0.05; done
if [ "$1" = /bolt/ ] && [ -e fail-once ]; then rm fail-once; exit 1; fi
"""
hold = Path("hold")


def eventually(is_so):
    deadline = time.monotonic() + 20
    while not is_so():
        assert time.monotonic() < deadline, "gave up waiting"
        time.sleep(0.05)


def connect():
    caller = socket.socket(socket.AF_UNIX)
    caller.connect("purge.sock")
    caller.settimeout(120)
    return caller


def ask(caller, paths):
    caller.sendall("".join(f'{{"path":"{path}"}}\n' for path in paths).encode())


def runs():
    return Path("runs").read_text().splitlines()


def hold_up_runs():
    """Has an idle daemon start a run that lasts until `hold` is removed."""
    hold.touch()
    count = len(runs())
    with connect() as caller:
        ask(caller, ["/acme/first"])
        eventually(lambda: len(runs()) > count)


@contextmanager
def idle_daemon(customers=CUSTOMERS, evict=EVICT, flags="", **options):
    """Starts a daemon. The options are Popen's."""
    Path("customers.json").write_text(json.dumps(customers))
    Path("runs").write_text("")
    Path("evict").write_text(evict)
    Path("evict").chmod(0o755)
    arguments = f"serve --socket purge.sock --customers customers.json --run ./evict --pause 0s {flags}"
    daemon = subprocess.Popen(
        [os.environ["PROGRAM"], *arguments.split()], stdout=subprocess.PIPE, **options
    )
    try:
        daemon.stdout.readline()
        yield daemon
    finally:
        daemon.terminate()
        assert daemon.wait(20) == 0


@contextmanager
def busy_daemon(customers=CUSTOMERS, **environment):
    """Starts a daemon, whose first run lasts until `hold` is removed."""
    with idle_daemon(customers, env=os.environ | environment) as daemon:
        hold_up_runs()
        yield daemon
