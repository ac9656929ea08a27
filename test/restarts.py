#!/usr/bin/env python3
"""Tries the built daemon's state folder on a real disk: its size, its damage and its crashes."""
import json
import os
import random
import resource
import subprocess
import sys
import threading
import time
from contextlib import suppress
from pathlib import Path

sys.dont_write_bytecode = True
from harness import (
    ask, collect, connect, eventually, hand_over, hold, hold_up_runs, runs,
    saving_daemon, serve_command, start_afresh,
)

state = Path("state")


def folder_size():
    return sum(file.stat().st_size for file in state.iterdir())


def a_million_are_accepted_and_come_back():
    start_afresh()
    with saving_daemon():
        assert state.stat().st_mode & 0o777 == 0o700
        hold_up_runs()
        began = time.monotonic()
        names = hand_over(["/bolt/"] + [f"/bolt/{n}" for n in range(999_999)])
        assert len(set(names)) == 1_000_000 and time.monotonic() - began < 60

    began = time.monotonic()
    with saving_daemon():
        assert time.monotonic() - began < 60
        hold.unlink()
        assert all(answer["purged"] == "/bolt/" for answer in collect(names[::100]))
        assert runs() == ["/acme/first", "/bolt/"]

    with saving_daemon():
        assert all(answer["purged"] == "/bolt/" for answer in collect(names[::100]))
    with saving_daemon("--keep 1"):
        assert folder_size() < 1 << 20


def the_folder_follows_what_is_waiting_and_kept():
    start_afresh()
    with saving_daemon("--keep 10"):
        # Many small floods come and go, and then one large one.
        for size in [1000] * 20 + [50_000]:
            hold_up_runs()
            names = hand_over(["/bolt/"] + [f"/bolt/{n:0100}" for n in range(size)])
            hold.unlink()
            collect(names[-1:])
            eventually(lambda: folder_size() < 1 << 20)


def damage_stops_the_daemon():
    """Damage is found even in the last requests that were accepted before a crash."""
    start_afresh()
    with saving_daemon():
        hold_up_runs()
        hand_over(["/bolt/a", "/bolt/last"])
    journal = max(state.iterdir(), key=lambda file: file.stat().st_size)
    whole = journal.read_bytes()
    for damaged in [whole.replace(b"/last", b"/lost"), whole.replace(b"/first", b"/worst"), b"junk"]:
        journal.write_bytes(damaged)
        ended = subprocess.run(serve_command("--state state"), capture_output=True, timeout=20)
        assert ended.returncode == 1 and b"can't use the state folder" in ended.stderr, ended


def publish_until_cut_off(names):
    """Adds each accepted request's name and path to `names`."""
    with suppress(OSError), connect() as caller:
        replies = caller.makefile("rb")
        while True:
            ask(caller, [f"/acme/{random.random()}" for _ in range(50)])
            for _ in range(50):
                line = replies.readline()
                if not line.endswith(b"\n"):
                    return
                if (reply := json.loads(line))["type"] == "accepted":
                    assert reply["request"] not in names
                    names[reply["request"]] = reply["path"]


def expect_receipts(names):
    with saving_daemon():
        hold.unlink(missing_ok=True)
        assert names and [answer["path"] for answer in collect(names)] == list(names.values())


def crashes_lose_nothing():
    """The daemon is killed at any point in a flood, which may be as it rewrites its journal."""
    start_afresh()
    names = {}
    for _ in range(10):
        with saving_daemon("--gather 0s"):
            publishers = [
                threading.Thread(target=publish_until_cut_off, args=[names]) for _ in range(3)
            ]
            for publisher in publishers:
                publisher.start()
            time.sleep(random.uniform(0.05, 0.3))
        for publisher in publishers:
            publisher.join()
    expect_receipts(names)


def a_failed_save_loses_nothing():
    start_afresh()
    names = {}

    def limit_file_size():
        resource.setrlimit(resource.RLIMIT_FSIZE, (200_000, 200_000))

    hold.touch()
    with subprocess.Popen(
        serve_command("--state state"),
        stdout=subprocess.PIPE,
        stderr=subprocess.PIPE,
        preexec_fn=limit_file_size,
    ) as daemon:
        daemon.stdout.readline()
        publish_until_cut_off(names)
        assert daemon.wait(20) == 1 and b"can't save" in daemon.stderr.read()
    expect_receipts(names)


def detached_publishers_free_their_sockets():
    start_afresh()
    with saving_daemon() as daemon:
        hold_up_runs()
        for _ in range(60):
            arguments = "purge --socket purge.sock --detach /bolt/a".split()
            subprocess.run([os.environ["PROGRAM"], *arguments], check=True, capture_output=True)
        eventually(lambda: len(os.listdir(f"/proc/{daemon.pid}/fd")) < 50)


a_million_are_accepted_and_come_back()
the_folder_follows_what_is_waiting_and_kept()
damage_stops_the_daemon()
crashes_lose_nothing()
a_failed_save_loses_nothing()
detached_publishers_free_their_sockets()
