#!/usr/bin/env python3
"""Floods the built daemon, $PROGRAM, with the largest loads that its default limits allow."""
import os
import resource
import socket
import sys
from contextlib import ExitStack, suppress
from pathlib import Path

sys.dont_write_bytecode = True
from harness import (
    CUSTOMERS, Publisher, ask, busy_daemon, connect, customer, eventually, hold, idle_daemon, runs,
)

QUOTA = 1_000_000


def flood(paths, folder, then_refused={}):
    """Checks that the paths need one run, and that each that follows is refused with its code."""
    with busy_daemon(), Publisher() as publisher:
        refusals = publisher.ask([*paths, *then_refused])
        expected = list(enumerate(then_refused.values(), start=len(paths) + 1))
        assert [(refusal["line"], refusal["code"]) for refusal in refusals] == expected
        hold.unlink()
        for path, receipt in publisher.answers():
            assert (receipt["type"], receipt["path"], receipt["purged"]) == ("receipt", path, folder)
        assert runs() == ["/acme/first", folder]


def callers_that_leave_free_their_sockets():
    with busy_daemon() as daemon:
        for _ in range(500):
            with connect() as caller:
                ask(caller, ["/bolt/a"])
        eventually(lambda: len(os.listdir(f"/proc/{daemon.pid}/fd")) < 50)


def strangers_take_no_room(chatter):
    """More strangers connect than the daemon has room for, and it never says that it's full."""
    customers = [customer("acme", users=[os.getuid() + 1])]

    def allow_few_files():
        resource.setrlimit(resource.RLIMIT_NOFILE, (256, 256))

    with idle_daemon(customers, preexec_fn=allow_few_files), ExitStack() as stack:
        strangers = []
        for _ in range(300):
            strangers.append(stack.enter_context(connect()))
            for stranger in strangers:
                with suppress(ConnectionError):
                    stranger.send(chatter)
            reply = strangers[-1].recv(200)
            assert b"isn't listed" in reply, (len(strangers), reply)


def a_caller_may_write_everything_before_it_reads():
    with busy_daemon(), connect() as caller:
        hold.unlink()
        ask(caller, ["/bolt/a"] * 200_000)
        caller.shutdown(socket.SHUT_WR)
        assert sum(b'"receipt"' in line for line in caller.makefile("rb")) == 200_000


def seconds_to_admit(paths, customers):
    """Returns the daemon's processor time, from its start until it has admitted the paths."""
    with busy_daemon(customers) as daemon, Publisher() as publisher:
        assert not publisher.ask(paths)
        user, system = Path(f"/proc/{daemon.pid}/stat").read_text().split()[13:15]
        return (int(user) + int(system)) / os.sysconf("SC_CLK_TCK")


def other_customers_cost_a_request_little(pattern, others):
    paths = [pattern.format(n=n, group=n // 8) for n in range(200_000)]
    alone = seconds_to_admit(paths, CUSTOMERS)
    among_others = seconds_to_admit(paths, CUSTOMERS + others)
    assert among_others < 3 * alone + 1, f"{pattern} took {among_others} s, and {alone} s alone"


def a_deep_path_costs_little_more_than_a_long_one():
    def seconds(ending):
        return seconds_to_admit([f"/acme/{n}{ending}" for n in range(20_000)], CUSTOMERS)

    # The other scripts can treble the time that one try takes, so the two kinds take turns.
    tries = [(seconds("/" + "a" * 3999), seconds("/a" * 2000)) for _ in range(3)]
    long, deep = map(min, zip(*tries))
    assert deep < 3 * long + 1, f"deep paths took {deep} s, and long ones {long} s"


# Widening condenses a whole site's files.
flood([f"/acme/{n % 100}/{n}" for n in range(100_000)], "/acme/")

# Without it, the tree holds a whole quota of jobs until a folder absorbs them.
flood([f"/bolt/{n % 1000}/{n}" for n in range(QUOTA - 1)] + ["/bolt/"], "/bolt/", {"/bolt/a": "busy"})

# These paths are as long and as deep as they can be, and the last is a byte too long.
deep = [f"/bolt/{n:04}" + "/a" * 2043 for n in range(2000)]
flood(deep + ["/bolt/"], "/bolt/", {deep[0] + "a": "invalid"})

# A whole quota of stars shares one job, and the longest starred paths are absorbed as their folders.
flood([f"/acme/img/{n}-*" for n in range(QUOTA - 1)], "/acme/img/")
flood([path[:-1] + "*" for path in deep] + ["/bolt/*"], "/bolt/", {deep[0] + "*": "invalid"})

callers_that_leave_free_their_sockets()
a_caller_may_write_everything_before_it_reads()
for chatter in [b"", b"x", b'{"path":"/acme/a"}\n', b"GET / HTTP/1.1\r\n"]:
    strangers_take_no_room(chatter)

many_roots = [customer(f"c{n}", users=[]) for n in range(50_000)]
many_protected = [{**many_roots[0], "protected": [f"/c0/{n}/" for n in range(50_000)]}]
for others in [many_roots, many_protected]:
    # These are files, folders, and files that are widened.
    for pattern in ["/bolt/{n}", "/bolt/{n}/", "/acme/{group}/x/{n}"]:
        other_customers_cost_a_request_little(pattern, others)

# This comes last, when the other scripts are likeliest to have finished.
a_deep_path_costs_little_more_than_a_long_one()
