"""Starts the built daemon, $PROGRAM, and talks to it, for the scripts beside this file."""
import json
import os
import shutil
import signal
import socket
import subprocess
import time
from concurrent.futures import ThreadPoolExecutor
from contextlib import contextmanager
from pathlib import Path


def customer(name, **fields):
    return {"name": name, "root": f"/{name}/", "users": [os.getuid()], **fields}


CUSTOMERS = [customer("acme", widen_at=8), customer("bolt")]
WIDENING_BOLT = [customer("acme"), customer("bolt", widen_at=3)]
EVICT = """#!/bin/sh
echo "$1" >> runs
while [ -e hold ]; do sleep 0.05; done
if [ "$1" = /bolt/ ] && [ -e fail-once ]; then rm fail-once; exit 1; fi
"""
hold = Path("hold")


def eventually(is_so):
    deadline = time.monotonic() + 20
    while not is_so():
        assert time.monotonic() < deadline, "gave up waiting"
        time.sleep(0.05)


def connect():
    caller = socket.socket(socket.AF_UNIX)
    caller.connect("purge.sock")
    caller.settimeout(120)
    return caller


def asking_lines(paths, within_ms=None):
    deadline = "" if within_ms is None else f',"within_ms":{within_ms}'
    return [f'{{"path":"{path}"{deadline}}}\n' for path in paths]


def collecting_lines(names):
    return [f'{{"request":"{name}"}}\n' for name in names]


def send(caller, lines):
    caller.sendall("".join(lines).encode())


def ask(caller, paths):
    send(caller, asking_lines(paths))


def runs():
    return Path("runs").read_text().splitlines()


def hold_up_runs():
    """Has an idle daemon start a run that lasts until `hold` is removed."""
    hold.touch()
    count = len(runs())
    with connect() as caller:
        ask(caller, ["/acme/first"])
        eventually(lambda: len(runs()) > count)


def serve_command(flags):
    arguments = f"serve --socket purge.sock --customers customers.json --run ./evict {flags}"
    return [os.environ["PROGRAM"], *arguments.split()]


@contextmanager
def idle_daemon(customers=CUSTOMERS, evict=EVICT, flags="", crashes=False, **options):
    """Starts a daemon, which ends by `kill -9` if it crashes. The options are Popen's."""
    Path("customers.json").write_text(json.dumps(customers))
    Path("runs").write_text("")
    Path("evict").write_text(evict)
    Path("evict").chmod(0o755)
    pause = "" if "--pause" in flags else "--pause 0s"
    daemon = subprocess.Popen(serve_command(f"{pause} {flags}"), stdout=subprocess.PIPE, **options)
    try:
        daemon.stdout.readline()
        yield daemon
    finally:
        daemon.send_signal(signal.SIGKILL if crashes else signal.SIGTERM)
        assert daemon.wait(20) == (-signal.SIGKILL if crashes else 0)


@contextmanager
def busy_daemon(customers=CUSTOMERS, **environment):
    """Starts a daemon, whose first run lasts until `hold` is removed."""
    with idle_daemon(customers, env=os.environ | environment) as daemon:
        hold_up_runs()
        yield daemon


def saving_daemon(flags="", customers=CUSTOMERS, **environment):
    """Starts a daemon on the folder `state`, and ends it by `kill -9`."""
    return idle_daemon(
        customers, flags=f"--state state {flags}", crashes=True, env=os.environ | environment
    )


def start_afresh():
    shutil.rmtree("state", ignore_errors=True)
    hold.unlink(missing_ok=True)


def replies_to(lines):
    """Sends the lines on a new connection, and returns the first reply to each, in their order."""
    with ThreadPoolExecutor() as threads, connect() as caller:
        threads.submit(send, caller, lines)
        replies, first_replies = map(json.loads, caller.makefile("rb")), {}
        while len(first_replies) < len(lines):
            reply = next(replies)
            first_replies.setdefault(reply["line"], reply)
        return [first_replies[at + 1] for at in range(len(lines))]


def hand_over(paths):
    """Returns the names of the requests that are accepted."""
    replies = replies_to(asking_lines(paths))
    return [reply["request"] for reply in replies if reply["type"] == "accepted"]


def collect(names):
    return replies_to(collecting_lines(names))


def kinds_of(answers):
    return {answer.get("code", answer["type"]) for answer in answers}


class Publisher:
    """A caller that keeps track of its lines, and expects exactly one answer to each."""

    def __init__(self, reads_while_sending=False):
        self.reads_while_sending = reads_while_sending
        self.socket = connect()
        self.input = self.socket.makefile("rb")
        notices = (b'{"type":"accepted"', b'{"type":"waiting"')
        self.incoming = (json.loads(line) for line in self.input if not line.startswith(notices))
        self.lines_sent = 0
        self.unanswered = {}  # The path or the name that each line asked for.

    def __enter__(self):
        return self

    def __exit__(self, *_):
        self.input.close()
        self.socket.close()

    def ask(self, paths, within_ms=None):
        """Returns the refusals, once the daemon has read every line. No run may end meanwhile."""
        return self._submit(paths, asking_lines(paths, within_ms))

    def collect(self, names):
        """This is like `ask`, for names of requests that are unanswered."""
        return self._submit(names, collecting_lines(names))

    def _submit(self, subjects, lines):
        # A blank line goes last. It's refused at once, which shows that the others were read.
        self.unanswered.update(enumerate(subjects, start=self.lines_sent + 1))
        self.lines_sent += len(lines) + 1
        with ThreadPoolExecutor() as threads:
            sending = threads.submit(send, self.socket, [*lines, "\n"])
            if not self.reads_while_sending:
                sending.result()
            refusals = []
            while (refusal := next(self.incoming))["line"] != self.lines_sent:
                assert refusal["type"] == "refused", refusal
                del self.unanswered[refusal["line"]]
                refusals.append(refusal)
        assert refusal["code"] == "invalid", refusal
        return refusals

    def admit(self, paths):
        """Returns the paths that the daemon had the memory for."""
        first_line = self.lines_sent + 1
        assert all(each["reason"] == "the daemon is short of memory" for each in self.ask(paths))
        return [path for line, path in enumerate(paths, first_line) if line in self.unanswered]

    def answers(self):
        """Gives what each unanswered line asked for, with its answer, as those come."""
        while self.unanswered:
            answer = next(self.incoming)
            yield self.unanswered.pop(answer["line"]), answer

    def expect_receipts(self):
        for _, answer in self.answers():
            assert answer["type"] == "receipt", answer

    def expect_nothing_more(self):
        self.socket.shutdown(socket.SHUT_WR)
        assert next(self.incoming, None) is None


def fill_memory(admit, pattern, batch=100, first=0):
    """Gives `admit` numbered paths until it takes less than a batch, and joins what it returned."""
    admitted = []
    while True:
        more = admit([pattern.format(first + len(admitted) + n) for n in range(batch)])
        admitted += more
        if len(more) < batch:
            return admitted


def purge_together(paths):
    """Has the paths wait together, and returns their names once they have their receipts.

    It doesn't wait for those under /acme/bad/, which a script may have fail and pause."""
    hold_up_runs()
    with connect() as caller, caller.makefile("rb") as lines:
        ask(caller, paths)
        replies = map(json.loads, lines)
        accepted = [next(replies) for _ in paths]
        assert kinds_of(accepted) == {"accepted"}
        hold.unlink()
        assert kinds_of(next(replies) for path in paths if "/acme/bad/" not in path) == {"receipt"}
        return [reply["request"] for reply in accepted]
