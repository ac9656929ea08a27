# Purge request condenser

A Linux daemon that turns a flood of purge requests into a few runs of a slow purge command. While
the command is busy, repeated requests merge, folders absorb what's in them, and crowded siblings
become their folder if the customer permits. Each request gets a receipt that names the run that
covered it.

## Try it
Build it with `stet build`, which writes tmp/main. Then:

    cp tmp/main tmp/condenser && cd tmp
    cat > customers.json <<END
    [{"name": "acme", "root": "/acme/", "users": [$(id -u)],
      "widen_at": 3, "protected": ["/acme/video/"]}]
    END
    printf '#!/bin/sh\nsleep 1\necho "evicted $1"\n' > evict && chmod +x evict

    ./condenser serve --socket purge.sock --customers customers.json --run ./evict &
    sleep 1
    ./condenser purge --socket purge.sock --within 30s /acme/css/a /acme/css/b /acme/css/c
    kill $!

The three files take one run, on `/acme/css/`. `purge` prints the receipts, and exits with 0 only if
every path has one. **No receipt, no promise:** the daemon saves nothing, so ask again for any path
that didn't get one.

## Customers
| Field | Meaning |
|-|-|
| `name`, `root` | The customer owns what's under `root`, apart from other customers' roots inside it |
| `users` | The Linux user ids that may purge its files. The kernel says who a caller is |
| `widen_at` | This many jobs directly in one folder become a purge of that folder. Leave it out to forbid widening |
| `protected` | Folders that a widened purge is never in, on or around |
| `max_waiting` | How many of its requests may be unanswered at once. The default is 1,000,000 |

A path that ends in a slash is a folder, and any other is one file. It starts with a slash, has at
most 4,096 bytes, and has no control character and no empty, `.` or `..` part.

## The purge command
It's run as `PROGRAM PATH`, one run at a time, with the run's name in `PURGE_RUN`. It has to take the
path literally, with no URL decoding or wildcards, or a caller could reach other customers' files.
A run succeeds if it exits with 0 within `--timeout` (10m) and leaves no process behind. After a
failure, each request waits for `--pause` (10s), and gets `--tries` (5) runs in all. An idle daemon
waits for `--gather` (100ms) before it starts a run, so that a burst can merge. It logs every run by
name on standard error.

## The socket
Send one JSON object on each line, as many as you like. `within_ms` sets the deadline, and is 60,000
if it's left out.

    {"path":"/acme/css/a","within_ms":30000}

Each line gets one `receipt`, `failed` or `refused`, in any order. `line` counts the connection's
lines from 1.

    {"type":"receipt","line":1,"path":"/acme/css/a","request":"9f3b1498b3189616-1","run":"9f3b1498b3189616-4","purged":"/acme/css/","began":"2027-01-07T10:00:00.000Z","ended":"2027-01-07T10:00:01.004Z","late":false}

Requests and runs are numbered by one counter, so the run's higher number shows that it began after
the request arrived, whatever the clock says.

| Other `type` | Fields | Meaning |
|-|-|-|
| `failed` | `line`, `path`, `run`, `reason` | Its last try failed |
| `refused` | `line`, `code`, `reason` | It wasn't queued. The code is `invalid`, `denied` or `busy` |
| `waiting` | `unanswered` | You've closed your sending side, and answers are still to come |
| `closing` | `reason` | The connection is ending, and no more answers will come |

## What's proved
- A receipt is only made for a run that was reported as a success, that covers the request's path,
  and whose job left the queue after the request was admitted. The command is started after that,
  and success means that it exited with 0.
- A request is only admitted from a user of the path's owner. Everything that a run covers belongs
  to one customer.
- A run's path is either one that was asked for, or a folder whose owner permits widening and that
  shares nothing with any protected folder.
- A job has the earliest deadline of its requests, and no job in the tree is due before the one
  that's chosen to run.
- Merging, widening, starting a run and pausing for a retry neither lose nor duplicate a request.

These all rest on the definition of "covers" in src/targets.stet, which is checked by examples.

## What's only tested
- That covered requests are always absorbed, and that widening happens at exactly `widen_at`. The
  tree is compared with a plain list.
- That valid requests are accepted, quotas, and the number and timing of retries.
- Everything between the proved rules and the system: reading the customers and the requests, the
  caller's user id, the command's arguments, passing runs and their outcomes between tasks
  (src/desk.stet), and getting each answer to its caller. Simulations check receipts against the
  command's own diary, with publishers asking at once, and with faults.
- Real sockets, processes and signals (test/run.sh), and a million waiting requests (test/flood.py).
  With short paths, those took about 10 s and 320 MB.

A path's spelling is checked at run time, as it's read.
