# Purge request condenser

A Linux daemon that turns a flood of purge requests into a few runs of a slow purge command. While
the command is busy, repeated requests merge, folders absorb what's in them, and crowded siblings
become their folder if the customer permits. Each request gets a receipt that names the run that
covered it.

## Try it
Build it with `stet build`, which writes tmp/main. Then:

    cp tmp/main tmp/condenser && cd tmp
    cat > customers.json <<END
    [{"name": "acme", "root": "/acme/", "users": [$(id -u)],
      "widen_at": 3, "protected": ["/acme/video/"]}]
    END
    printf '#!/bin/sh\nsleep 1\necho "evicted $1"\n' > evict && chmod +x evict

    ./condenser serve --socket purge.sock --customers customers.json --run ./evict &
    sleep 1
    ./condenser purge --socket purge.sock --within 30s /acme/css/a /acme/css/b /acme/css/c
    kill $!

The three files take one run, on `/acme/css/`. `purge` prints the receipts, and exits with 0 only if
every path has one. **No receipt, no promise:** without `--state` the daemon saves nothing, so ask
again for any path that didn't get one.

## Handing a purge over
With `serve --state FOLDER`, the daemon saves each request and then tells its caller `accepted`. From
then on, no stop, crash or power cut loses it. Answers are saved before they're sent, too.

    ./condenser purge --socket purge.sock --detach /acme/css/a    # prints `accepted`, with a name
    ./condenser receipt --socket purge.sock 9f3b1498b3189616-1    # waits, and prints the receipt

`purge --detach` exits with 0 once every path is accepted, and acts as plain `purge` if the daemon has
no `--state`. Plain `purge` names the request of any accepted path that it got no answer for.
`receipt` exits with 0 only if every name has a receipt.

Only the user who asked can collect an answer. The newest `--keep` (1,000,000) are kept, of all
customers together, and the oldest go sooner if memory is short.

After a restart, each unanswered request is back with its name, path, deadline and failed tries.
- Time spent down counts towards the deadline, and pauses are over. A run whose end wasn't saved
  counts for nothing.
- A request that was owed a last run gets just that. The others get at least one more try, and are
  condensed afresh under the customers as they now are.
- One whose user may no longer purge its path never runs, and its answer is `refused`, as `denied`.
  The rest count towards `max_waiting`, and stay even if they exceed it.

A missing folder is made, for the daemon's user alone. The daemon says why and exits with 1 if the
folder is damaged, another daemon is using it, or a save fails. A write that a crash cut short is
dropped, and **after a crash, a journal that has lost its end looks the same.** So stop the daemon
before you copy the folder. The journal is rewritten at each start, and whenever it has doubled or
most of what it holds has been forgotten, which takes room on the disk for a second copy.

A name is the random id of the start that gave it out, and a number. So if a copy of the folder is put
back, a request that it doesn't hold is `unknown` for good. A folder from before each start had an id
keeps its names, but that version can't open the folder again.

## Customers
| Field | Meaning |
|-|-|
| `name`, `root` | The customer owns what's under `root`, apart from other customers' roots inside it |
| `users` | The Linux user ids that may purge its files. The kernel says who a caller is |
| `widen_at` | This many jobs directly in one folder become a purge of that folder. Leave it out to forbid widening |
| `protected` | Folders that a widened purge is never in, on or around |
| `max_waiting` | How many of its requests may be unanswered at once. The default is 1,000,000 |

A path that ends in a slash is a folder, one that ends in a star is described below, and any other is
one file. It starts with a slash, has at most 4,096 bytes of UTF-8, and has no ASCII control character
and no empty, `.` or `..` part. The private-use characters U+10FE80 to U+10FEFF are refused too. To
purge a file whose name can't be written this way, purge its folder.

A file is refused as `denied` if its path, with a slash added, is another customer's root or a folder
around one. With a customer at /acme/hosted/cove/, those are /acme/hosted and /acme/hosted/cove. **A
real file of such a name can't be purged through the daemon,** since its folder is refused too.

## Paths that end in a star
`/acme/img/*` or `/acme/img/logo-*` stands for every path that begins with what comes before the last
star. Quote it in a shell. A star anywhere else is an ordinary character.

The purge command can't match part of a name, so both of those purge the folder /acme/img/. The request
is refused if that folder would be, condenses as it would, and has it as its own path for tries and
last runs. Its answers have `path` as it was sent.

**A star after part of a name is a widening,** since `logo-*` removes the folder's other files too. It
doesn't wait for `widen_at` siblings, but it's refused as `denied` if the customer has no `widen_at`,
or the folder is in, on or around a protected one. Ask for the whole folder then, or name the files.

In a state folder from before stars had this meaning, waiting requests follow these rules, and saved
answers stay as they are. A receipt whose `purged` ends in a star is one of those, and was for one file.

## Huge merges
A folder or a widening takes in its whole backlog in one step, and **the daemon serves nobody else
meanwhile.** That took about 5 s for each million jobs. Every line still gets its answer, but one
that's sent during that time only counts as having arrived when it's over.

## The purge command
It's run as `PROGRAM PATH`, one run at a time, with the run's name in `PURGE_RUN`. The path never ends
in a star, but may have one elsewhere. The command has to take the path literally, with no URL
decoding or wildcards, or a caller could reach other customers' files. If it takes a path with no
final slash for a folder, as `rm -rf "$ROOT$1"` does, it may remove more than was asked, but only of
that customer's files. It has the daemon's rights, and can't gain more with sudo.

A run succeeds if it exits with 0 within `--timeout` (10m) and leaves no process behind. After a
failure, each request waits for `--pause` (10s), and gets `--tries` (5) tries in all. An idle daemon
waits for `--gather` (100ms) before it starts a run, so that a burst can merge. It logs every run by
name on standard error.

If a request's last try fails in a run that was wider than it asked for, it gets a **last run** after
the pause, on exactly its path. That run stands alone: it's never widened or absorbed, absorbs nothing,
isn't counted as a sibling, and no later request joins it. It takes its turn by its earliest deadline,
and its requests count towards `max_waiting` until they're answered. If a failed run would need more
than 100 last runs, it gets none, and those requests fail with it.

## The socket
Keep it in a folder that only the daemon's user can write, since `purge` believes whoever listens
there.

Send one JSON object on each line, as many as you like, and read the answers as they come. `within_ms`
sets the deadline, which counts from the line's arrival, and is 60,000 if it's left out.

    {"path":"/acme/css/a","within_ms":30000}

Or send `{"request":"NAME"}`, with no other field, to collect that request's answer, at once or when
it comes. It's the same each time, apart from `line`.

You may write 64 MiB, and wait 60 s, before you read anything, and your lines are acted on meanwhile.
**That takes memory.** If unread replies and collecting lines fill a fifth of the memory limit, the
lines of a caller that's behind wait until it reads. Their deadlines then count from when that wait
began. For 64 MiB of short lines with `--state`, allow a limit of 4 GB.

Each line gets one `receipt`, `failed` or `refused`, in any order. `line` counts the connection's
lines from 1.

    {"type":"receipt","line":1,"path":"/acme/css/a","request":"9f3b1498b3189616-1","run":"9f3b1498b3189616-4","purged":"/acme/css/","began":"2027-01-07T10:00:00.000Z","ended":"2027-01-07T10:00:01.004Z","late":false}

Requests and runs are numbered by one counter, so the run's higher number shows that it began after
the request arrived, whatever the clock says.

| Other `type` | Fields | Meaning |
|-|-|-|
| `accepted` | `line`, `path`, `request` | With `--state`, the request is safe on disk. Its answer is still to come |
| `failed` | `line`, `path`, `run`, `reason` | Its last try failed, and so did its last run, if it had one |
| `refused` | `line`, `code`, `reason` | It wasn't queued, a restart denied it, or it can't be collected. The code is `invalid`, `denied`, `busy` or `unknown` |
| `waiting` | `unanswered` | You've closed your sending side, and answers are still to come |
| `closing` | `reason` | The connection is ending, and no more answers will come |

## What's proved
The proofs are about each step, and don't say that the next step ever comes. They take the kernel,
the libraries and the command at their word. "Covers" means the same path, or one inside a folder,
going by whole names (src/targets.stet).

**Receipts**, as they're sent to the caller that asked for the purge
- A receipt names a run that succeeded, that covers the request's path, and whose command started
  after the request was admitted. The number in its `run` is higher than the one in its `request`.
- If the path ends in a star, that run covers every path that the star stands for.
- Every field of a `receipt` or a `failed` answer comes from that request and that run.
- The command gets the run's path as its only argument, and the run's name in `PURGE_RUN`. That path
  never ends in a star. Nothing else starts a program.
- A run succeeds exactly when the command exits with 0, in time and leaving no process behind.

**Customers**
- A request is checked against the user id that the kernel gave for its connection.
- It passes that check exactly when all of these hold. A starred path is checked as its folder. That
  every valid line gets as far as the check, unless memory is short, is only tested.
  - The user is listed for the path's owner.
  - No other customer's root is inside the path, even with a slash added.
  - The owner has fewer than `max_waiting` requests waiting, running or pausing.
  - If a star follows part of a name, its folder may be widened to.
- A run only covers files of the customer whose requests it's for, even with a slash added to its path.
- A run is on a path that was asked for, or on a folder that may be widened to: its owner permits
  widening, and it isn't in, on or around a protected folder. Here `/acme/img/*` asks for /acme/img/,
  and `/acme/img/logo-*` doesn't.

**Condensing**
- Apart from last runs, no waiting job covers another, and no folder that may be widened to has
  `widen_at` jobs directly in it.
- A job has the earliest deadline of its requests, and no waiting job, last runs included, is due
  before the one that's chosen to run.
- Merging, widening, starting a run and pausing for a retry neither lose nor duplicate a request. A
  paused request keeps its path, its deadline and its caller.

**Failures**, where a starred request's path means its folder
- A request is never failed before it has had `--tries` runs, and is in at most one more. After a
  restart, that goes by its saved count, as below.
- Only a run of exactly its path fails it, unless more than 100 paths would have needed a last run.
  Then they all fail with the wider run.
- A last run is on exactly the path of each of its requests, and none of them has a try left.

**Answers**
- An admitted request is owed exactly one answer, until its connection takes that or ends. No other
  connection gets it, except by collecting.
- An answer that a connection takes is passed on to be sent once, unless the connection fails.

**Saving and restarts**

That an accepted request outlasts a restart, with an answer that never changes, is **only tested** as
a whole. So is that a run is saved before its command starts. These parts are proved:
- With `--state`, admitting a request or ending a run sends nothing. It queues a record of that
  request as it was asked, or of how the run went and which requests it answered.
- A save only finishes, and releases the messages it held back, once the journal has confirmed a sync.
  That the save wrote every queued record is only tested.
- While the daemon runs, a saved request keeps its user, path and deadline, and isn't forgotten
  before it's answered. A kept answer never changes.
- A request that a restart reads back and checks is queued exactly when its user may still purge its
  path. It keeps its number, path and saved deadline. It gets just a last run if it was owed one, and
  otherwise the tries it has left, or else one. The rules above then hold for it, under the customers
  as they now are.
- Adding a start to a folder's list of them changes no name that's in use, and gives every later number
  that start's id. Saving the list, and finding the oldest number in use, are only tested.

**Collecting**
- A collected answer only goes to a connection of the user who asked. That a name finds its own
  request, and that another user's looks like one that never existed, is only tested.
- Collecting doesn't change what's purged.
- A collected receipt comes from a saved run that succeeded, covers its path and has a higher number.
  The path and the number are checked each time an answer is saved or read back.
- It covers all that a starred path stands for, unless its `purged` ends in a star. Only a receipt
  from before stars had a meaning can have that.

## What's only tested
- That every request does get its answer in the end: the tasks wake each other, and a session stays
  until it owes nothing. Simulations check receipts against the command's own diary, with publishers
  asking at once, and with faults.
- That the rules for spelling a path leave it only one spelling, which reaches the command unchanged.
  The proofs compare paths as text, so they rely on this.
- That siblings aren't widened before `widen_at`. The tree is compared with a plain list.
- That a failed run's requests for one path share one last run, which no other failed run's join, and
  that jobs with the same deadline go by their paths. Runs and answers are compared with plain lists.
- Reading the options and the customers, splitting and numbering a caller's lines, refusals, turning
  answers into JSON and writing them to the socket, and the `purge` and `receipt` clients.
- That a slow reader's lines are acted on as they arrive, and that `late` is true to when they were
  sent (src/scenes/slow_readers.tests, and test/slow_readers.py for 64 MiB and for when memory is short).
- That every line is answered after a merge of 3,000,000 requests. That takes minutes, so run it by
  hand, as `PROGRAM=tmp/main slow/huge_merges.py`.
- That what's saved is what comes back: writing and reading the entries, counting failed tries and
  last runs in them, rewriting the journal, and offering every saved request to be taken back. So it's
  also only tested that no name is used twice, whichever backups are put back. That relies on two
  starts never drawing the same 64-bit id. Simulations kill the daemon, cut its power and fail its
  disk at each write, and compare collected receipts with the command's diary and with those that
  were sent. test/restarts.py kills it and damages its journal on a real disk.
- That a journal from before stars had a meaning is read back with the same answers.
- That `accepted` has the request's name and path and comes before the answer, that every collecting
  line gets the answer for its name, which answers are forgotten, and the folder's size.
- The clock: a receipt's times, time spent down, and the timing of `--gather`, `--pause` and
  `--timeout`.
- Shutting down, and that strangers can't take up the daemon's connections.
- Callers with other user ids, in simulation alone. The scripts run as one user.
- Real sockets, processes and signals (test/run.sh), and a million waiting requests (test/flood.py).
  With short paths, those took about 10 s and 320 MB. Having 50,000 customers adds little to that. In
  test/last_runs.py, a million are in a folder that fails.
- That what was admitted is still answered when memory is short (test/memory.py). The room that's kept
  for it is an estimate, so admitting a million takes a memory limit of about 1.6 GB. The limit is
  `STET_MEMORY`, or else the container's or the machine's. Once a flood has been answered, its room
  is free again.
- With `--state`, that a million short requests are accepted and come back (test/restarts.py). Each
  took about 10 s and 440 MB, and the folder 45 MB. A million kept answers take about 150 MB. What was
  accepted at a memory limit comes back under it, and kept answers give way to purges
  (test/saved_memory.py). Whatever was kept, as many purges are accepted as with `--keep 1`, to within
  5% (test/room_for_purges.py), and collecting costs nobody an answer (test/collecting.py).

## What's checked at run time
A path's spelling is checked as it's read. Guards check that each run ends before the next begins,
and that a session still has its outbox when it asks for a purge or takes an answer. Each saved
entry is checked against the ledger, so one that doesn't follow from those before it stops the daemon.
A line that has waited to collect is checked again to be the request's own user's.
