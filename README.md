# Purge request condenser

An edge server holds copies of its customers' web files, and publishers keep asking for outdated ones
to be purged. The command that removes them is slow. This Linux daemon stands in front of that
command, and turns a flood of requests into a few runs of it.

While the command is busy, requests for the same path are merged, and a request for a folder absorbs
those for what's in it. If the customer permits, several requests in one folder are *widened* into one
purge of that folder. Every request that's honored gets a *receipt*, which names a run that succeeded,
covered its path and began after it arrived.

## Try it
Run these commands in one shell, starting at the top of the project. First build the program, and
copy it to an empty folder.

```sh
stet build
mkdir tmp/demo && cp tmp/main tmp/demo/condenser && cd tmp/demo
```

Describe one customer, whose files you may purge, and write a stand-in for the purge command.

```sh
cat > customers.json <<END
[{"name": "acme", "root": "/acme/", "users": [$(id -u)],
  "widen_at": 3, "protected": ["/acme/video/"]}]
END
printf '#!/bin/sh\nsleep 1\necho "evicted $1"\n' > evict && chmod +x evict
```

Start the daemon, and ask it to purge three files. They're widened into one run on `/acme/css/`.
`purge` waits for that run, prints a receipt for each file, and exits with 0 only if all three have one.

```sh
./condenser serve --socket purge.sock --customers customers.json --run ./evict --state state &
until [ -S purge.sock ]; do sleep 1; done
./condenser purge --socket purge.sock --within 30s /acme/css/a /acme/css/b /acme/css/c
```

You can also hand a purge over, and collect its receipt later. `purge --detach` returns as soon as the
daemon has saved the request, and prints a line that says `accepted` and has the request's name.
`receipt` takes that name, and waits for the run if it has to.

```sh
./condenser purge --socket purge.sock --detach /acme/logo.png | tee accepted.json
name=$(sed 's/.*"request":"\([^"]*\)".*/\1/' accepted.json)
./condenser receipt --socket purge.sock "$name"
```

Finally, stop the daemon.

```sh
kill $! && wait $!
```

Handing over needs `--state`, which names the folder where the daemon saves its work. Once a request
is `accepted`, no stop, crash or power cut loses it. Without `--state`, nothing outlasts a restart,
so ask again for any path that didn't get a receipt. `condenser serve --help` lists the other options.

## Setting it up
The customers file is a JSON list, and each customer has these fields.

| Field | Meaning |
|-|-|
| `name`, `root` | The customer owns what's under `root`, apart from other customers' roots inside it. |
| `users` | These Linux user ids may purge its files. The kernel says who a caller is. |
| `widen_at` | This many waiting purges directly in one folder become a purge of that folder. Leave it out to forbid widening. |
| `protected` | A widened purge is never in, on or around one of these folders. |
| `max_waiting` | This many of its requests may be unanswered at once. The default is 1,000,000. |

The purge command is run as `PROGRAM PATH`, one run at a time. A path that ends in a slash is a folder,
and any other is one file. The command has to take the path literally, with no URL decoding or
wildcards, or a caller could reach other customers' files. A run succeeds if the command exits with 0
in time and leaves no process behind.

Keep the socket in a folder that only the daemon's user can write, since `purge` believes whoever
listens there.

## Warnings
- **A caller that writes and hangs up may lose lines, above all with `--state`.** The requests that the
  daemon has admitted are still purged, but lines that it hadn't read yet may be dropped. Stay connected
  until each line has been accepted or answered, as `purge` does.
- **One start with the wrong customers denies saved requests for good.** Putting the right file back
  doesn't bring them back.
- **A command that can't start fails saved requests for good.** The daemon keeps running, and they use
  up their tries. So check `--run` before you restart it.
- **SIGHUP ends the daemon with nothing logged, and doesn't reload the customers.** They're only read at
  the start. To change them, stop the daemon with SIGTERM and start it again.
- **A bash command that logs by `exec > >(cat >> log)` fails,** because the `cat` counts as a process
  that it left running. Write `exec >> log` instead.
- **Stop the daemon before you copy its state folder.** After a crash, a journal that has lost its end
  looks like a write that was cut short, and the daemon starts without the requests that were there.

## What is proved
The compiler proves these rules for every input. The proofs take the kernel, the libraries and the purge
command at their word. They're about each step that the daemon takes, and don't say that the next step
ever comes. A run *covers* a path if it's on that path or on a folder around it, going by whole names.

**Receipts are true.**
- A receipt names a run that succeeded, that covers the request's path, and whose command started after
  the request was admitted. If the path ends in a star, the run covers all that the star stands for.
- Every field of a receipt or a failure comes from that request and that run.
- The command gets the run's path as its only argument, and that path never ends in a star. The run
  succeeds exactly when the command exits with 0, in time and leaving no process behind. Nothing else
  starts a program.

**Customers are kept apart.**
- A request is checked against the user id that the kernel gave for its connection. It passes exactly
  when that user is listed for the path's owner, no other customer's root is inside the path even with
  a slash added, and the owner is below `max_waiting`. A starred path is checked as its folder, and if
  the star follows part of a name, widening to that folder has to be permitted too.
- A run only covers files of the customer whose requests it's for, even with a slash added to its path.
- A run is on a path that was asked for, or else its owner permits widening and it isn't in, on or
  around a protected folder. Here `/acme/img/*` asks for /acme/img/, and `/acme/img/logo-*` doesn't.

**Condensing loses nothing.**
- Merging, widening, running and retrying neither lose nor duplicate a request.
- Merged work has the earliest deadline of its requests, and no waiting work is due before the work
  that's chosen to run.
- Apart from last runs, which are described under [Failed runs](#failed-runs), no waiting purge covers
  another, and no folder that may be widened to has `widen_at` of them directly in it.
- An admitted request is owed exactly one answer, until its connection takes that or ends. The answer
  is passed on to be sent once, and no other connection gets it, except by collecting.

**A request only fails after fair tries.**
- It's never failed before it has had `--tries` runs, and it's in at most one more. After a restart,
  that goes by its saved count.
- Only a run of exactly its path fails it, unless more than 100 paths would have needed a last run. A
  last run is on exactly the path of each of its requests, and none of them has a try left. For a
  starred path, both rules mean its folder.

**Parts of saving and collecting are proved.**
- With `--state`, admitting a request or ending a run sends nothing, and queues a record of it. A save
  only releases the replies that it held back once the journal has confirmed a sync.
- While the daemon runs, a saved request keeps its user, path and deadline, and isn't forgotten before
  it's answered. A kept answer never changes.
- A request that a restart reads back is queued exactly when its user may still purge its path. It keeps
  its number, path and saved deadline, and gets the tries or the last run that its record calls for.
- Adding a start to the folder's list of them changes no name from the oldest that's in use on, and
  gives every later number that start's id.
- A collected answer only goes to a connection of the user who asked, and collecting doesn't change
  what's purged.
- A collected receipt comes from a saved run that succeeded, covers its path and has a higher number.
  The path and the number are checked each time that an answer is saved or read back. It covers all that
  a star stands for, unless its `purged` ends in a star.

## What is only tested
The scenes in src/scenes run the real program on a simulated machine, and the scripts in test/ run the
built one. `stet prove --thorough` and `stet test --thorough --scripts` check everything but
slow/huge_merges.py, which takes minutes. Run that as `PROGRAM=tmp/main slow/huge_merges.py`.

- **That every valid line is checked, and every request gets its answer in the end,** is only tested.
  Simulations compare receipts with the command's own diary, while publishers ask at once and things fail.
- **That an accepted request outlasts a restart, with an answer that never changes,** is only tested as
  a whole. That includes writing every record and reading it back, counting failed tries in them, and
  saving a run before its command starts. The tests kill the daemon, cut its power and fail its disk,
  and they open folders from earlier versions.
- **That no name is used twice,** whichever backups are put back, is tested, as are saving the list of
  starts and finding the oldest name in use. It relies on two starts never drawing the same 64-bit id.
- **That a name finds its own request,** and that another user's looks like one that never existed, is
  tested. So is which answers are forgotten. Callers with other user ids are only simulated.
- **That a path has only one spelling,** which reaches the command unchanged, is checked as it's read
  and tested. The proofs compare paths as text, so they rely on this.
- **The finer points of condensing** are compared with plain lists. Siblings aren't widened before
  `widen_at`, ties go by path, and a failed run's requests for one path share one last run.
- **Timing** is tested. That covers a receipt's times, time spent down, `--gather`, `--pause` and
  `--timeout`, and that a slow reader's lines are acted on as they arrive.
- **The use of memory** is tested. What was admitted is still answered when memory is short, kept
  answers give way to purges, and collecting costs nobody an answer.
- **Input and output** are tested. That covers the options, the customers file, splitting and numbering
  lines, refusals, `accepted`, JSON, the two clients, signals and shutting down.

A few rules are checked as the daemon runs. For example, a saved entry that doesn't follow from those
before it stops the daemon, and a line that has waited to collect is checked again for its user.

## The fine print
NOTES.md has the rules that must always hold, and some smaller ones that aren't given here.

### Paths
A path starts with a slash, and has at most 4,096 bytes of UTF-8. It can't have an ASCII control
character, a character from U+10FE80 to U+10FEFF, or an empty, `.` or `..` part. To purge a file whose
name can't be written this way, purge its folder.

A folder is refused as `denied` if another customer's root is inside it. So is a file whose path, with a
slash added, is such a root or a folder around one. With a customer at /acme/hosted/cove/, a real file
named /acme/hosted can't be purged through the daemon at all.

A path that ends in a star, such as `/acme/img/*` or `/acme/img/logo-*`, stands for every path that
begins with the rest of it. Quote it in a shell. A star anywhere else is an ordinary character. The
command can't match part of a name, so both of those count as requests for the folder /acme/img/,
though their answers have `path` as it was sent.

A star after part of a name is a widening, since the folder's other files go too. It doesn't wait for
`widen_at` siblings, but it's always `denied` if the customer has no `widen_at`, or the folder is in, on
or around a protected one. Ask for the whole folder then, or name the files.

### Runs
An idle daemon waits for `--gather` (100ms) before it starts a run, so that a burst can merge. It logs
each run by name on standard error. The command has the daemon's environment, output and rights, and
can't gain more with sudo. It finds the run's name in `PURGE_RUN`. If it takes a file's path for a
folder, as a recursive removal does, it may remove more than was asked, but only of that customer's files.

A folder or a widening takes in its whole backlog in one step, and the daemon serves nobody else
meanwhile. That took about 5 s for each million waiting purges. A line that's sent during such a merge
counts as having arrived when it's over.

### Failed runs
A run may take `--timeout` (10m). After a failure, each of its requests waits for `--pause` (10s), and
gets `--tries` (5) tries in all. If a request's last try fails in a run that was wider than it asked
for, it gets a *last run* after the pause, on exactly its path. If a failed run would need more than 100
last runs, it gets none, and those requests fail with it.

A last run stands alone. It's never widened or absorbed, it absorbs nothing, it isn't counted as a
sibling, and no later request joins it. It takes its turn by its earliest deadline, and its requests
count towards `max_waiting` until they're answered.

### Collecting
`purge --detach` exits with 0 once every path is accepted, and acts as plain `purge` if the daemon has
no `--state`. Plain `purge` prints the name of any accepted request that it got no answer for. `receipt`
takes any number of names, and exits with 0 only if each has a receipt.

Only the user who asked can collect an answer. The newest `--keep` (1,000,000) answers are kept, of all
customers together, and the oldest go sooner if memory is short. Without `--state`, none is kept.

A name is the random id of the start that gave it out, and a number. So if a copy of the state folder is
put back, a request that the copy doesn't hold is `unknown` for good.

### Restarts and the state folder
After a restart, each unanswered request is back with its name, path, deadline and failed tries. Time
spent down counts towards its deadline, any pause is over, and a run whose end wasn't saved counts for
nothing. A request that was owed a last run gets just that. The others get at least one more try, and are
condensed afresh under the customers as they now are. One whose user may no longer purge its path is
`denied`. The rest count towards `max_waiting`, and stay even if they exceed it.

A missing folder is made, for the daemon's user alone. The daemon says why and exits with 1 if the folder
is damaged, another daemon is using it, or a save fails. Its journal is rewritten at each start, and
whenever it has doubled or mostly been forgotten, so leave room on the disk for a second copy.

Folders from earlier versions still open, and keep their names and answers, though the version from
before each start had an id can't open one again. In a folder from before stars had a meaning, waiting
requests follow today's rules for stars. A receipt whose `purged` ends in a star dates from then, and
was for one file.

### Talking to the socket
Send one JSON object on each line, and read the replies as they come. The first line below asks for a
purge. Its deadline is `within_ms` after it arrives, or 60,000 ms if that's left out. The second line
collects an answer, which is the same each time, apart from `line`. It can have no other field.

    {"path":"/acme/css/a","within_ms":30000}
    {"request":"9f3b1498b3189616-1"}

Each line gets one `receipt`, `failed` or `refused`, in any order, and `line` counts the connection's
lines from 1. A receipt is `late` if its run ended after that request's own deadline. Requests and runs
are numbered by one counter, so the run's higher number shows that it began after the request arrived,
whatever the clock says.

    {"type":"receipt","line":1,"path":"/acme/css/a","request":"9f3b1498b3189616-1","run":"9f3b1498b3189616-4","purged":"/acme/css/","began":"2027-01-07T10:00:00.000Z","ended":"2027-01-07T10:00:01.004Z","late":false}

| Other `type` | Fields | Meaning |
|-|-|-|
| `accepted` | `line`, `path`, `request` | With `--state`, the request is safe on disk. Its answer is still to come. |
| `failed` | `line`, `path`, `run`, `reason` | Its last try failed, and so did its last run, if it had one. |
| `refused` | `line`, `code`, `reason` | It wasn't queued, a restart denied it, or it can't be collected. The code is `invalid`, `denied`, `busy` or `unknown`. |
| `waiting` | `unanswered` | You've closed your sending side, and answers are still to come. |
| `closing` | `reason` | The connection is ending, and no more answers will come. |

You may write 64 MiB, and wait 60 s, before you read anything, and your lines are acted on meanwhile.
If unread replies and collecting lines fill a fifth of the memory limit, the lines of a caller that's
behind wait until it reads. Their deadlines then count from when that wait began.

### Memory
The memory limit is `STET_MEMORY`, or else the container's or the machine's. A million waiting requests
with short paths took about 320 MB, or with `--state`, 440 MB and 45 MB of disk. The daemon also keeps
room free to retry and answer them, so admitting that many takes a limit of about 1.6 GB. A million kept
answers take about 150 MB. For a caller that writes 64 MiB of short lines before it reads, with
`--state`, allow a limit of 4 GB.
