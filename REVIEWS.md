# Reviews

## 2027-01-07, at 5b0eadd
I found two bugs. Both need `--state` and a memory limit that's in reach. I saw no false receipt, no
lost request, no purge of another customer's files, and no panic.

Below, acme has the root /acme/ and no widening. bolt has /bolt/, `widen_at` 3, and protects
/bolt/video/. "Hold" means a run of /acme/hold that doesn't end until it's let go.

### Bug 1: lines that wait to collect make the daemon forget everyone's answers
Start with `STET_MEMORY=100M` and `--state`.
1. Ask for /bolt/a/0 to /bolt/a/999, and collect their 1,000 receipts.
2. Hold, and hand over /bolt/b/0.
3. On another connection, send `{"request":"NAME"}` for that one 110,000 times, and stay connected.
   None is refused, and the 1,000 receipts can still be collected.
4. Ask for /acme/one, and collect the 1,000 again.

**Right:** 1,000 receipts, as there are if step 3 is left out. NOTES.md says "Collecting never makes
the daemon forget an answer", and only two other requests are waiting.

**Seen:** all 1,000 are refused as `unknown`, after a restart too. Nothing warns of it, and the
daemon's resident memory is 12 MB. It's the same if step 4's path is /nobody/x, which is denied.

It doesn't take repeats. With 32,000 requests waiting, collecting each of them once loses all 1,000,
and not collecting loses none. So it is with 300,000 waiting and `STET_MEMORY=1G`.

### Bug 2: kept answers get purges refused, if some requests wait for long
Start with `STET_MEMORY=100M` and `--state --gather 0s --pause 1h`. The command fails on everything
under /acme/bad/, so those requests stay unanswered.
1. Do this 50 times. Hold, and ask for /acme/bad/ and then for 2,000 paths, each padded with `x` to
   310 bytes: /acme/bad/N if N is a multiple of 20, and otherwise /bolt/a/N. Let go, and wait for
   bolt's last answer.
2. Hold, and ask for /bolt/a/0, /bolt/a/1 and so on until one is `busy`. Do that four times, 2 s apart.

**Right:** about 51,000 are accepted in step 2, as they are after the same steps with `--keep 1`.
Rule 11 in NOTES.md says "Kept answers never get a purge refused."

**Seen:** 36,206 are accepted (36,493 on a second try), and the rest get "the daemon is short of
memory", though every answer has been forgotten by then. With no /acme/bad/N among them, both settings
accept 66,000.

With 80 rounds of 100-byte paths, one in 50 waiting, it's 52,285 against 63,703. With
`STET_MEMORY=500M` and rounds of 10,000, it's 192,919 against 262,145.

### For the owner to decide
I saw each of these. The first four aren't written down anywhere.
- **A restored backup uses names again,** against rule 10, and the message for a damaged journal advises
  restoring one. Copy a stopped daemon's folder, start it, hand over /acme/mine, stop, put the copy
  back, and ask for other paths. `receipt` with /acme/mine's name then printed a receipt for
  /acme/other, and exited with 0.
- **One start with the wrong customers denies saved requests for good.** With `[]`, the daemon starts
  and logs nothing about them. Putting the right file back doesn't bring them back.
- **A command that can never start doesn't stop the daemon.** With `--run ./typo`, a saved request used
  up its tries and failed for good. With `--state .`, `--run ./evict` fails too, as "access is denied".
- **A bash command that logs by `exec > >(cat >> log)` failed** as "it left a process running".
- The ticket on stars has `/acme/img/logo-*` purge its folder, but it's denied, as is `/bolt/logo-*`
  for being around /bolt/video/. That's the open question in NOTES.md. Such a request that the previous
  version accepted is denied at the upgrade, and an old receipt for `/bolt/img/*` still looks like a
  success, though it purged one file.
- A journal that's cut short after `kill -9` starts without a request that was `accepted`, whose name
  is then `unknown`.
- Customers aren't shielded from each other. With `--keep 100`, 100 of bolt's answers pushed out
  acme's only one. One user's connections can turn all other callers away. A request due in 1 ms ran
  after all 300 of another customer's that were due before it.
- A pausing request for /acme/i/a failed, though `/acme/i/*` was purged during its pause.
- When a failed folder strands 101 paths, they all fail without a run of their own. With 100, each
  got its receipt.
- A caller that read nothing for 70 s got 1,024 of its 5,000 receipts.

### What I tried, and found sound
- The built daemon against a model written from README.md: 360 drawn histories and about 11,000 runs,
  with stars, widening, protection, nested roots, failures, last runs, and restarts that change the
  customers and `--tries`. Every run and answer agreed.
- Four callers at once, with 30 stops and kills and a command that fails at times. All 193,985 accepted
  requests were answered, and each receipt agreed with the command's diary and with any that was sent.
- Odd JSON, the longest paths and lines, the largest `within_ms`, `late` across a restart, stars next
  to other customers' roots, a slow reader, and 999,000 requests written before any reading (8 s).
- Commands that hang, stop themselves, trap SIGTERM, kill their parent or leave a process behind.
- A state folder that's damaged, linked, moved, replaced, in use, or written by the version before
  stars. Links to the socket, the customers and the command, and a second daemon on one socket.

I didn't try a power cut, a reboot, a change of the date, or a caller with another user id.

## 2027-01-07, at 12653b6
This review looked where the one above didn't, with the same customers. The code hasn't changed since,
so its two bugs stand. I found two more. I saw no receipt for a purge that didn't happen, no accepted
request lost, and no panic.

### Bug 1: a purge waits until its caller reads, and its receipt then says that it wasn't late
Start with `--state`.
1. On one connection, write `{"path":"/bolt/a/N","within_ms":3000}` for N from 0 to 49,999. That's
   2 MB, and the daemon takes it all in under 0.1 s.
2. Read nothing for 10 s, and then read the answers. NOTES.md allows a caller 60 s and 64 MiB.

**Right:** all 50,000 are purged at once, as they are without `--state`. Failing that, a receipt whose
run ended 10 s after a request for 3 s has `"late":true`.

**Seen:** 2,726 are purged at once (5,760 on another try). The daemon then sits idle, and purges the
other 47,274 when the caller reads, 7 s past their deadline. Every receipt has `"late":false`. If the
caller doesn't read for 70 s, the rest are never purged, and it isn't told `accepted` for them.

It happens without `--state` too. Ask for 2,000 paths and leave their receipts unread. A second later,
ask for /acme/urgent within 1,000 ms, and read 10 s after that. Its run ended 10.1 s after it was sent,
with `"late":false`.

### Bug 2: a folder that absorbs a very large backlog costs its caller every answer
1. Give acme a `max_waiting` of 4,000,000, and hold.
2. Ask for /acme/img/N/a.png, for 3,000,000 values of N in shuffled order. None is refused.
3. On the same connection, ask for /acme/. Let go, and read.

**Right:** 3,000,001 receipts, by rule 5. With /acme/ asked for first, 4,000,001 all came.

**Seen:** nobody is served for 18 s. Then that connection is closed with no receipt and no `closing`,
though the daemon goes on and the run on /acme/ succeeds. The log says "task stopped: it used its 10000
ms of processor time". The connection is closed with `--state` too.

How many it takes depends on the machine. Here 2,000,000 were just enough. Within the default
`max_waiting`, 999,000 paths padded to 1,500 bytes did it (8 GB), and 999,000 of 70 to 310 bytes only
stopped the daemon for 5 to 7 s. Widening does it as well: with 3,000,000 waiting in folders under
/bolt/a/, another caller's `purge /bolt/a/x /bolt/a/y /bolt/a/z` got "no answer" for all three.

### For the owner to decide
- **With `--state`, a caller that writes and hangs up loses most of its lines.** Of 1,000 written in
  one go, 255 were purged, and of 3,000, 191. Without `--state`, all were. NOTES.md permits this, but
  turning on `--state` would silently break such a publisher.
- **A date that's changed while the daemon is up can count as time spent down.** With a request due in
  10 min, I put the date forward an hour and restarted at once. Its receipt, 2 s old, was `late`.
- SIGHUP ends the daemon as `kill -9` does, with nothing logged. An operator may send it to have the
  customers read again.
- With `ulimit -Hn` at 64 or less, idle connections left no file for the command, and all 3,000 accepted
  requests failed for good (`--tries 1`). At 256, all got receipts.
- On a terminal with `stty tostop`, a command that prints anything fails.

### What I tried, and found sound
- The date, as the daemon alone saw it: moved an hour, 56 years back and 100 forward, eight times back
  and forth across restarts, and 30 days spent down. Order, `late` and saved answers held.
- A limit on file size that's reached in a flood. The daemon exited with 1, and all that it had accepted
  came back. In a trace of its system calls, new folders and the journal are synced before `accepted`.
- Each file of the state folder removed or emptied, after a stop and after a kill. The daemon refused
  to start, or lost nothing. Copying, hard-linking or touching the files while it runs does no harm.
- SIGTERM to the daemon and its command together (50 times, with no try used up), a daemon frozen past
  `--timeout`, its program replaced while it runs, and a new daemon started while the old one stops.
- Starting with closed standard streams, blocked signals or SIGCHLD ignored. The command's environment
  and open files, a command that prints 1 MB to a slow log, and one that calls `purge --detach` itself.
- Every allowed character, from `purge` to the command and back from `receipt` after a restart. Odd
  names, extreme options, odd customers files, and 80,000 paths in one `purge`.
- 50,000 connections and 55,560 runs. Memory, open files and the folder stayed level, and every run was
  logged. At `STET_MEMORY=100M`, 20 callers that never read cost another none of its 40,000 receipts.

I didn't try a real power cut, a reboot, or a caller with another user id.
