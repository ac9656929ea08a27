# Reviews

## 2027-01-07, at 5b0eadd
I found two bugs. Both need `--state` and a memory limit that's in reach. I saw no false receipt, no
lost request, no purge of another customer's files, and no panic.

Below, acme has the root /acme/ and no widening. bolt has /bolt/, `widen_at` 3, and protects
/bolt/video/. "Hold" means a run of /acme/hold that doesn't end until it's let go.

### Bug 1: lines that wait to collect make the daemon forget everyone's answers
Start with `STET_MEMORY=100M` and `--state`.
1. Ask for /bolt/a/0 to /bolt/a/999, and collect their 1,000 receipts.
2. Hold, and hand over /bolt/b/0.
3. On another connection, send `{"request":"NAME"}` for that one 110,000 times, and stay connected.
   None is refused, and the 1,000 receipts can still be collected.
4. Ask for /acme/one, and collect the 1,000 again.

**Right:** 1,000 receipts, as there are if step 3 is left out. NOTES.md says "Collecting never makes
the daemon forget an answer", and only two other requests are waiting.

**Seen:** all 1,000 are refused as `unknown`, after a restart too. Nothing warns of it, and the
daemon's resident memory is 12 MB. It's the same if step 4's path is /nobody/x, which is denied.

It doesn't take repeats. With 32,000 requests waiting, collecting each of them once loses all 1,000,
and not collecting loses none. So it is with 300,000 waiting and `STET_MEMORY=1G`.

### Bug 2: kept answers get purges refused, if some requests wait for long
Start with `STET_MEMORY=100M` and `--state --gather 0s --pause 1h`. The command fails on everything
under /acme/bad/, so those requests stay unanswered.
1. Do this 50 times. Hold, and ask for /acme/bad/ and then for 2,000 paths, each padded with `x` to
   310 bytes: /acme/bad/N if N is a multiple of 20, and otherwise /bolt/a/N. Let go, and wait for
   bolt's last answer.
2. Hold, and ask for /bolt/a/0, /bolt/a/1 and so on until one is `busy`. Do that four times, 2 s apart.

**Right:** about 51,000 are accepted in step 2, as they are after the same steps with `--keep 1`.
Rule 11 in NOTES.md says "Kept answers never get a purge refused."

**Seen:** 36,206 are accepted (36,493 on a second try), and the rest get "the daemon is short of
memory", though every answer has been forgotten by then. With no /acme/bad/N among them, both settings
accept 66,000.

With 80 rounds of 100-byte paths, one in 50 waiting, it's 52,285 against 63,703. With
`STET_MEMORY=500M` and rounds of 10,000, it's 192,919 against 262,145.

### For the owner to decide
I saw each of these. The first four aren't written down anywhere.
- **A restored backup uses names again,** against rule 10, and the message for a damaged journal advises
  restoring one. Copy a stopped daemon's folder, start it, hand over /acme/mine, stop, put the copy
  back, and ask for other paths. `receipt` with /acme/mine's name then printed a receipt for
  /acme/other, and exited with 0.
- **One start with the wrong customers denies saved requests for good.** With `[]`, the daemon starts
  and logs nothing about them. Putting the right file back doesn't bring them back.
- **A command that can never start doesn't stop the daemon.** With `--run ./typo`, a saved request used
  up its tries and failed for good. With `--state .`, `--run ./evict` fails too, as "access is denied".
- **A bash command that logs by `exec > >(cat >> log)` failed** as "it left a process running".
- The ticket on stars has `/acme/img/logo-*` purge its folder, but it's denied, as is `/bolt/logo-*`
  for being around /bolt/video/. That's the open question in NOTES.md. Such a request that the previous
  version accepted is denied at the upgrade, and an old receipt for `/bolt/img/*` still looks like a
  success, though it purged one file.
- A journal that's cut short after `kill -9` starts without a request that was `accepted`, whose name
  is then `unknown`.
- Customers aren't shielded from each other. With `--keep 100`, 100 of bolt's answers pushed out
  acme's only one. One user's connections can turn all other callers away. A request due in 1 ms ran
  after all 300 of another customer's that were due before it.
- A pausing request for /acme/i/a failed, though `/acme/i/*` was purged during its pause.
- When a failed folder strands 101 paths, they all fail without a run of their own. With 100, each
  got its receipt.
- A caller that read nothing for 70 s got 1,024 of its 5,000 receipts.

### What I tried, and found sound
- The built daemon against a model written from README.md: 360 drawn histories and about 11,000 runs,
  with stars, widening, protection, nested roots, failures, last runs, and restarts that change the
  customers and `--tries`. Every run and answer agreed.
- Four callers at once, with 30 stops and kills and a command that fails at times. All 193,985 accepted
  requests were answered, and each receipt agreed with the command's diary and with any that was sent.
- Odd JSON, the longest paths and lines, the largest `within_ms`, `late` across a restart, stars next
  to other customers' roots, a slow reader, and 999,000 requests written before any reading (8 s).
- Commands that hang, stop themselves, trap SIGTERM, kill their parent or leave a process behind.
- A state folder that's damaged, linked, moved, replaced, in use, or written by the version before
  stars. Links to the socket, the customers and the command, and a second daemon on one socket.

I didn't try a power cut, a reboot, a change of the date, or a caller with another user id.
