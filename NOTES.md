# Notes

## Rules that must always hold
1. My receipt names a purge that succeeded, that began after my request arrived, and that covers my
   path, across restarts too. If my path ends in a star, it covers every path that the star stands
   for, unless the answer was saved before stars had that meaning.
2. Nobody else's request purges my files, whether it's widened or not. No run's path reaches them,
   even with a slash added. After a restart, that goes by the customers as they now are.
3. Widening never touches a protected folder, and only happens if I permit it. That too goes by the
   customers as they now are. Purging a folder for a star after part of a name is widening.
4. Merging never makes my request less urgent: merged work has the earliest deadline of its parts.
5. My request is never forgotten. While the daemon runs, and I stay connected and read, I get exactly
   one answer to each line, however much is merged.
6. Only a run of exactly my path fails my request, unless more than 100 paths would have needed a run
   of their own. For a path that ends in a star, the star's folder counts as exactly my path.
7. My request is in at most `--tries` runs and one more. A run whose end wasn't saved doesn't count,
   and if a restart lowers `--tries`, I still get one more try, or the last run that I was owed.
8. Once I'm told `accepted`, no stop, crash or power cut loses my request. It gets one answer, which
   is saved before it's sent, and never changes.
9. Nobody else can collect my answer, or tell my request's name from one that never existed.
10. No name is used twice, even after a backup is put back, so mine never collects another's answer.
11. Kept answers never get a purge refused, and collecting never makes the daemon forget one.
12. The purge command is never given a path that ends in a star.
13. Being slow to read, within 60 s and 64 MiB, doesn't delay my purges, and `late` tells me the truth.
    That has two limits:
    - When memory is too short for my unread replies, my lines wait until I read. Their deadlines count
      from when that wait began, so a receipt may be `late` when it wasn't.
    - A line that I send during a huge merge counts from the merge's end, so its receipt may not be
      `late` when it was.

## Other rules
**Runs**
- A deadline only sets the order of the runs, and `late`. It doesn't shorten `--gather`, and a backlog
  runs without gaps. Jobs with the same deadline run in the order of their paths. If the path is the
  same too, a last run goes first, and of two last runs, the one whose wider run failed first.
- A job for a subfolder counts as one sibling, so widening can climb as far as the customer's root.
- Protection only stops widening. A publisher may name a protected folder, a path in it or a folder
  around it, and may put a star after that folder's slash.
- A run doesn't satisfy a request that's pausing, so a request can fail though its folder was purged
  meanwhile.
- Requests for one path only share a last run if they come from the same failed run.
- The log cuts a very long path short, and a receipt has all of it.

**Callers**
- Customers don't take turns, and they share memory and connections. One with a long backlog of early
  deadlines delays the others. One that holds every connection, or fills memory within `max_waiting`,
  gets the others turned away.
- The socket is open to every user. One whom no customer lists, even root, is told so and cut off at
  once, so it can't collect earlier answers. One who isn't listed for a path's owner is only told that,
  whatever is inside the path.
- A line of more than 32 KiB is refused as `invalid`, and all of it is dropped.
- A connection is ended, and its answers are lost, if it reads nothing for 60 s while the daemon is
  writing to it. That includes `purge` piped to a pager, and a caller that writes over 64 MiB before it
  reads. It's also ended if it stalls for 60 s in the middle of a line and is owed no answer. One that
  begins with an HTTP request is closed without a reply.

**Memory and kept answers**
- A purge is `busy` if there's no memory to retry and answer it along with all that was admitted, at
  about 800 bytes for a short path. A line that collects is only `busy` if another is already waiting
  for the same unanswered request, and memory is short or callers have used their fifth of it.
- Kept answers take at most about half of the memory limit, and a flood that takes over two thirds of
  the room for requests pushes out all of them.
- An answer's age is fixed when it's given, and collecting doesn't renew it. Requests that a restart
  denies become the newest answers, in order of arrival. Raising `--keep` brings none back.

**Starting, stopping and saving**
- A shared root, an unknown field or a protected folder outside its customer's root stops the daemon
  from starting.
- After SIGTERM or Ctrl-C, no run begins. The callers are told, and then the running command is
  stopped. The log counts the requests that are left unanswered.
- A request whose `accepted` never arrived may have been saved all the same, and is then purged.
- A disk that's only slow holds up `accepted`, answers and runs for as long as it takes.
- Time spent down is measured by the date. If that has gone back, none has passed.
- After a backup is put back, a request that was waiting in it runs again, and may get a different
  answer from the one that it got before. Numbers are then used again, under a new id.
