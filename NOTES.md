# Notes

## Open questions about the spec
- What should happen to a slow reader's lines when there's no memory for its unread replies? Rule 13
  can't then be kept along with rules 5 and 14. For now they wait until it reads, and count as having
  arrived when the wait began, so a receipt may be `late` when it wasn't. The other choice is to refuse
  its purges as `busy`. Unread replies get a fifth of the memory limit, shared with collecting, and a
  short one takes about 130 bytes.

## Rules that must always hold
1. My receipt names a purge that succeeded, that began after my request arrived, and that covers my
   path, across restarts too. If my path ends in a star, it covers every path that the star stands
   for, unless the answer was saved before stars had that meaning.
2. Nobody else's request purges my files, whether it's widened or not. No run's path reaches them,
   even with a slash added. After a restart, that goes by the customers as they now are.
3. Widening never touches a protected folder, and only happens if I permit it. That too goes by the
   customers as they now are. Purging a folder for a star after part of a name is widening.
4. Merging never makes my request less urgent: merged work has the earliest deadline of its parts.
5. My request is never forgotten. While the daemon runs, and I stay connected and read, I get exactly
   one answer to each line, however much is merged.
6. Only a run of exactly my path fails my request, unless more than 100 paths would have needed a run
   of their own. For a path that ends in a star, the star's folder counts as exactly my path.
7. My request is in at most `--tries` runs and one more. A run whose end wasn't saved doesn't count,
   and if a restart lowers `--tries`, I still get one more try, or the last run that I was owed.
8. Once I'm told `accepted`, no stop, crash or power cut loses my request. It gets one answer, which
   is saved before it's sent, and never changes.
9. Nobody else can collect my answer, or tell my request's name from one that never existed.
10. No name is used twice, even after a backup is put back, so mine never collects another's answer.
11. Kept answers never get a purge refused.
12. The purge command is never given a path that ends in a star.
13. Being slow to read, within 60 s and 64 MiB, doesn't delay my purges, and `late` tells me the truth.
14. Collecting never makes the daemon forget an answer.

## Other rules
- Without `--state`, nothing outlasts a restart, and `--keep` does nothing. The receipt is then the
  only promise, so a caller whose connection ends without one has to ask again.
- A request whose `accepted` never arrived may have been saved all the same, and is then purged.
- After a backup is put back, a request that was waiting in it runs again, and may get a different
  answer from the one that it got before. Numbers are then used again, under a new id.
- Time spent down is measured by the date. If that has gone back, none has passed.
- A forgotten answer stays forgotten if `--keep` is raised. Collecting an answer doesn't make it newer.
- Requests that a restart refuses count towards `--keep`, as the newest answers, in order of arrival.
- Answers go well before memory is short for a purge. They take at most about half of the limit, and a
  flood that takes over two thirds of the room for requests pushes out all of them.
- Collecting is only refused as `busy` if the request is unanswered, another line is already waiting to
  collect it, and memory is short or callers have used the fifth of it that answers leave free for them.
- A disk that's only slow holds up `accepted`, answers and runs for as long as it takes.
- A deadline only sets the order of the runs, and `late`. Customers don't take turns, so one with a
  long backlog of early deadlines delays the others.
- Customers share memory and connections. One listed user can hold every connection, or fill memory
  within `max_waiting` if its paths are long, and the others are then turned away.
- Protection only stops widening. A publisher may name a protected folder, a path in it or a folder
  around it, and may put a star after that folder's slash.
- The owner has decided that a star after part of a name stays refused where its folder can't be
  widened to. That's so even if a job for that folder is waiting, or the star stands for all of the
  protected folder. One that's waiting at a restart is denied for the same reasons.
- A starred request that was saved before stars had a meaning keeps its failed tries. If it was owed a
  last run, that's on its folder.
- A folder that has another customer's root inside it is refused as `denied`.
- A run doesn't satisfy a request that's pausing, so a request can fail though its folder was purged
  meanwhile.
- A caller that reads nothing for 60 s while the daemon is writing to it loses its connection and its
  answers. That includes `purge` piped to a pager, and a caller that writes over 64 MiB before it reads.
- The purge command can't use sudo, since it runs with no_new_privs.
- An idle daemon waits for `--gather` before its first run, whatever the deadlines. With a backlog,
  each run starts as soon as the last has ended.
- A job for a subfolder counts as one sibling, so widening can climb as far as the customer's root.
- Jobs with the same deadline run in the order of their paths. If the path is the same too, a last
  run goes first, and of two last runs, the one whose wider run failed first.
- Requests for one path only share a last run if they come from the same failed run.
- A user who isn't listed for a path's owner is only told that, whatever is inside the path.
- A receipt is `late` if its run ended after that request's own deadline.
- A request that was admitted is still purged if its caller leaves. Lines that the daemon hadn't read
  yet may be dropped.
- A connection is ended if it has stalled for 60 s in the middle of a line and is owed no answer. One
  that begins with an HTTP request is closed without an answer.
- A line of more than 32 KiB is refused as `invalid`, and all of it is dropped.
- The socket is open to every user, and one whom no customer lists is told so and cut off at once,
  even root. The owner has decided that this goes for a user who used to be listed too, so it can't
  collect its answers.
- A request is refused as `busy` if the daemon is short of memory. That counts the room that it keeps
  free to retry and answer what it has admitted, which is about 800 bytes for a short path.
- After SIGTERM or Ctrl-C, no run begins. The callers are told, and then the running command is
  stopped. What's waiting is dropped, unless there's `--state`. The log counts those requests as
  unanswered.
- The log cuts a very long path short, and a receipt has all of it.
- The customers are read once, at the start. A shared root, an unknown field or a protected folder
  outside its customer's root stops the daemon from starting.
