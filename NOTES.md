# Notes

## Open questions about the spec
- **Should waiting requests outlast a restart?** They don't. The receipt is the only promise, so a
  caller whose connection ends without one has to ask again.
- **What does a deadline promise?** The command is slow, so it can't be a guarantee. It decides what
  runs next, and a receipt says if it was missed. Customers don't take turns, so one with a long
  backlog of early deadlines delays the others.
- **Does protection stop a publisher's own request?** No, it only stops widening. A publisher may
  name a protected folder, a path in it or a folder around it.
- **May a publisher purge a folder that has another customer's root inside it?** No. The spec only
  forbids widening into it, but the harm is the same.

## Rules that must always hold
1. My receipt names a purge that succeeded, that began after my request arrived, and that covers my
   path.
2. Nobody else's request purges my files, whether it's widened or not.
3. Widening never touches a protected folder, and only happens if I permit it.
4. Merging never makes my request less urgent: merged work has the earliest deadline of its parts.
5. My request is never forgotten. While the daemon runs and I'm connected, I get exactly one answer.
