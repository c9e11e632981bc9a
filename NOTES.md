# Notes

## Open questions
- **Is a limit that's wrong for a few microseconds acceptable?** Linux sets the soft and the hard
  limit together, and can't make that depend on their old values. If someone else changes a limit
  between our last look and our write, our write replaces theirs. We see that in the kernel's answer,
  and put theirs back at once. The only way to rule it out is never to raise.
- **What is the user's allowance?** It's taken to be the highest soft limit that may be set, for each
  resource and each process. An allowance such as "twice what it was" would grow at each restart.
- **What is useful time?** It's taken to be time for the process, and not for one limit. So a limit
  isn't raised if another, which can't be raised, would stop the process about as soon anyway.

## Rules that must always hold
1. A limit is never lowered, and a hard limit is never changed.
2. A soft limit is never raised beyond my allowance or the hard limit. With no allowance, nothing is
   changed.
3. Flat or falling use gets no collision date, and an isolated burst doesn't give it one.
4. Each forecast uses the limit most recently read, even when someone else changed it.
5. Collisions are listed soonest first, and each lies within its range.
6. A limit is only raised when that buys useful time, and I'm told of each raise and what it bought.
7. A stranger that gets the PID of a process that I watched is left alone.
