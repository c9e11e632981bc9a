# Notes

## Open questions
- **Is a limit that's wrong for a few microseconds acceptable?** Linux sets the soft and the hard
  limit together, and can't make that depend on their old values. If someone else changes a limit
  between our last look and our write, our write replaces theirs. We see that in the kernel's answer,
  and put theirs back at once, unless they raised the hard limit and we lack the privilege to. Then it
  stays lowered, with a warning. The only way to rule it out is never to raise.
- **What is the user's allowance?** It's taken to be the highest soft limit that may be set, for each
  resource and each process. An allowance such as "twice what it was" would grow at each restart.
- **What is useful time?** It's taken to be time for the process, and not for one limit. So a limit
  isn't raised if another, which can't be raised, would stop the process about as soon anyway.
- **Should a new watch wait for a full window before it raises?** It's taken that it shouldn't, since
  a leaking process could die in those 15 minutes. The price is that a warm-up which fills half of the
  first 16 readings can't be told from a leak, and may get a raise that it didn't need.
- **How soon should a forecast follow a change in use?** It's taken that discounting bursts comes
  first. At the default settings, a sudden leak gets no date for about 8 minutes, so a fast one can kill
  first. A leak that has stopped keeps its date, and may be raised, for about 8 minutes, or 4 if use is
  falling. A second, shorter window would be quicker, but would date some bursts.
- **Should use that's stuck at its limit be raised?** It's flat, so it's taken that it shouldn't. A
  service that's refusing connections for want of descriptors is only marked, whatever the allowance.
- **Should a raise stop short where it can do harm?** It's taken that the allowance is the user's
  consent. So processor time may be raised right to the hard limit, which kills with no SIGXCPU first,
  and open files may be raised past the 1024 that `select` can use.
- **Does a process that catches SIGXCPU survive it?** That can't be told, and it's taken that it may,
  since a raise that's withheld can kill. If it exits instead, another raise buys less than was said.
  A container's first process ignores the signal without asking to, and that isn't noticed.

## Rules that must always hold
1. A limit is never lowered, and a hard limit is never changed.
2. A soft limit is never raised beyond my allowance or the hard limit. With no allowance, nothing is
   changed.
3. Flat or falling use gets no collision date, and an isolated burst doesn't give it one.
4. Each forecast uses the limit most recently read, even when someone else changed it.
5. Collisions are listed soonest first, and each lies within its range.
6. A limit is only raised when that buys useful time, and I'm told of each raise and what it bought.
7. A stranger that gets the PID of a process that I watched is left alone.

## Other rules
- If someone's limit is replaced during a raise and the kernel won't let it be put back, as when they
  raised the hard limit and we lack the privilege, a warning names their limit.
- A limit that someone else lowers may be raised again, within the allowance.
- Use that's stuck at its limit is flat, so it has no date and isn't raised. It's marked AT ITS LIMIT.
- A collision that's over 1,000 years away gets no date. A range ends in "never" if growth often pauses.
- The use that's shown for open files is the descriptors numbered below the soft limit, since only
  those take up its room. The trend is of all that are open, so a change of limit isn't growth.
- A raise buys no time for the numbers that are already taken by descriptors above the old limit.
- A process that blocks, ignores or catches SIGXCPU may outlive its soft limit on processor time. That
  limit is still dated and raised, but only the hard one holds back a raise of another resource. Linux
  adds a second to the soft limit with each SIGXCPU, which is reported as someone else's change.
- Processor time is that of all the process's threads, without its children's.
- A zombie has exited. A process whose main thread has exited is watched until its last thread does.
- A process that can't be read is announced once, and has no forecast or raise until it can be.
- A raise that the kernel refuses is announced once, and tried again at each reading.
- If a raise or other news can't be printed, it goes to standard error, and the program ends.
- While nobody takes the output, the watch waits, and nothing is read or raised. News that has waited
  for a second goes to standard error too.
- The lead is never less than two readings, whatever `--lead` says.
- `--window` has to hold 16 readings, and `--min-gain` can't be more than `--lead`.
- `--allow-cpu` can't be over 584 years, since Linux would wrap such a limit round to a low one.
- SIGINT, SIGTERM and SIGHUP get one last reading, with any raise that's due, and a report. Then they
  end the program by that signal.
- A limit is exact in the news of a raise or a change. In the list, sizes are rounded to three digits.
- Times are printed in UTC, and time left is rounded down.
