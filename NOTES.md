# Notes

## Rules that must always hold
1. A limit is never lowered, and a hard limit is never changed.
2. A soft limit is never raised beyond my allowance or the hard limit. With no allowance, nothing is
   changed.
3. Flat or falling use gets no collision date, and one or two bursts don't give it one.
4. Each forecast uses the limit most recently read, even when someone else changed it.
5. Collisions are listed soonest first, and each lies within its range.
6. A limit is only raised because that buys useful time or because it's low, and I'm told of each
   raise, with what it bought if the limit has a date.
7. A stranger that gets the PID of a process that I watched is left alone. So is one whose PID is in a
   file that's stale at the start, or that a reading has found to name no process since it was written.
8. No raise puts the soft limit on processor time within 5s of a finite hard limit.
9. With `--keep-free`, every limit in the list that's low is marked LOW with a true reason, and no
   other is.
10. A service that restarts and writes its PID file is watched again from the next reading, whatever
    the clock says.
11. No process is listed twice, or forecast from another's readings.
12. A PID file is only ever read.

## Other rules
- Linux sets the soft and the hard limit together, whatever they were. So a limit that someone else
  sets in the microseconds between our last look and our write is replaced, and is put back at once.
  If the kernel won't allow that, as when they raised the hard limit and we lack the privilege, a
  warning names their limit. The owner accepts this exception to rule 1.
- An allowance is the highest soft limit that may be set, for each resource and each process.
- Useful time is the whole process's. Unless it's low, a limit isn't raised if another would stop the
  process about as soon, even when that's raised as far as it may be. For processor time, that's 5s
  below the hard limit.
- A soft limit on processor time that's already within 5s of the hard one stays, and the list says why.
- Until a resource's readings reach back a whole window, it's only raised if it's low, or if its
  collision is expected within the time that they cover. It's dated as usual, and if nothing else is in
  the way of a raise, the list says that it awaits more readings.
- That wait starts again if a gap in the readings leaves the oldest eighth of the window empty.
- There's a single window, so a forecast takes up to about half of it to follow a change in use.
- Time left under steps is counted from the line through their tops, with whatever a job borrows, so it
  may end up to a step early. Processor time is counted from what's been spent.
- Open files may be raised past the 1024 that `select` can use.
- A limit that someone else lowers may be raised again, within the allowance.
- Use that's stuck at its limit is flat, so it has no date, and isn't raised without `--keep-free`.
  It's marked AT ITS LIMIT.
- `--keep-free` takes a whole percentage from 1% to 40%, with its percent sign and no other.
- A limit is low when less than that share of the soft limit is free, by the use that the list shows.
  One that's unlimited, or whose use can't be seen, isn't. Being low gives no date, and moves no row.
- A low limit with an allowance is raised at that reading, even the first, to the lowest that leaves
  twice the share free, counting the descriptors that it takes in. A raise that's cut short by the
  allowance, the hard limit or the 5s before it is still made, even if it frees nothing.
- If the trend earns a raise at the same reading, only the higher is made. On a tie it's the trend's.
- What's free is never given as less than 0. Nor is the time that a low limit's raise bought, which is
  0s if another limit will stop the process first.
- A limit that's still low after any raise is marked LOW, with the percentage that's free, rounded
  down. If it has several reasons not to be raised, the hard limit is given before the allowance.
- LOW is announced at once, and not again until the limit has gone a whole window unmarked, even if the
  reason changes. That counts from the first reading that finds it not low, or can't be taken.
- The exit code is 3 if `--for` ends the watch and the last list has a limit marked LOW. It's 0 if the
  watch ends because every process has exited. Waiting for a process doesn't change it.
- A collision that's over 1,000 years away gets no date. A range ends in "never" if growth often pauses.
- The use that's shown for open files is the descriptors numbered below the soft limit, since only
  those take up its room. The trend is of all that are open, so a change of limit isn't growth.
- A raise buys no time for the numbers that are already taken by descriptors above the old limit.
- A process that blocks, ignores or catches SIGXCPU is supposed to outlive its soft limit on processor
  time. That limit is still dated and raised, but only the hard one holds back a raise of another
  resource. Linux adds a second to the soft limit with each SIGXCPU, which is reported as someone
  else's change.
- Processor time is that of all the process's threads, without its children's.
- A zombie has exited. A process whose main thread has exited is watched until its last thread does.
- A PID file has to be a regular file, or a link to one. Its PID is its first line, in decimal digits,
  with any blanks around them.
- At the start, each PID file has to name a process that can be watched, and mustn't be stale, or
  nothing is changed. If /proc/stat can't be read to tell that, the file is refused too. After the start,
  one that names nothing to watch is read again at each reading, with no news.
- A stale PID file is refused even if its PID is also given directly.
- A zombie's PID, or the ID of another thread, counts as a PID that no process has.
- A process that a PID file names after the start is announced as now watched, after that reading's news
  of the others and before any raise of its own. It starts with no readings, and stays until it exits.
- A PID file counts as written again once its modification time, size or inode is new.
- While the last process that a PID file gave has exited, each list ends with a line that says so. That
  process may be one that was already watched. A path that's given twice has one line.
- With a PID file, only `--for`, a signal or lost output ends the watch.
- A process that can't be read is announced once, and has no forecast or raise until it can be.
- A raise that the kernel refuses is announced once, and tried again at each reading. For a limit that's
  low on and off, the same refusal isn't announced again any sooner than LOW is.
- If a raise or other news can't be printed, it goes to standard error, and the program ends.
- While nobody takes the output, the watch waits, and nothing is read or raised. News that has waited
  for a second goes to standard error too.
- The lead is never less than two readings, whatever `--lead` says.
- `--window` has to hold 16 readings, and `--min-gain` can't be more than `--lead`.
- `--allow-cpu` can't be over 584 years, since Linux would wrap such a limit round to a low one.
- SIGINT, SIGTERM and SIGHUP get one last reading, with any raise that's due, and a report. Then they
  end the program by that signal.
- A limit is exact in the news of a raise or a change. In the list, sizes are rounded to three digits.
- Times are printed in UTC, and time left is rounded down.
