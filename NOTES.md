# Notes

## Rules that must always hold
1. A limit is never lowered, and a hard limit is never changed. The owner accepts one exception. Linux
   sets the soft and the hard limit together, so a limit that someone else sets in the microseconds
   between our last look and our write is replaced, and is put back at once. If the kernel won't allow
   that, as when they raised the hard limit and we lack the privilege, a warning names their limit.
2. A soft limit is never raised beyond my allowance or the hard limit, and processor time never to within
   5s of a finite hard limit. An allowance is for one resource, and applies to each process separately.
   With no allowance, nothing is changed.
3. Flat or falling use gets no collision date, and one or two bursts don't give it one. Use that jitters
   or wanders may still get a passing date, as README.md says under Limits.
4. Each forecast uses the limit most recently read, even when someone else changed it.
5. Collisions are listed soonest first, and each lies within its range.
6. A limit is only raised because that buys useful time or because it's low, and I'm told of each
   raise, with what it bought if the limit has a date.
7. A stranger that gets the PID of a process that I watched is left alone. So is one whose PID is in a
   file that's stale at the start, or that a reading has found to name no process since it was written.
8. With `--keep-free`, every limit in the list that's low is marked LOW with a true reason, and no
   other is.
9. A service that restarts and writes its PID file is watched again from the next reading, whatever
   the clock says.
10. No process is listed twice, or forecast from another's readings.
11. A PID file is only ever read.

## Other rules
These are the ones that neither SPEC.md nor README.md gives.

### Readings and forecasts
- The use that's shown for open files is the descriptors numbered below the soft limit, since only those
  take up its room. The trend is of all that are open, and a raise buys no time for the numbers that are
  already taken above the old limit.
- Processor time is that of all the process's threads, without its children's. Its time left is counted
  from what's been spent.
- Time left under steps is counted from the line through their tops, so it may end up to a step early.
- A collision that's over 1,000 years away gets no date. A range ends in "never" if growth often pauses.
- Use that has reached its soft limit is marked AT ITS LIMIT. If it's stuck there it's flat, so it has no
  date, and isn't raised without `--keep-free`.
- A zombie has exited. A process whose main thread has exited is watched until its last thread does.
- A process that can't be read is announced once, and has no forecast or raise until it can be.

### Raises
- A new watch's wait for evidence starts again if a gap in the readings leaves the oldest eighth of the
  window empty.
- A limit that someone else lowers may be raised again, within the allowance.
- If a process is taken to survive SIGXCPU, its soft limit on processor time is still dated and raised.
  Linux adds a second to that limit with each SIGXCPU, which is reported as someone else's change.
- A raise that the kernel refuses is announced once, and tried again at each reading. For a limit that's
  low on and off, the same refusal isn't announced again any sooner than LOW is.

### Low limits
- Being low goes by the use that the list shows. A limit that's unlimited, or whose use can't be seen,
  isn't low.
- A low limit's raise is made even if it frees nothing. What's free is never given as less than 0.
- A low limit's raise is said to have bought 0s if another limit will stop the process first.
- If a low limit has several reasons not to be raised, the hard limit is given before the allowance.
- A new reason doesn't get LOW announced again. The window without the mark counts from the first reading
  that finds the limit not low, or can't be taken.

### PID files
- A PID file has to be a regular file, or a link to one, and its PID has to be in decimal digits.
- A stale file is refused even if its PID is also given directly. A file is refused too if /proc/stat
  can't be read to tell whether it's stale.
- After the start, there's no news of a file that names nothing to watch.
- A zombie's PID, or the ID of another thread, counts as a PID that no process has.
- A file counts as written again once its modification time, size or inode is new.
- A new process is announced after that reading's news of the others, and before any raise of its own.
- The process that a waiting line goes by may be one that was already watched. A path that's given twice
  has one line.

### Options, output and ending
- `--window` has to hold 16 readings, and `--min-gain` can't be more than `--lead`.
- `--allow-cpu` can't be over 584 years, since Linux would wrap such a limit round to a low one.
- A limit is exact in the news of a raise or a change. In the list, sizes are rounded to three digits.
- Times are printed in UTC, and time left is rounded down.
- If a raise or other news can't be printed, it goes to standard error, and the program ends.
- The exit code is 0 if the watch ends because every process has exited.
- SIGINT, SIGTERM and SIGHUP get one last reading, with any raise that's due, and a report. Then they
  end the program by that signal.
