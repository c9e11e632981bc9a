# timeleft

Long-running services die at limits that nobody remembers setting. timeleft watches Linux processes, and
forecasts which limit each will hit first: open files, address space or processor time. If you allow it,
it raises a soft limit that's about to be hit, and says how much time that bought. It can also keep a
share of each limit free, for what no trend foresees.

## Try it

Build it with `stet build`, which needs a C compiler and writes tmp/main. If you move the program, keep
the folder main.foreign beside it.

These commands start a process that may open 200 files, and leaks ten a second until it ends 10 seconds
later. They watch it for 4 seconds, and allow its limit to be raised as far as 800.

```sh
bash -c 'ulimit -n 1000; ulimit -Sn 200; for i in {1..100}; do exec {fd}</dev/null; sleep 0.1; done' &
sleep 0.5
tmp/main $! --every 100ms --window 2s --lead 1m --for 4s --allow-files 800
```

The first list says that it's still learning. About two seconds later it raises the limit, and it ends
with a forecast. Your numbers will differ a little.

    2027-01-07T09:34:28Z 14363 (bash) open files: raised the soft limit from 200 to 800, which bought 59s (it had 17s left, and now has 1m17s)
    2027-01-07T09:34:30Z expected collisions: 1
    PID    NAME  LIMIT       USE  SOFT  HARD  GROWTH  LEFT   RANGE           DATE                  NOTE
    14363  bash  open files  50   800   1000  +10/s   1m14s  1m14s to 1m15s  2027-01-07T09:35:45Z  its first

    PID    NAME  LIMIT           USE      SOFT       HARD       OUTLOOK
    14363  bash  address space   4.26MiB  unlimited  unlimited  no limit
    14363  bash  processor time  0.01s    unlimited  unlimited  no limit

A *collision* is the moment when use meets a limit. Each list has the expected collisions, soonest
first, with the time left and a range for it. "Its first" marks the limit that a process will hit first.
The limits that get no date follow, each with the reason. Without `--allow-files`, you get the forecast
and nothing is changed.

## Watching your own processes

Give it as many PIDs as you like. The defaults suit a real service, with a reading every 5 seconds and a
trend over 15 minutes. Put your service's PID in place of 4492:

    tmp/main 4492 --for 0s    # show its limits and use, and stop
    tmp/main 4492             # forecast, and change nothing
    tmp/main 4492 --allow-files 65536 --allow-memory 8G --allow-cpu 48h

Run it as the processes' own user, since raising another user's limits takes CAP_SYS_RESOURCE. The ID of
any thread but the main one is refused, with its process's PID. Without `--for` or a PID file, it runs
until the processes have all exited or you press Ctrl-C. Read [Limits](#limits) before you give it an
allowance.

| Option | Default | Meaning |
|-|-|-|
| `--pid-file PATH` | | Watch the process that this file names, and follow its restarts. It may be given several times. |
| `--every TIME` | 5s | How often to read each process. The first forecast takes 16 readings. |
| `--window TIME` | 15m | How far back a trend looks. |
| `--report-every TIME` | 1m | How often to list the forecasts. Raises, changes and exits are printed at once. |
| `--for TIME` | | Stop after this long. |
| `--allow-files N`, `--allow-memory SIZE`, `--allow-cpu TIME` | | The highest soft limit that it may set. Sizes are in powers of 1,024. |
| `--lead TIME` | 1h | Raise a limit once it has this long left, by enough to last twice as long. |
| `--min-gain TIME` | a tenth of the lead | Only raise it if that buys the process this long. |
| `--keep-free PERCENT` | | Also raise a limit that has less than this share free, or else mark it LOW. It's a whole percentage from `1%` to `40%`. |

It exits with 1 if a process can't be watched at the start or output is lost, with 2 for a wrong
option, and with 3 if `--for` ends the watch and the last list has a limit marked LOW.

### When a trend earns a raise

A limit is raised once it's expected to be hit within `--lead`, if that buys the process `--min-gain`.
So it isn't raised if another limit would stop the process about as soon, even when that one is raised
as far as it may be. Whatever the allowance, a raise of processor time stops 5s below a finite hard
limit, so that the process gets SIGXCPU before it's killed. If a limit with an allowance needs a raise
and doesn't get one, the list says why.

A new watch waits for evidence before it raises. From the 16th reading, which by default is 75s in, it
dates a collision by the readings that it has, so a process that's still warming up looks like a leak.
Until they reach back a whole window, it only raises a limit that's low, or expected to be hit within
the time that they cover. If nothing else is in the way, the list says that the raise awaits more
readings. The same goes after a long gap in the readings.

## Following a service

To go on watching a service when it restarts, name its PID file, with or without other PIDs:

    tmp/main --pid-file api.pid --allow-files 65536

The PID is the file's first line, ignoring blanks around it. At the start, each file has to name a
process that can be watched, or the exit code is 1 and nothing is changed. It's read again at every
reading, and a new process that it names is watched from then on, under the same options:

    2027-01-06T06:21:31Z 4492 (api) has exited
    2027-01-06T06:21:32Z expected collisions: 0
    waiting for a process from api.pid
    2027-01-06T06:21:33Z 4510 (api) is now watched, from api.pid

The new process starts with no readings and its own limits. The old one is watched until it exits,
whatever becomes of the file, and a process that's named twice is watched once. A file that's missing,
unreadable or malformed, or names a process that can't be read, is tried again at the next reading.

While the last process that a file gave has exited, each list ends with the waiting line. That doesn't
change the exit code. Only `--for`, a signal or lost output ends the watch.

If a service dies and leaves its file behind, a stranger may get its PID. Two rules protect it:

- At the start, a file is *stale* if its process started over a minute after the file's modification
  time. That's refused with exit code 1, and nothing is changed. A PID that you give directly is never
  stale.
- After the start, a file's age doesn't matter. But once a reading finds that it names a PID which no
  process has, or that its process has been replaced, it gives no process until it's written again.

## Keeping a share free

No trend catches a sudden, fast leak in time, or use that's stuck at its limit. With `--keep-free 25%`,
a limit is *low* when less than 25% of the soft limit is free, by the latest reading. That goes for all
three resources of every process.

A low limit that has an allowance is raised at that very reading, even the first, whatever its trend.
The wait for readings, `--lead` and `--min-gain` don't apply, so even one burst can raise it for good.
The new limit is the lowest that leaves twice the share free, or as near to that as the allowance and
the hard limit let it be. If the trend earns a higher raise, that's made instead. The news only gives
the time bought if the limit has a date.

    2027-01-06T06:21:31Z 4492 (api) open files: raised the soft limit from 1024 to 1800 to keep 25% free (it had 124 free, and now has 900)

A limit that's still low is marked in the list, with the reason. It's announced at once too, and then
not again until it has gone a whole window without the mark.

    2027-01-06T06:21:31Z 4492 (api) open files: LOW: 12% free; not raised: there's no allowance for it

So without an allowance, this is a check for alerts that changes nothing:

    tmp/main 4492 --for 0s --keep-free 25% || echo "exit code $?"    # 3 if a limit is low

A limit is raised at most once a reading. A trend's raise can take in so many descriptors from above
the old limit that the new one is low, and someone else can set a low limit during a raise. Either is
marked LOW, as having only just changed, until the next reading.

## Which shapes of use get a date

This is the fine print on how a trend is found. You don't need it to use the program.

**A steady rise.** The readings in the window are cut into 16 stretches, and the rate is the median of
the slopes between their medians. So a spike or a one-off jump upward neither makes a trend nor changes
its rate. The range comes from the slower and the faster of those slopes, and assumes that the process
goes on as it has. The time left is counted from the peaks of use, if they come in five of the stretches.

Use counts as rising once it has risen across about half of the readings in the window, and by more than
it jitters. So choose a long window for a slow leak, and a short one to catch a sudden leak.

**Cycles.** A cycle of growth and release, such as a garbage collector's, has to fit in the window twice
to be seen as flat. To see a leak under one, the lowest and the highest use in each quarter of the window
are fitted too, and the time left is counted from the peaks. For that the cycle has to fit in the window
four times. It may free any amount, so long as the window leaks several times what use moves between two
readings, apart from its jumps from one level to another. A slower leak is seen if the cycle frees no
more than the whole window leaks.

**Bursts.** One or two climbs that are over three times as steep as the usual use, and over three times
as large as any other, are bursts. Use is only dated if it rises without them too. Long ones are bursts
while they last for no more than 7/16 of the readings in all, which is about 6½ minutes at the defaults.
A pause of a 32nd of the readings ends a climb.

**Dips.** If use falls sharply and comes straight back, as in a reload, that's ignored. Dips can take a
sixteenth of the readings in all, and any more are a cycle.

**Steps,** such as a regular job makes, are a trend once three like ones are kept and spread evenly
across the readings. The rate is their average. One or two are isolated bursts, so the window has to be
over three times the job's period for the date to stay.

A job may also borrow any amount while it runs. Its rate is what it keeps, and the time left is counted
from the tops of its runs. If it holds that loan for over a quarter of the time, its runs have to be
alike, and a step has to be over twice what use usually moves between two readings.

Uneven steps count as like within a factor of three of the third largest. They count as evenly spread if
they span 7/16 of the readings, with no gap over twice as long as another. Any other steps are bursts,
unless there are about five or more across the readings, which make an ordinary rise. The newest step
counts as kept at once, unless spikes of half its size have come and gone in the window.

**Peaks** that come four or more times a window and keep growing are a trend, and the time left is
counted from them. If a leak lifts them, that's a leak under a cycle, as above. If they outgrow their
base, which may be flat, then the fewer they are, the more evenly they have to grow: with four, no rise
from one to the next may be over 1.5 times as steep as another. Sharp peaks also have to grow, in half
a window, by more than use moves between two readings near their tops.

## Limits

### A date can be missing or late

- At the defaults, a sudden leak has no date for about 8 minutes, so without `--keep-free` a fast one
  can kill first.
- Even with `--keep-free`, a jump larger than the reserve can hit the limit between two readings. Choose
  the share and `--every` so that the process can't use that much from one reading to the next.
- One drop in use can later take the date off a steady leak.
- Rare peaks can make the date far too late.
- A leak into an array that doubles looks like bursts.
- A slow leak under a steep sawtooth or sharp peaks can be missed, since it can't be told from a flat
  cycle that drifts against the readings.
- A dip that's still under way can't be told from a release, so it may take a date off until it's over.
  A dip may be missed if it's just the size of a cycle's falls, and a long one that hides a step makes
  the step look late.
- Closing descriptors above a lowered limit and opening as many below it shows no rise, though the room
  shrinks.

### Use that isn't leaking can be dated and raised

- Flat use that wanders, as random traffic does, got a passing date in 96 of 400 watches of 360
  readings, and may be raised.
- Flat, noisy use with two large bursts gets a passing date in about 1 of 20 simulated watches. A
  stricter rule would miss more of the faint leaks that a burst lands on.
- Bursts that last for over 7/16 of the readings can't be told from a leak. Shorter ones may get a
  passing date if they're long and don't stand out from noise or a cycle.
- A first spike that comes just when a third step was due gets a date while it lasts, and may get a raise.
- A warm-up that gets over halfway to its limit can be raised.
- At the defaults, a leak that has stopped can keep its date for about 8 minutes.

### A raise can be held back, or buy less than was said

- A rise that has stopped can hold back another limit's raise.
- Give it an output that's always read, such as a file. While a pipe is full, the watch waits, and
  nothing is read or raised.
- A process that blocks, ignores or catches SIGXCPU is taken to survive it, even if only its main thread
  blocks it. If it ends instead, a raise of another limit buys less than was said.
- A container's first process ignores SIGXCPU without asking to, and that isn't noticed.
- Choose allowances that the process can live with. Open files may be raised past 1024, but a process
  that calls `select` can't use descriptors from 1024 up.

### A PID file can't always settle whose PID it is

- A step of the clock can make a good file look stale, if the clock was put forward after the file
  was written. So can a file server whose clock is behind. Check the PID, and then `touch` the file or
  give the PID directly. A step back can hide a stale file.
- A stranger isn't noticed at the start if it began within a minute of the file's time, give or take a
  second, or if the file is dated in the future.
- After the start, it isn't noticed if the file was written, the service exited and its PID was reused,
  all between two readings. Nor is it if a file that was left behind is touched, or replaced by a copy.
- Whoever can write the file chooses whose limits may be raised, among the processes that you have
  the right to change.

### A mark or a message can mislead

- Address space that has run out isn't marked AT ITS LIMIT if a little is left.
- A soft limit of 0 isn't low if nothing counts against it, since exactly the share of 0 is free. So a
  limit of 0 open files is marked AT ITS LIMIT, but isn't LOW or raised.
- A folder that's given as a PID file is refused as a pipe, a socket or a device.
- An exit is occasionally announced as a failure to read, too.

## What's proved

`stet prove` shows that the rules below hold for every input. Several of them share a gap: it's only
tested that they get the whole of your allowance, that they get your `--window`, and that LOW marks go by
your `--keep-free`.

### Raises

- A raise only happens with an `--allow` option for that resource, and never goes beyond it.
- A raise sets a soft limit above the one that the kernel has just reported, and no higher than the hard
  limit, which it leaves as reported. The only other change is to put back a limit that someone else set
  at that very moment. NOTES.md says more about that.
- A raise of processor time stops at least 5s below a finite hard limit.
- A raise goes to the process and the resource whose current forecast chose it.
- A limit is only raised if it's low by `--keep-free`, or if it's expected to be hit within `--lead` and
  the raise buys at least `--min-gain`. The lead is never less than two readings.
- If a limit with an allowance is low, or expected to be hit within `--lead`, a raise is tried or there's
  a reason why not. That a trend earns a raise whenever it would be useful is only tested.
- Until a resource's readings have reached back a whole window, a trend only earns a raise if its
  collision is expected within the time that they cover. That this wait ends, and starts again after a
  gap, is only tested.
- A low limit's raise is to the lowest limit that leaves twice the share free, counting the descriptors
  that it takes in, or else as far as it may go. If the trend earns one that's at least as high, that's
  chosen instead.
- The time that a raise bought is worked out for the very limit that's set. A low limit's raise gives
  that time just when the limit has a date, and never as less than 0s.
- The time bought ends where another of the process's limits is expected to stop it, even if that one is
  raised as far as it may be. If the process handles SIGXCPU, processor time only stops it at the hard
  limit. Telling whether it does is only tested.
- Each raise that's made is announced, and one that isn't made is not. If a raise replaced someone's
  limit and couldn't put it back, there's a warning. Once something couldn't be printed, nothing more
  is raised.

### Forecasts

- A process's forecasts use the limits from its last reading, each for its own resource, or those that
  a raise has set or found since. A process whose last reading failed has no forecast.
- Use that never rises within the window gets no collision date, and a change of limit isn't taken for
  a rise. That bursts and noise get no date isn't proved.
- The printed list has each expected collision once, soonest first. Each line has its own forecast's
  PID, resource, soft and hard limit, time left and date.
- A row of the list is given a LOW mark just when less than the share of its soft limit is free, with
  that percentage rounded down. If the hard limit, the 5s before it or the allowance rules out a raise,
  the mark's reason is one of those, and it's true. Printing the mark, and its other reasons (a refusal,
  or a limit that has only just changed), are only tested.
- An ID is only accepted if it's a process's own PID, and not another thread's.
- After each reading, and before each raise, the start time shows that the PID is still the watched
  process's. It could still be reused in the microseconds between that and the raise.

### PID files

- No file is ever written, if src/kernel.c is taken on trust.
- No two of the processes in a list have the same PID.
- When a reading finds a PID file newly written, the PID in it is watched, if that process can be read.
  A new process starts with only that reading, and no other process's readings are touched.
- At the start, if a file, its process and the time of the boot can be read, the file is refused just
  when it's stale. Working out when the process started is only tested, and so is that the refusal
  changes nothing.
- If a reading found a service through its file, and the file hasn't been written since, the next reading
  doesn't take a stranger with that PID for it. If the stranger has the PID by then, leaving it alone at
  later readings is only tested.
- Once a reading finds that a file names a PID which no process has, no later reading gets a process from
  that file until it's written again.

One more rule is checked on every forecast as the program runs: each expected time lies within its range.

## What's only tested

`stet test --scripts` tries the following on examples and on generated inputs, but nothing proves them.

- Each process is read, considered for a raise and reported, in that order and on time. A generated test
  runs the whole program beside three fake processes, with rivals and strangers, and compares each
  round's output with what the fake kernel holds.
- Each PID file is read and parsed at the start and at every reading, a new write of it is noticed, a new
  process is announced, and the waiting line is printed. A generated test restarts and replaces three
  fake processes behind two files. The scripts restart a real one, but a real PID's reuse was only tried
  by hand.
- LOW and refused raises are announced when they should be. The AT ITS LIMIT mark, the exit code, and
  the amounts that a raise's news gives as free are only tested too.
- /proc and the command line are parsed correctly, and readings that are older than the window are
  dropped.
- Leaks, steps and peaks are found, and bursts, dips and noise are discounted, within the limits above.
  The tests let random peaks, or noise that's drawn afresh at each reading, pass for a trend in 3 of 100
  watches of 360 readings. They let such noise with one or two bursts on top pass in 1 of 5, and bursts
  that are no larger than the noise aren't told from a rise. No test covers use that wanders.
- A trend and a limit are turned into the right time, and back. The proofs above use that arithmetic as
  it is.
- News goes to standard error when it has waited a second for its reader.
- What's printed has the right wording and rounding, and so do the list's other columns.
- A rival who changes a limit again while theirs is being put back has the last word.
- src/kernel.c calls `prlimit` correctly. It runs outside the sandbox, and the proofs take its answers on
  trust. The scripts check it against the real kernel for each resource, which takes util-linux's
  `prlimit` command, and raise real processes' limits on all three. They only raise address space for
  being low, so a trend's raise of that is tested against a fake kernel, and was tried on a real
  process by hand.
