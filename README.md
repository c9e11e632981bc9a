# timeleft

Forecasts which resource limit each watched Linux process will hit first: open files, address space
or processor time. If you allow it, it raises a soft limit that's about to be hit, and says how much
time that bought. It can also keep a share of each limit free, for what no trend foresees.

## Build and run

    stet build    # needs a C compiler, and writes tmp/main

Keep the folder main.foreign beside the program. Here it watches your shell:

    tmp/main $$ --for 0s                 # show its limits and use, and stop
    tmp/main $$ --every 1s --for 20s     # forecast, and change nothing
    tmp/main $$ --for 20s --allow-files 65536 --allow-memory 8G --allow-cpu 48h
    tmp/main $$ --for 0s --keep-free 25% --allow-files 65536    # raise it once, if it's low

Give it as many PIDs or PID files as you like. The ID of any other thread is refused, with its process's
PID. Without `--for` or a PID file, it runs until they have all exited or you press Ctrl-C. For a
process that leaks address space, it prints lines like these:

    2027-01-06T06:21:31Z 4492 (api) address space: raised the soft limit from 100MiB to 165MiB, which bought 3.2s (it had 2.7s left, and now has 6s)
    2027-01-06T06:21:32Z expected collisions: 1
    PID   NAME  LIMIT          USE      SOFT    HARD  GROWTH    LEFT  RANGE         DATE                  NOTE
    4492  api   address space  75.2MiB  165MiB  1GiB  +20MiB/s  4.4s  4.4s to 4.4s  2027-01-06T06:21:37Z  its first

The limits that get no date follow, each with the reason.

| Option | Default | Meaning |
|-|-|-|
| `--pid-file PATH` | | Watch the process that this file names, and follow its restarts. It may be given several times. |
| `--every TIME` | 5s | How often to read each process. The first forecast takes 16 readings. |
| `--window TIME` | 15m | How far back a trend looks. |
| `--report-every TIME` | 1m | How often to list the forecasts. Raises, changes and exits are printed at once. |
| `--for TIME` | | Stop after this long. |
| `--allow-files N`, `--allow-memory SIZE`, `--allow-cpu TIME` | | The highest soft limit that it may set. Sizes are in powers of 1,024. |
| `--lead TIME` | 1h | Raise a limit once it has this long left, by enough to last twice as long. |
| `--min-gain TIME` | a tenth of the lead | Only raise it if that buys the process this long. |
| `--keep-free PERCENT` | | Also raise a limit that has less than this share free, or else mark it LOW. It's a whole percentage from `1%` to `40%`. |

It exits with 1 if a process can't be watched at the start or output is lost, with 2 for a wrong
option, and with 3 if `--for` ends the watch and the last list has a limit marked LOW. Run it as the
processes' own user. Raising another user's limits takes CAP_SYS_RESOURCE.

## Following a service

To go on watching a service when it restarts, name its PID file, with or without other PIDs:

    echo $$ > tmp/api.pid    # a service does this itself
    tmp/main --pid-file tmp/api.pid --every 1s --for 20s --allow-files 65536

The PID is the file's first line, ignoring blanks around it. At the start, each file has to name a
process that can be watched, or the exit code is 1 and nothing is changed. It's read again at every
reading, and a new process that it names is watched from then on, under the same options:

    2027-01-06T06:21:31Z 4492 (api) has exited
    2027-01-06T06:21:32Z expected collisions: 0
    waiting for a process from api.pid
    2027-01-06T06:21:33Z 4510 (api) is now watched, from api.pid

The new process starts with no readings and its own limits. The old one is watched until it exits,
whatever becomes of the file, and a process that's named twice is watched once. A file that's missing,
unreadable or malformed, or names a process that can't be read, is tried again at the next reading.

While the last process that a file gave has exited, each list ends with the waiting line. That doesn't
change the exit code. Only `--for`, a signal or lost output ends the watch.

If a service dies and leaves its file behind, a stranger may get its PID. Two rules protect it:

- At the start, a file is *stale* if its process started over a minute after the file's modification
  time. That's refused with exit code 1, and nothing is changed. A PID that you give directly is never
  stale.
- After the start, a file's age doesn't matter. But once a reading finds that it names a PID which no
  process has, or that its process has been replaced, it gives no process until it's written again.

The file can't always settle whose PID it is, so those rules have limits:

- **A step of the clock can make a good file look stale,** if the clock was put forward after the file
  was written. So can a file server whose clock is behind. Check the PID, and then `touch` the file or
  give the PID directly. A step back can hide a stale file.
- A stranger isn't noticed at the start if it began within a minute of the file's time, give or take a
  second, or if the file is dated in the future.
- After the start, it isn't noticed if the file was written, the service exited and its PID was reused,
  all between two readings. Nor is it if a file that was left behind is touched, or replaced by a copy.
- **Whoever can write the file chooses whose limits may be raised,** among the processes that you have
  the right to change.

## Keeping a share free

No trend catches a sudden, fast leak in time, or use that's stuck at its limit. With `--keep-free 25%`,
a limit is *low* when less than 25% of the soft limit is free, by the latest reading. That goes for all
three resources of every process.

A low limit that has an allowance is raised at that very reading, even the first, whatever its trend.
The wait for readings, `--lead` and `--min-gain` don't apply, so even one burst can raise it for good.
The new limit is the lowest that leaves twice the share free, or as near to that as the allowance and
the hard limit let it be. If the trend earns a higher raise, that's made instead. The news only gives
the time bought if the limit has a date.

    2027-01-06T06:21:31Z 4492 (api) open files: raised the soft limit from 1024 to 1800 to keep 25% free (it had 124 free, and now has 900)

A limit that's still low is marked in the list, with the reason. It's announced at once too, and then
not again until it has gone a whole window without the mark.

    2027-01-06T06:21:31Z 4492 (api) open files: LOW: 12% free; not raised: there's no allowance for it

So without an allowance, this is a check for alerts that changes nothing:

    tmp/main $$ --for 0s --keep-free 25% || echo "exit code $?"    # 3 if a limit is low

**A jump larger than the reserve between two readings can still hit the limit.** Choose the share and
`--every` so that the process can't use that much from one reading to the next.

A soft limit of 0 isn't low if nothing counts against it, since exactly the share of 0 is free. So a
limit of 0 open files is marked AT ITS LIMIT, but isn't LOW or raised.

A limit is raised at most once a reading. A trend's raise can take in so many descriptors from above
the old limit that the new one is low, and someone else can set a low limit during a raise. Either is
marked LOW, as having only just changed, until the next reading.

## Reading a forecast

The readings in the window are cut into 16 stretches, and the rate is the median of the slopes between
their medians. So a spike or a one-off jump neither makes a trend nor changes one. The range comes
from the slower and the faster of those slopes, and assumes that the process goes on as it has.
The time left is counted from the peaks of use, if they come in five of the stretches.

Use counts as rising once it has risen across about half of the readings in the window, and by more than
it jitters. So choose a long window for a slow leak, and a short one to catch a sudden leak. At the
defaults, a sudden leak has no date for about 8 minutes, so without `--keep-free` a fast one can kill
first, and a leak that has stopped can keep its date as long. A cycle of growth and release, such as a
garbage collector's, has to fit in the window twice to be seen as flat.

To see a leak under such a cycle, the lowest and the highest use in each quarter of the window are
fitted too, and the time left is counted from the peaks. For that the cycle has to fit in the window
four times. It may free any amount, so long as the window leaks several times what use moves between
two readings, apart from its jumps from one level to another. A slower leak, under a steep sawtooth or
sharp peaks, can't be told from a flat cycle that drifts against the readings. It's seen if the cycle
frees no more than the whole window leaks.

**Bursts.** One or two climbs that are over three times as steep as the usual use, and over three times
as large as any other, are bursts. Use is only dated if it rises without them too. The rule for long
ones is that they're bursts while they last for no more than 7/16 of the readings in all, which is about
6½ minutes at the defaults. Any longer, and they can't be told from a leak, and may be dated and raised.
A pause of a 32nd of the readings ends a climb. Long bursts that don't stand out like that from noise or
a cycle may get a passing date.

**Dips.** If use falls sharply and comes straight back, as in a reload, that's ignored. Dips can take a
sixteenth of the readings in all, and any more are a cycle. One that's still under way can't be told
from a release, so it may take a date off until it's over. A dip may be missed if it's just the size of
a cycle's falls, and a long one that hides a step makes the step look late.

**Steps,** such as a regular job makes, are a trend once three like ones are kept and spread evenly
across the readings. The rate is their average. One or two are isolated bursts, so the window has to be
over three times the job's period for the date to stay.

A job may also borrow any amount while it runs. Its rate is what it keeps, and the time left is counted
from the tops of its runs. If it holds that loan for over a quarter of the time, its runs have to be
alike, and a step has to be over twice what use usually moves between two readings.

The rule for uneven steps is that they count as like within a factor of three of the third largest,
and as evenly spread if they span about half of the readings, with no gap over twice as long as
another. Any other steps are bursts, unless there are about five or more across the readings, which
make an ordinary rise.

The newest step counts as kept at once, unless spikes of half its size have come and gone in the
window. So a first spike that comes just when a third step was due gets a date while it lasts, and may
get a raise.

Flat, noisy use with two large bursts still gets a passing date in about 1 of 20 simulated watches. A
stricter rule would miss more of the faint leaks that a burst lands on.

**Peaks** that come four or more times a window and keep growing are a trend, and the time left is
counted from them. If a leak lifts them, that's a leak under a cycle, as above. If they outgrow their
base, which may be flat, then the fewer they are, the more evenly they have to grow: with four, no rise
from one to the next may be over 1.5 times as steep as another. Sharp peaks also have to grow, in half
a window, by more than use moves between two readings near their tops.

**A new watch waits for evidence before it raises.** From the 16th reading, which by default is 75s
in, it dates a collision by the readings that it has, so a process that's still warming up looks like
a leak. Until they reach back a whole window, it only raises a limit that's low, or expected to be hit
within the time that they cover. Otherwise the list says that the raise awaits more readings. The same
goes after a long gap in the readings. A warm-up that gets over halfway to its limit can still be raised.

Give it an output that's always read, such as a file. While a pipe is full, the watch waits.

A process that catches SIGXCPU is supposed to survive it. If it exits instead, a raise of another limit
buys less than was said. A container's first process ignores that signal without asking to, and that
isn't noticed.

Choose allowances that the process can live with. One that calls `select` can't use descriptors from
1024 up. Whatever the allowance, a raise of processor time stops 5s below a finite hard limit, so that
the process gets SIGXCPU before it's killed.

## What's proved

Several of these rules share a gap. It's only tested that they get the whole of your allowance, that they
get your `--window`, and that LOW marks go by your `--keep-free`.

Raises:

- A raise only happens with an `--allow` option for that resource, and never goes beyond it.
- A raise sets a soft limit above the one that the kernel has just reported, and no higher than the hard
  limit, which it leaves as reported. The only other change is to put back a limit that someone else set
  at that very moment. NOTES.md says more about that.
- A raise of processor time stops at least 5s below a finite hard limit.
- A raise goes to the process and the resource whose current forecast chose it.
- A limit is only raised if it's low by `--keep-free`, or if it's expected to be hit within `--lead` and
  the raise buys at least `--min-gain`. The lead is never less than two readings.
- If a limit with an allowance is low, or expected to be hit within `--lead`, a raise is tried or there's
  a reason why not. That a trend earns a raise whenever it would be useful is only tested.
- Until a resource's readings have reached back a whole window, a trend only earns a raise if its
  collision is expected within the time that they cover. That this wait ends, and starts again after a
  gap, is only tested.
- A low limit's raise is to the lowest limit that leaves twice the share free, counting the descriptors
  that it takes in, or else as far as it may go. If the trend earns one that's at least as high, that's
  chosen instead.
- The time that a raise bought is worked out for the very limit that's set. A low limit's raise gives
  that time just when the limit has a date, and never as less than 0s.
- The time bought ends where another of the process's limits is expected to stop it, even if that one is
  raised as far as it may be. If the process handles SIGXCPU, processor time only stops it at the hard
  limit. Telling whether it does is only tested.
- Each raise that's made is announced, and one that isn't made is not. If a raise replaced someone's
  limit and couldn't put it back, there's a warning. Once something couldn't be printed, nothing more
  is raised.

Forecasts:

- A process's forecasts use the limits from its last reading, each for its own resource, or those that
  a raise has set or found since. A process whose last reading failed has no forecast.
- Use that never rises within the window gets no collision date, and a change of limit isn't taken for
  a rise. That bursts and noise get no date isn't proved.
- The printed list has each expected collision once, soonest first. Each line has its own forecast's
  PID, resource, soft and hard limit, time left and date.
- A row of the list is given a LOW mark just when less than the share of its soft limit is free, with
  that percentage rounded down. If the hard limit, the 5s before it or the allowance rules out a raise,
  the mark's reason is one of those, and it's true. Printing the mark, and its other reasons (a refusal,
  or a limit that has only just changed), are only tested.
- An ID is only accepted if it's a process's own PID, and not another thread's.
- After each reading, and before each raise, the start time shows that the PID is still the watched
  process's. It could still be reused in the microseconds between that and the raise.

PID files:

- No file is ever written, if src/kernel.c is taken on trust.
- No two of the processes in a list have the same PID.
- When a reading finds a PID file newly written, the PID in it is watched, if that process can be read.
  A new process starts with only that reading, and no other process's readings are touched.
- At the start, if a file, its process and the time of the boot can be read, the file is refused just
  when it's stale. Working out when the process started is only tested, and so is that the refusal
  changes nothing.
- If a reading found a service through its file, and the file hasn't been written since, the next reading
  doesn't take a stranger with that PID for it. If the stranger has the PID by then, leaving it alone at
  later readings is only tested.
- Once a reading finds that a file names a PID which no process has, no later reading gets a process from
  that file until it's written again.

That each expected time lies within its range is checked on every forecast.

## What's only tested

- The loop that calls those steps: that each process is read, considered for a raise and reported, in
  that order and on time. A generated test runs the whole program beside three fake processes, with
  rivals and strangers, and compares each round's output with what the fake kernel holds.
- That each PID file is read at the start and at every reading, parsing it, telling that it has been
  written, announcing a new process, and the waiting line. A generated test restarts and replaces three
  fake processes behind two files. The scripts restart a real one, but a real PID's reuse was only
  tried by hand.
- When LOW is announced, the AT ITS LIMIT mark, the exit code, and the amounts that a raise's news
  gives as free.
- Parsing /proc and the command line, dropping readings that are older than the window, discounting
  bursts, dips and noise, and finding a leak, steps or peaks at all. Noise and random peaks are still
  taken for a trend now and then: the tests allow that in 3 of 100 watches of 360 readings. Noise with
  one or two bursts on top does it more often: the tests allow up to 1 in 5, and bursts that are no
  larger than the noise aren't told from a rise.
- The arithmetic that turns a trend and a limit into a time, and back. The proofs above use it as it is.
- That news goes to standard error when it has waited a second for its reader.
- The wording of what's printed, how its numbers are rounded, and the list's other columns.
- That a rival who changes a limit again while theirs is being put back has the last word.
- src/kernel.c, which calls `prlimit`. It runs outside the sandbox, and the proofs take its answers on
  trust. The scripts check it against the real kernel for each resource, which takes util-linux's
  `prlimit` command, and raise real processes' limits on all three. They only raise address space for
  being low, so a trend's raise of that is tested against a fake kernel, and was tried on a real
  process by hand.
