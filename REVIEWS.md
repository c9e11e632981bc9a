# Reviews

## 2027-01-07, at a390d95
All of this was tried on the built program, with real processes. `--every 100ms --window 18s --lead 72s`
is the defaults at 50 times the speed. Times count from the start of the watch.

### Bugs, worst first
1. **Two bursts on flat use get a date and a raise, if each lasts over about a sixteenth of the window.**
   At the defaults, that's two jobs of a little over a minute.
   - Input: `PID --every 100ms --window 18s --lead 72s --for 44s --allow-files 20000`. The process holds
     100 files under a soft limit of 1024. It opens 300 more, evenly, from 20s to 22s, and 300 more from
     26.75s to 28.75s. Otherwise its use never moves.
   - Right: no date and no raise. SPEC.md discounts isolated bursts, and rule 3 in NOTES.md says that one
     or two don't give a date. README.md wants a rise across about half of the readings, and this is
     under a quarter. Its exceptions are for noisy use, and there's no noise here.
   - Seen: from about 31s, after both bursts, it had a date on and off for 5s. The limit was raised to
     1752 ("it had 43s left") and at once to 3662, for a process that stayed at 700. Bursts of 2.5s took
     it to 5776, and bursts of 1.3s to 1361. Bursts of 1s got no date.
   - Processor time does the same. An idle process that was busy for just those two spells had its soft
     limit raised from 6s to 25s, with `--allow-cpu 1h`.
2. **One drop in use takes the date off a steady leak, well after the drop.**
   - Input: `PID --every 100ms --window 18s --report-every 500ms --for 44s`. The process starts with 100
     files under a soft limit of 1024, and opens 30 a second throughout. At 28s it closes 250, once.
   - Right: a date at about 39s. README.md says that a one-off jump neither makes a trend nor changes one.
   - Seen: the lists from 31.5s to 34.5s had that date. Every list from 35s on said `no steady rise`,
     while use climbed from 902 to 1022, and the process ran out of files at 39.1s. In nine such runs
     with an allowance and `--lead 3s`, none ran out, so the harm that was seen is the missing warning.
3. **A process that has run out of address space isn't marked AT ITS LIMIT.**
   - Input: `PID --every 50ms --window 1s --for 1s`. Under a soft limit of 100MiB, the process has called
     `malloc(65536)` until it failed, and sleeps.
   - Right: NOTES.md says that use that's stuck at its limit is marked AT ITS LIMIT.
   - Seen: `address space  100MiB  100MiB  1GiB  no steady rise`, with no mark. It had 20KiB left. Blocks
     of 1,000 bytes and of 1MiB went unmarked too.
4. **A folder is refused as a PID file with the wrong reason.**
   - Input: `--pid-file run --for 0s`, where `run` is a folder.
   - Right: the ticket has the message name the reason, which is that it's a folder.
   - Seen: `it's a pipe, a socket or a device that can't be used here`. The exit code is rightly 1.
5. **An ordinary exit is now and then announced as a failure to read.**
   - Input: `--pid-file api.pid --every 1ms --for 15s`, with the service killed and restarted every 10ms.
   - Right: `has exited`, alone.
   - Seen: 5 of 1,307 exits also gave `can't be read for now: /proc/N/stat: the system reported an error`.

### Known gaps that could hurt, for the owner to decide
README.md or NOTES.md names each of these.
- **A stranger's limit is raised through a PID file.** With a real reused PID, `--keep-free 40%` and an
  allowance, an unrelated `sleep` was raised in each of four cases:
  - The file was stale at the start.
  - A restarted service wrote the file and died before a reading found it. Its PID was reused two
    readings later. A service that keeps crashing as it starts could well do this.
  - The file was written, the service exited and its PID was reused, all between two readings.
  - A file that was left behind was only `touch`ed. So anyone who can write it can choose the process.
- **A sudden leak can kill before it's raised.** A flat process that began to open 150 files a second ran
  out 6.2s later, with its allowance unused. With `--keep-free 25%`, so did one that jumped by 600 files.
- **An output that nobody reads stops the raises.** With the lists going to a full pipe, a steady leak
  ran out of files, with its allowance unused.
- **A process that exits on SIGXCPU is promised time that it doesn't get.** A raise of open files "bought
  2m07s", and the process ended 13s later, at its soft limit on processor time.
- **A soft limit of 0 open files passes the check for alerts.** `--for 0s --keep-free 25%` exits with 0.

### Tried, with nothing wrong
- PID files with CR LF, blanks, zeros, signs, huge numbers and odd names, and a pipe, a device and a loop
  of links. Files that were renamed over or reached through a link that changed, and folders that were
  made again. 1,307 quick restarts were each announced once.
- A stranger with a left-behind file's PID was left alone, even after `chmod`, or moving the file and back.
- About 30 other shapes of use: falls, spikes, saws, steps, peaks, and slow, noisy and quickening leaks.
  Of 30 noisy, flat processes with two sudden steps, none was raised.
- 19,000 descriptors over a lowered limit, a window of thousands of readings, control characters in a
  process's name, extreme options, the three signals and `nohup`.
- Not tried: another user's processes, a raise that the kernel refuses, and a rival during a raise.

## 2027-01-07, second review, at f23cbe1
This looked where the first didn't. Shapes of use were swept through the forecast code in a scratch copy,
and each finding was then seen with the built program on a real process. Unless it says otherwise, the
options are `--every 100ms --window 18s --lead 72s --report-every 1s`, and the soft limit is 1024 files.

### Bugs, worst first
1. **A regular job's leak gets no date or raise, if the job also borrows files while it runs.** At the
   defaults, it's a job that runs for 100s of every 275s.
   - Input: `PID --for 120s --allow-files 20000`. The process starts with 100 files. Every 5.5s a job opens
     100, and 2s later closes 50 of them. So use is `100 + 50*(t//5.5) + 100*(t%5.5 >= 3.5)`.
   - Right: a date that stays, and a raise. README.md says that three like steps that are kept and evenly
     spread are a trend, and that the date stays if the window is over three times the job's period.
   - Seen: one list of 97 had a date, at 16s. From then on they said `no steady rise`, and the process ran
     out of files at 97s, with its allowance unused. With a job of 1s, it was dated, raised and lived.
2. **A moment's dip in use takes the date off a leak that comes in steps, and stops its raise.** Unlike
   the first review's bug 2, use is back where it was within two readings.
   - Input: `PID --for 50s`. The process starts with 100 files and opens 120 more every 5.5s. At 30s it
     closes all but 10, and opens them again 0.15s later, as in a reload.
   - Right: the date stays, as it did without the dip. SPEC.md discounts isolated bursts, and README.md says
     that a spike or a one-off jump doesn't change a trend.
   - Seen: it had a date from 17s to the dip. Every later list said `no steady rise`, and it ran out of files
     at 44s. With `--lead 8s --allow-files 20000` it ran out too, unraised. Without the dip, it was raised.
3. **A process is promised time that it doesn't get, if only its main thread blocks SIGXCPU.**
   - Input: `PID --every 100ms --window 2s --lead 30s --for 9s --allow-files 9000`. The soft limits are 400
     files and 6s of processor time, with a hard one of 1000s. A busy thread opens 50 files a second. The
     main thread starts it, and then blocks SIGXCPU for itself alone. There's no handler.
   - Right: no raise, as when no thread blocks it. The signal goes to the other thread and kills the
     process, and NOTES.md says that a limit isn't raised if another would stop the process about as soon.
   - Seen: `raised the soft limit from 400 to 3111, which bought 54s`. SIGXCPU killed it 4s later.

### Known gaps that could hurt, for the owner to decide
README.md or NOTES.md names each of these. Each was run with an allowance.
- **Growing peaks are missed if the base grows too.** With use of `300 + 5*t + 300*(t%2.4 < 0.8)`, there was
  no date after 3s, and the process ran out at 86s, unraised. The same peaks over a flat base were dated and
  raised. README.md says both that such peaks are a trend, and that a cycle shouldn't free this much.
- **Rare peaks make the date far too late.** With `300 + 3*t + 500*(t%6 < 0.3)`, the last list gave 2m41s
  left, with a range from 2m34s. The process ran out a second later, at its 13th like peak, unraised.
- **A rise that has stopped blocks another limit's raise.** Address space grew from 19s to 29.5s and stayed
  at 500MiB of 512MiB, with no allowance. It was listed with 0s left, so a leak of 58 files a second was
  `not raised: address space would run out anyway`, and ran out at 36s. Without that rise, it was raised.
- **A steady leak into an array that doubles looks like bursts.** At 5MB a second under 400MiB, it had
  `no steady rise` for most of its life, and `realloc` failed at 55s. `--keep-free 25%` didn't help.
- **Ordinary traffic passes for a leak more often than README.md's 3 in 100 suggests.** Each of 100
  processes held about 700 files, opened at random and kept for 1.2s on average (a minute at the defaults).
  In 360 readings, 19 got a date and 7 were raised, one to 2393. None was seen with over 803.

### Tried, with nothing wrong
- A rival that set the limit 32,000 times during 18,000 raises, half of the time lowering the hard limit
  too. None of its limits was lost. A raise that's refused (by a seccomp filter) was announced once, and
  had the right reason in the list and in its LOW mark.
- Signals sent to the whole process group, a watcher that was stopped for 10s, one that watched itself,
  and an output that was closed or on a full disk.
- 600 PID files at once, a swapped link to a parent folder, and paths with `..`, commas, stars and bytes
  that aren't UTF-8. Process names that are empty, wide or look like lines of /proc. Sizes such as `1.5G`.
- In the scratch copy: even, paired and noisy steps, jobs that use processor time, flat cycles of five
  shapes, and leaks that stop.
- Not tried: another user's processes, since this review wasn't allowed to change user.
