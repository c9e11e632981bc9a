# Reviews

## 2027-01-07, at a390d95
All of this was tried on the built program, with real processes. `--every 100ms --window 18s --lead 72s`
is the defaults at 50 times the speed. Times count from the start of the watch.

### Bugs, worst first
1. **Two bursts on flat use get a date and a raise, if each lasts over about a sixteenth of the window.**
   At the defaults, that's two jobs of a little over a minute.
   - Input: `PID --every 100ms --window 18s --lead 72s --for 44s --allow-files 20000`. The process holds
     100 files under a soft limit of 1024. It opens 300 more, evenly, from 20s to 22s, and 300 more from
     26.75s to 28.75s. Otherwise its use never moves.
   - Right: no date and no raise. SPEC.md discounts isolated bursts, and rule 3 in NOTES.md says that one
     or two don't give a date. README.md wants a rise across about half of the readings, and this is
     under a quarter. Its exceptions are for noisy use, and there's no noise here.
   - Seen: from about 31s, after both bursts, it had a date on and off for 5s. The limit was raised to
     1752 ("it had 43s left") and at once to 3662, for a process that stayed at 700. Bursts of 2.5s took
     it to 5776, and bursts of 1.3s to 1361. Bursts of 1s got no date.
   - Processor time does the same. An idle process that was busy for just those two spells had its soft
     limit raised from 6s to 25s, with `--allow-cpu 1h`.
2. **One drop in use takes the date off a steady leak, well after the drop.**
   - Input: `PID --every 100ms --window 18s --report-every 500ms --for 44s`. The process starts with 100
     files under a soft limit of 1024, and opens 30 a second throughout. At 28s it closes 250, once.
   - Right: a date at about 39s. README.md says that a one-off jump neither makes a trend nor changes one.
   - Seen: the lists from 31.5s to 34.5s had that date. Every list from 35s on said `no steady rise`,
     while use climbed from 902 to 1022, and the process ran out of files at 39.1s. In nine such runs
     with an allowance and `--lead 3s`, none ran out, so the harm that was seen is the missing warning.
3. **A process that has run out of address space isn't marked AT ITS LIMIT.**
   - Input: `PID --every 50ms --window 1s --for 1s`. Under a soft limit of 100MiB, the process has called
     `malloc(65536)` until it failed, and sleeps.
   - Right: NOTES.md says that use that's stuck at its limit is marked AT ITS LIMIT.
   - Seen: `address space  100MiB  100MiB  1GiB  no steady rise`, with no mark. It had 20KiB left. Blocks
     of 1,000 bytes and of 1MiB went unmarked too.
4. **A folder is refused as a PID file with the wrong reason.**
   - Input: `--pid-file run --for 0s`, where `run` is a folder.
   - Right: the ticket has the message name the reason, which is that it's a folder.
   - Seen: `it's a pipe, a socket or a device that can't be used here`. The exit code is rightly 1.
5. **An ordinary exit is now and then announced as a failure to read.**
   - Input: `--pid-file api.pid --every 1ms --for 15s`, with the service killed and restarted every 10ms.
   - Right: `has exited`, alone.
   - Seen: 5 of 1,307 exits also gave `can't be read for now: /proc/N/stat: the system reported an error`.

### Known gaps that could hurt, for the owner to decide
README.md or NOTES.md names each of these.
- **A stranger's limit is raised through a PID file.** With a real reused PID, `--keep-free 40%` and an
  allowance, an unrelated `sleep` was raised in each of four cases:
  - The file was stale at the start.
  - A restarted service wrote the file and died before a reading found it. Its PID was reused two
    readings later. A service that keeps crashing as it starts could well do this.
  - The file was written, the service exited and its PID was reused, all between two readings.
  - A file that was left behind was only `touch`ed. So anyone who can write it can choose the process.
- **A sudden leak can kill before it's raised.** A flat process that began to open 150 files a second ran
  out 6.2s later, with its allowance unused. With `--keep-free 25%`, so did one that jumped by 600 files.
- **An output that nobody reads stops the raises.** With the lists going to a full pipe, a steady leak
  ran out of files, with its allowance unused.
- **A process that exits on SIGXCPU is promised time that it doesn't get.** A raise of open files "bought
  2m07s", and the process ended 13s later, at its soft limit on processor time.
- **A soft limit of 0 open files passes the check for alerts.** `--for 0s --keep-free 25%` exits with 0.

### Tried, with nothing wrong
- PID files with CR LF, blanks, zeros, signs, huge numbers and odd names, and a pipe, a device and a loop
  of links. Files that were renamed over or reached through a link that changed, and folders that were
  made again. 1,307 quick restarts were each announced once.
- A stranger with a left-behind file's PID was left alone, even after `chmod`, or moving the file and back.
- About 30 other shapes of use: falls, spikes, saws, steps, peaks, and slow, noisy and quickening leaks.
  Of 30 noisy, flat processes with two sudden steps, none was raised.
- 19,000 descriptors over a lowered limit, a window of thousands of readings, control characters in a
  process's name, extreme options, the three signals and `nohup`.
- Not tried: another user's processes, a raise that the kernel refuses, and a rival during a raise.
