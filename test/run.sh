#!/bin/sh
# Checks that the built program reads a real process, and ends as it should.
set -e

# --help ends the program at once, so a simulated test can't check it.
"$PROGRAM" --help > help
diff - help << 'END'
usage: timeleft [options] [PID...]
Forecasts which resource limit each process will hit first. It changes nothing unless an
--allow option says how high a soft limit may go.
  --pid-file PATH      watch the process that this file names, and follow its restarts (can be repeated)
  --every TIME         how often to read each process (5s by default)
  --window TIME        how far back a trend looks (900s by default)
  --report-every TIME  how often to list the forecasts (60s by default)
  --for TIME           stop after this long
  --allow-files N      raise the limit on open files, up to N (at least 0)
  --allow-memory SIZE  raise the limit on address space, up to SIZE, as in 8G
  --allow-cpu TIME     raise the limit on processor time, up to TIME
  --lead TIME          raise a limit once it has this long left (3600s by default)
  --min-gain TIME      only if that buys this long (a tenth of --lead by default)
  --keep-free PERCENT  also raise or mark a limit with less than this free, as in 25%
  -h, --help
END

(ulimit -S -n 77; exec sleep 100) &
sleeper=$!
trap 'kill $sleeper 2> /dev/null || true' EXIT
until [ "$(cat /proc/$sleeper/comm)" = sleep ]; do sleep 0.1; done

"$PROGRAM" $sleeper --for 0s > out
grep -E "^$sleeper +sleep +open files +[0-9]+ +77 " out

# A signal gets one last report.
"$PROGRAM" $sleeper > signaled &
watcher=$!
until [ -s signaled ]; do sleep 0.1; done
kill -TERM $watcher
code=0
wait $watcher || code=$?
[ $code = 143 ]
[ "$(grep -c 'expected collisions' signaled)" = 2 ]

# A limit that's low makes the exit code 3, unless a signal ends the watch.
prlimit --pid $sleeper --nofile=4:
code=0
"$PROGRAM" $sleeper --keep-free 40% --for 0s > out || code=$?
[ $code = 3 ]
"$PROGRAM" $sleeper --keep-free 40% --for 1m > low &
watcher=$!
until [ -s low ]; do sleep 0.1; done
kill -TERM $watcher
code=0
wait $watcher || code=$?
[ $code = 143 ]
[ "$(grep -c "^$sleeper .* LOW: " low)" = 2 ]

# Output that's lost is a failure.
code=0
"$PROGRAM" $sleeper --for 0s > /dev/full 2> err || code=$?
[ $code = 1 ]
grep 'output was lost' err

# It ends by itself when the process does.
"$PROGRAM" $sleeper --every 50ms > ended &
watcher=$!
until [ -s ended ]; do sleep 0.1; done
kill $sleeper
wait $watcher
grep "$sleeper (sleep) has exited" ended
