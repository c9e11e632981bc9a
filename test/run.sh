#!/bin/sh
# Checks that the built program reads a real process, and ends as it should.
set -e

(ulimit -S -n 77; exec sleep 100) &
sleeper=$!
trap 'kill $sleeper 2> /dev/null || true' EXIT
until [ "$(cat /proc/$sleeper/comm)" = sleep ]; do sleep 0.1; done

"$PROGRAM" $sleeper --for 0s > out
grep -E "^$sleeper +sleep +open files +[0-9]+ +77 " out

# A signal gets one last report.
"$PROGRAM" $sleeper > signaled &
watcher=$!
until [ -s signaled ]; do sleep 0.1; done
kill -TERM $watcher
code=0
wait $watcher || code=$?
[ $code = 143 ]
[ "$(grep -c 'expected collisions' signaled)" = 2 ]

# A limit that's low makes the exit code 3, unless a signal ends the watch.
prlimit --pid $sleeper --nofile=4:
code=0
"$PROGRAM" $sleeper --keep-free 40% --for 0s > out || code=$?
[ $code = 3 ]
"$PROGRAM" $sleeper --keep-free 40% --for 1m > low &
watcher=$!
until [ -s low ]; do sleep 0.1; done
kill -TERM $watcher
code=0
wait $watcher || code=$?
[ $code = 143 ]
[ "$(grep -c "^$sleeper .* LOW: " low)" = 2 ]

# Output that's lost is a failure.
code=0
"$PROGRAM" $sleeper --for 0s > /dev/full 2> err || code=$?
[ $code = 1 ]
grep 'output was lost' err

# It ends by itself when the process does.
"$PROGRAM" $sleeper --every 50ms > ended &
watcher=$!
until [ -s ended ]; do sleep 0.1; done
kill $sleeper
wait $watcher
grep "$sleeper (sleep) has exited" ended
