#!/bin/sh
# Checks that the built program reads a real process.
set -e

(ulimit -S -n 77; exec sleep 20) &
sleeper=$!
trap 'kill $sleeper' EXIT
sleep 1
"$PROGRAM" $sleeper > out
grep -E "^$sleeper +sleep +open files +[0-9]+ +77 " out
