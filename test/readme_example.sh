#!/bin/sh
# Runs the example in README.md as it's shown, and checks that it gets a raise and a forecast.
set -e

mkdir tmp
printf '#!/bin/sh\nexec "$PROGRAM" "$@"\n' > tmp/main
chmod +x tmp/main
sed -n '/^```sh$/,/^```$/p' "$(dirname "$0")/../README.md" | grep -v '^```' > example
echo wait >> example
sh -e example > out
cat out

grep -q 'open files: raised the soft limit from 200 to [0-9]*, which bought' out
grep -Eq 'open files +[0-9]+ +[0-9]+ +1000 +\+.* its first' out
