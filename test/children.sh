#!/bin/sh
# Splits a program's work among brief children that it doesn't wait for.
set -eu
. "$(dirname "$0")/helpers.sh"
brood="$(dirname "$0")/brood.pl"

exercise short.json --limit 200ms

# Each of these would do 3 s of work, and is stopped before it has.
for how in waited zombies; do
  judged 3 "too slow" short.json -- perl "$brood" "$how" 600 5
  reported "stopped, well past the limit"
done
