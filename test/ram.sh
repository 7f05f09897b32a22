#!/bin/sh
# Holds real programs to their allowance for RAM.
set -eu
. "$(dirname "$0")/helpers.sh"
hold="$(dirname "$0")/hold.pl"

exercise e.json --limit 5s --max-output 1 --max-ram 200

# too_much ARGUMENT...
too_much() {
  ended_once "held more than the 200 MB of RAM allowed" e.json "$@"
}

too_much -- perl "$hold" 300 2

# Children's RAM is added up while they're side by side, and they're all stopped.
too_much -- sh -c 'for _ in 1 2; do perl "$0" 120 2 & echo $! >> children; done; wait' "$hold"
for child in $(cat children); do
  [ ! -e "/proc/$child" ] || fail "a child is still running"
done
judged 0 "within time" e.json -- sh -c 'perl "$0" 120 1; perl "$0" 120 1' "$hold"

# An orphan's counts too.
too_much -- sh -c '(setsid perl "$0" 300 60 &); sleep 60' "$hold"

# Neither threads nor space that's only reserved add to it.
judged 0 "within time" e.json -- perl "$hold" 100 1 4
