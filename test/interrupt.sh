#!/bin/sh
# Stops the grader while the student's program is running.
set -eu
. "$(dirname "$0")/helpers.sh"

exercise sort.json --limit 10s --wait 60s --max-output 1

# Waits for up to 30 s until a command succeeds.
eventually() {
  for _ in $(seq 300); do
    if "$@"; then return; fi
    sleep 0.1
  done
  fail "this never came true: $*"
}

# interrupt SIGNAL CODE
interrupt() {
  rm -f child
  # A shell's background jobs would ignore SIGINT.
  perl -e '$SIG{$_} = "DEFAULT" for qw(INT HUP); exec @ARGV' \
    "$PROGRAM" run sort.json -- sh -c 'sleep 60 & echo $! > child; wait' > report 2> complaints &
  grader=$!
  eventually test -s child
  kill "-$1" "$grader"
  code=0
  wait "$grader" || code=$?
  [ "$code" = "$2" ] || fail "$1 gave exit code $code"
  eventually test ! -e "/proc/$(cat child)"
  [ ! -s complaints ] || fail "$1: the grader complained: $(cat complaints)"
}

for signal in "TERM 143" "INT 130" "HUP 129"; do
  interrupt $signal
  reported "Attempt 1 of"
  reported "the grader was interrupted"
  reported "Verdict: unable to judge"
done

# There can't be a report after this, but the program still mustn't live on.
interrupt KILL 137

# Output is cut even if the attempt is abandoned. The grader is suspended while it's written.
"$PROGRAM" run sort.json --output long -- sh -c '
  touch started; until [ -e go ]; do sleep 0.05; done
  head -c 2000000 /dev/zero; touch written; while :; do echo more; done' > report &
grader=$!
eventually test -e started
kill -STOP "$grader"
touch go
eventually test -e written
kill -TERM "$grader"
kill -CONT "$grader"
code=0
wait "$grader" || code=$?
[ "$code $(wc -c < long)" = "143 1000000" ] || fail "exit code $code, and $(wc -c < long) bytes"
