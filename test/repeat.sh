#!/bin/sh
# In a class, it's the repeat's answer that counts, whatever the first attempt printed.
set -eu
. "$(dirname "$0")/helpers.sh"

# This takes the last CPU, since busy.sh has the first.
keep_to_cpus "$(allowed_cpus | tail -n 1)"

exercise short.json --limit 100ms

start_other_work 3

# Each first attempt gives way to the other work until it's given up on.
new_class
: > t/t.in
echo right > t/t.out
echo 'first=right repeat=' > s/fades
echo 'first=mistaken repeat=right' > s/mends
graded 0 short.json -- sh -c '
  . "$0"
  if [ -e "$0.ran" ]; then printf %s "$repeat"; exit; fi
  echo "$first" | tee "$0.ran"
  exec nice -n 19 sh -c "while :; do :; done"' {}
table_is student,t,score "fades,wrong answer,0" mends,passed,1
[ "$(grep -c '^Attempt' r/fades/t.txt)" = 2 ] || fail "expected both attempts in the record"
