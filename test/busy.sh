#!/bin/sh
# Grades on one CPU, which other work is fighting for.
set -eu
. "$(dirname "$0")/helpers.sh"

keep_to_cpus "$(allowed_cpus | head -n 1)"

exercise long.json --limit 1s --wait 100ms
exercise short.json --limit 100ms
exercise naps.json --limit 3s --wait 1s

start_other_work 9

# This uses 0.3 s of processor time, which takes about 3 s here. It's neither too slow nor stuck.
judged 0 "within time" long.json -- sh -c '
  while read -r stat < /proc/$$/stat; set -- $stat; [ $((${14} + ${15})) -lt 30 ]; do :; done'
reported "Processor  *0\.3"
reported "Waiting  *[1-9][0-9]*\.[0-9]* s for the machine and 0\.0[0-9]* s asleep"

# This naps for 0.5 s in all. The grader tends to get its turns during those naps, and mustn't take
# the queuing between them for more sleep.
mkfifo silent
judged 0 "within time" naps.json -- bash -c '
  for _ in {1..500}; do read -t 0.001 <> silent; for _ in {1..300}; do :; done; done'

# The first attempt gives way to the other work until it's given up on. Its repeat gets the whole
# input again, though the first wrote over it, and replaces its output.
echo "3 1 2" > numbers
judged 0 "within time" short.json --input numbers --output copy -- sh -c '
  cat
  if [ -e runs ]; then echo again >> runs; exit; fi
  echo first > runs
  echo spoiled > /dev/stdin
  exec nice -n 19 sh -c "while :; do :; done"'
reported "the machine was too busy"
[ "$(grep -c '^Attempt' report) $(wc -l < runs)" = "2 2" ] || fail "expected two attempts and runs"
echo "3 1 2" | cmp - copy
cmp numbers copy
