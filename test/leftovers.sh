#!/bin/sh
# Grades programs that leave a process running when they end. It's killed, and nothing is said.
set -eu
. "$(dirname "$0")/helpers.sh"

exercise sort.json --limit 200ms --wait 500ms

judged 0 "within time" sort.json -- sh -c 'sleep 20 & exit 0'

# leaving CODE VERDICT SCRIPT leaves one in the program's own group, and then one in a new session.
leaving() {
  for how in env setsid; do
    judged "$1" "$2" sort.json -- sh -c "$how sleep 20 & echo \$! > leftover; $3"
    [ ! -e "/proc/$(cat leftover)" ] || fail "$how, $3: the leftover is still running"
  done
}

leaving 0 "within time" 'sleep 0.05'
leaving 5 "unable to judge" 'exit 3'
leaving 5 "unable to judge" 'kill -KILL $$'
leaving 3 "too slow" 'while :; do :; done'
leaving 4 "stuck waiting" 'wait'
