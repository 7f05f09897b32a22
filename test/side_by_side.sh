#!/bin/sh
# Grades several programs at once, from one exercise file. None is charged for another's work.
set -eu
. "$(dirname "$0")/helpers.sh"

exercise sort.json --limit 300ms --wait 1s

# student NAME CODE VERDICT SCRIPT
graders=""
student() {
  mkdir "$1"
  (cd "$1" && judged "$2" "$3" ../sort.json -- sh -c "$4") &
  graders="$graders $!"
}

student ann 3 "too slow" 'while :; do :; done'
student bo 0 "within time" 'sleep 0.6'
student cy 3 "too slow" 'yes | cat'
student di 4 "stuck waiting" 'sleep 60'

failures=0
for grader in $graders; do
  wait "$grader" || failures=$((failures + 1))
done
[ "$failures" = 0 ]
