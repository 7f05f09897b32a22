#!/bin/sh
# Grades programs that leave a process running when they end.
set -eu
. "$(dirname "$0")/helpers.sh"

exercise sort.json --limit 200ms --wait 500ms

judged 0 "within time" sort.json -- sh -c 'sleep 20 & exit 0' 2> complaints
[ ! -s complaints ] || fail "the grader complained: $(cat complaints)"
