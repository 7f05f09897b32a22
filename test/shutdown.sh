#!/bin/sh
# Signals the student's program along with the grader, as a shutdown does, on one CPU.
set -eu
. "$(dirname "$0")/helpers.sh"

# This takes the second CPU if there is one, since other scripts keep the first and the last busy.
keep_to_cpus "$(allowed_cpus | head -n 2 | tail -n 1)"

exercise e.json --limit 5s --wait 60s

descendants() {
  for child in $(cat /proc/"$1"/task/*/children); do
    echo "$child"
    descendants "$child"
  done
}

# shut_down SIGNAL CODE DELAY ARGUMENT... signals the grader DELAY seconds after its descendants.
shut_down() {
  signal=$1 expected=$2 delay=$3
  shift 3
  echo 'echo > asleep; sleep 30 && echo 8' > s/ann
  start_grader asleep "$@"
  perl -e '($signal, $delay, $grader, @rest) = @ARGV;
    kill $signal, @rest; select undef, undef, undef, $delay; kill $signal, $grader' \
    "$signal" "$delay" "$grader" $(descendants "$grader")
  exits_with "$expected" wait "$grader"
}

new_class
echo "3 5" > t/a.in; echo 8 > t/a.out
for how in "TERM 143 0" "TERM 143 0.02" "HUP 129 0.02"; do
  rm -rf r
  shut_down $how class e.json --tests t --students s --results r -- sh {}
  table_is student,a,score "ann,unable to judge,"
  echo 'sleep 1 && echo 8' > s/ann
  graded 0 e.json --resume -- sh {}
  table_is student,a,score ann,passed,1

  shut_down $how run e.json -- sh s/ann
  reported "Abandoned    the grader was interrupted"
done
