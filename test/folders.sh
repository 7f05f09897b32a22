#!/bin/sh
# Gives a class a results folder that's mixed up with its hand-ins or its tests.
set -eu
. "$(dirname "$0")/helpers.sh"

exercise e.json --limit 5s

# Prints what would show that anything in ./class had been created, written to or replaced.
state() {
  ls -AliR --full-time class
}

# grade TESTS STUDENTS RESULTS OPTION... works in ./class, and prints the exit code.
grade() (
  tests=$1 students=$2 results=$3
  shift 3
  cd class
  code=0
  "$PROGRAM" class ../e.json --tests "$tests" --students "$students" --results "$results" "$@" \
    -- sh {}/a.out > ../report 2> ../complaints || code=$?
  echo "$code"
)

# refused TESTS STUDENTS RESULTS
refused() {
  before=$(state)
  for option in "" --resume; do
    code=$(grade "$@" $option)
    [ "$(state)" = "$before" ] || fail "$* $option: the class's files were changed"
    [ "$code" = 2 ] && [ ! -s report ] && grep -qF "$3" complaints ||
      fail "$* $option: exited with $code: $(cat complaints)"
  done
}

# accepted TESTS STUDENTS RESULTS
accepted() {
  for option in "" --resume; do
    [ "$(grade "$@" $option)" = 0 ] && [ ! -s complaints ] || fail "$* $option: $(cat complaints)"
  done
}

mkdir -p class/t class/handins/ann class/s/t
echo "3 5" > class/t/a.in; echo 8 > class/t/a.out
echo 'read a b; echo $((a + b))' > class/handins/ann/a.out
echo 'echo 9' > class/s/t/a.out

refused t handins handins
refused t handins ./handins/marks
refused t s .
accepted t handins t/marks
table_is student,a,score ann,passed,1
