#!/bin/sh
# Gives a class a results folder that's mixed up with its hand-ins or its tests.
set -eu
. "$(dirname "$0")/helpers.sh"

exercise e.json --limit 5s

# Prints what would show that anything in ./class had been created, written to or replaced.
state() {
  ls -AliR --full-time class
}

# grade TESTS STUDENTS RESULTS OPTION... works in ./class, and prints the exit code.
grade() (
  tests=$1 students=$2 results=$3
  shift 3
  cd class
  code=0
  "$PROGRAM" class ../e.json --tests "$tests" --students "$students" --results "$results" "$@" \
    -- sh {}/a.out > ../report 2> ../complaints || code=$?
  echo "$code"
)

# refused TESTS STUDENTS RESULTS
refused() {
  before=$(state)
  named=$(echo "$3" | sed 's,/\./,/,g')  # A path is printed without any /./ in it.
  for option in "" --resume; do
    code=$(grade "$@" $option)
    [ "$(state)" = "$before" ] || fail "$* $option: the class's files were changed"
    [ "$code" = 2 ] && [ ! -s report ] && grep -qF "$named" complaints ||
      fail "$* $option: exited with $code: $(cat complaints)"
  done
}

# accepted TESTS STUDENTS RESULTS
accepted() {
  for option in "" --resume; do
    [ "$(grade "$@" $option)" = 0 ] && [ ! -s complaints ] || fail "$* $option: $(cat complaints)"
  done
}

mkdir -p class/t class/handins/ann class/s/t
echo "3 5" > class/t/a.in; echo 8 > class/t/a.out
echo 'read a b; echo $((a + b))' > class/handins/ann/a.out
echo 'echo 9' > class/s/t/a.out

refused t handins handins
refused t handins ./handins/marks
refused t s .
accepted t handins t/marks
table_is student,a,score ann,passed,1

# From here on, each folder can be reached in several ways.
rm -r class
mkdir -p class/set/t class/year/s/ann class/aside class/work/bo
cd class
echo "3 5" > set/t/a.in; echo 8 > set/t/a.out
echo 'echo 8' | tee year/s/ann/a.out > work/bo/a.out
ln -s . here
ln -s year/s/ann deep
cd ..

for folder in . set set/t year year/s year/s/ann year/s/.new year/s/new/newer; do
  for spelling in "$folder/" "$PWD/class/$folder" "aside/../$folder/." "here//$folder" \
    "deep/../../../$folder" "missing/../$folder" "missing/too/../../$folder"; do
    refused set/t year/s "$spelling"
  done
  ln -sfn "$folder" class/link
  refused set/t year/s link
  refused here/set/t deep/.. "$folder"
done

# A hand-in may be a link to somewhere else, or to nowhere.
ln -s ../../work/bo class/year/s/bo
ln -s nowhere class/year/s/cy
ln -s di class/year/s/di
for folder in work work/bo work/bo/marks year/s/bo year/s/bo/marks; do
  refused set/t year/s "$folder"
done

# A name that only begins like theirs is fine.
for folder in year/s2 set/t2; do
  accepted set/t year/s "$folder"
  table_is student,a,score ann,passed,1 bo,passed,1 cy,failed,0 di,failed,0
done

# A test's file may be a link into a folder beside it.
mkdir -p class/set/t/marks/ann
for half in a.in a.out; do
  mv "class/set/t/$half" class/set/t/marks/ann/a.out
  ln -s marks/ann/a.out "class/set/t/$half"
  refused set/t year/s set/t/marks
  mv class/set/t/marks/ann/a.out "class/set/t/$half"
done

# Nor do links inside a results folder lead the grader to the work.
for target in ../year/s/ann ../set/t; do
  ln -sfn "$target" class/aside/ann
  refused set/t year/s aside
done
