#!/bin/sh
# Gives a class a results folder that's mixed up with its hand-ins or its tests.
set -eu
. "$(dirname "$0")/helpers.sh"

exercise e.json --limit 5s

# work_in FOLDER makes it and goes there. What the grader prints is kept outside, so that it's no
# part of the folder's state.
work_in() {
  mkdir "$1"
  cd "$1"
  ln -s ../report ../complaints .
}

# misplaced TESTS STUDENTS RESULTS expects the results folder to be refused, and nothing to change.
misplaced() {
  before=$(state .)
  named=$(echo "$3" | sed 's,/\./,/,g')  # A path is printed without any /./ in it.
  for option in "" --resume; do
    refused "$named" class ../e.json --tests "$1" --students "$2" --results "$3" $option \
      -- sh {}/a.out
    [ "$(state .)" = "$before" ] || fail "$* $option: the class's files were changed"
  done
}

# accepted TESTS STUDENTS RESULTS
accepted() {
  for option in "" --resume; do
    quietly 0 class ../e.json --tests "$1" --students "$2" --results "$3" $option -- sh {}/a.out
  done
}

work_in plain
mkdir -p t handins/ann s/t
echo "3 5" > t/a.in; echo 8 > t/a.out
echo 'read a b; echo $((a + b))' > handins/ann/a.out
echo 'echo 9' > s/t/a.out

misplaced t handins handins
misplaced t handins ./handins/marks
misplaced t s .
accepted t handins t/marks
table_is student,a,score ann,passed,1

# From here on, each folder can be reached in several ways.
cd ..
work_in linked
mkdir -p set/t year/s/ann aside work/bo
echo "3 5" > set/t/a.in; echo 8 > set/t/a.out
echo 'echo 8' | tee year/s/ann/a.out > work/bo/a.out
ln -s . here
ln -s year/s/ann deep

for folder in . set set/t year year/s year/s/ann year/s/.new year/s/new/newer; do
  for spelling in "$folder/" "$PWD/$folder" "aside/../$folder/." "here//$folder" \
    "deep/../../../$folder" "missing/../$folder" "missing/too/../../$folder"; do
    misplaced set/t year/s "$spelling"
  done
  ln -sfn "$folder" link
  misplaced set/t year/s link
  misplaced here/set/t deep/.. "$folder"
done

# A hand-in may be a link to somewhere else, or to nowhere.
ln -s ../../work/bo year/s/bo
ln -s nowhere year/s/cy
ln -s di year/s/di
for folder in work work/bo work/bo/marks year/s/bo year/s/bo/marks; do
  misplaced set/t year/s "$folder"
done

# A name that only begins like theirs is fine.
for folder in year/s2 set/t2; do
  accepted set/t year/s "$folder"
  table_is student,a,score ann,passed,1 bo,passed,1 cy,failed,0 di,failed,0
done

# A test's file may be a link into a folder beside it.
mkdir -p set/t/marks/ann
for half in a.in a.out; do
  mv "set/t/$half" set/t/marks/ann/a.out
  ln -s marks/ann/a.out "set/t/$half"
  misplaced set/t year/s set/t/marks
  mv set/t/marks/ann/a.out "set/t/$half"
done

# Nor do links inside a results folder lead the grader to the work.
for target in ../year/s/ann ../set/t; do
  ln -sfn "$target" aside/ann
  misplaced set/t year/s aside
done
