#!/bin/sh
# Grades classes whose names, folders or programs make their records hard to keep.
set -eu
. "$(dirname "$0")/helpers.sh"

exercise e.json --limit 20s

one_test() {
  new_class
  : > t/t.in
  echo y > t/t.out
}

# Any name that Linux allows is a student's name.
one_test
latin=$(printf 'Jos\351')
longest=$(printf '%0255d' 0)
for name in "$latin" "$longest" "$(printf 'a\nb')" -x {}; do echo 'echo y' > "s/$name"; done
graded 0 e.json -- sh {}
table_is student,t,score -x,passed,1 "$longest,passed,1" "$latin,passed,1" '"a' 'b",passed,1' \
  {},passed,1
recorded "$latin" t "within time" passed

# A program is marked by what it printed, whatever it does to the file, up to the whole allowance.
one_test
echo 'echo y; rm r/tidy/t.out' > s/tidy
echo 'ln -f t/t.out r/sly/t.out' > s/sly
echo 'printf y; head -c 99999999 /dev/zero | tr -c " " " "' > s/wide
echo 'echo y; yes "" | head -n 99999997; printf n' > s/wordy
graded 0 e.json -- sh {}
table_is student,t,score "sly,wrong answer,0" tidy,passed,1 wide,passed,1 "wordy,wrong answer,0"
recorded wordy t "within time" "wrong answer at line 2"

# A result that has no record is never printed.
one_test
echo 'echo y' | tee s/a > s/c
echo 'echo y; mkdir r/b/t.txt' > s/b
exits_with 2 fairlimit class e.json --tests t --students s --results r -- sh {}
complained r/b/t.txt
table_is student,t,score a,passed,1
[ ! -e r/c ]

# A broken link has taken its name, and a pipe isn't a test.
one_test
echo 'echo y' > s/a
ln -s nowhere link
refused link class e.json --tests t --students s --results link -- sh {}
mkfifo t/pipe.in
: > t/pipe.out
refused t/pipe.in class e.json --tests t --students s --results r -- sh {}
[ ! -e r ] && [ ! -e nowhere ] || fail "a refusal left something behind"
rm t/pipe.*

# Only one of several graders that start together gets the results folder.
for grader in 1 2 3 4; do
  (
    set +e
    "$PROGRAM" class e.json --tests t --students s --results r -- sh {} >> tables 2> /dev/null
    echo $? >> codes
  ) &
done
wait
mv tables report
[ "$(echo $(sort codes))" = "0 2 2 2" ] || fail "the graders exited with $(cat codes)"
table_is student,t,score a,passed,1

# Any missing folders above it are made too.
"$PROGRAM" class e.json --tests t --students s --results term/week/r -- sh {} > report
[ -s term/week/r/a/t.txt ]
