#!/bin/sh
# Stops the grader while the student's program is running.
set -eu
. "$(dirname "$0")/helpers.sh"

exercise sort.json --limit 10s --wait 60s --max-output 1 --max-ram 50

# interrupt SIGNAL CODE
interrupt() {
  start_grader child run sort.json -- sh -c 'sleep 60 & echo $! > child; wait'
  signal_grader "$1" "$2"
  eventually test ! -e "/proc/$(cat child)"
  no_complaints
}

for signal in "TERM 143" "INT 130" "HUP 129"; do
  interrupt $signal
  reported "Attempt 1 of"
  reported "the grader was interrupted"
  reported "Verdict: unable to judge"
done

# There can't be a report after this, but the program still mustn't live on.
interrupt KILL 137

# unwatched SCRIPT runs it while the grader is suspended, until it has made the file ./finished.
unwatched() {
  rm -f go finished
  start_grader started run sort.json --output long -- sh -c "
    echo > started; until [ -e go ]; do sleep 0.05; done; $1"
  kill -STOP "$grader"
  touch go
  eventually test -e finished
}

# wakes_and_cuts CODE lets that grader go on, and expects it to cut the output to the allowance.
wakes_and_cuts() {
  signal_grader CONT "$1"
  [ "$(wc -c < long)" = 1000000 ] || fail "$(wc -c < long) bytes were kept"
}

# Output is cut even if the attempt is abandoned.
unwatched 'head -c 2000000 /dev/zero; touch finished; while :; do echo more; done'
kill -TERM "$grader"
wakes_and_cuts 143

# If a program has gone over both allowances, it's the output that's named.
unwatched "head -c 2000000 /dev/zero; perl -e '\$held = 1 x 6e7; system q(touch finished); sleep 60'"
wakes_and_cuts 5
reported "wrote more than the 1 MB allowed"

# A class prints each row as it's done, and after a signal it begins no more tests.
new_class
for name in x y; do : > "t/$name.in"; echo yes > "t/$name.out"; done
echo 'echo yes' | tee s/a > s/c
echo 'echo begun; echo $$ > child; exec sleep 30' > s/b
for signal in "INT 130" "TERM 143" "HUP 129"; do
  rm -rf r
  start_grader child class sort.json --tests t --students s --results r -- sh {}
  table_is student,x,y,score a,passed,passed,2
  signal_grader $signal
  no_complaints
  table_is student,x,y,score a,passed,passed,2 "b,unable to judge,not run," "c,not run,not run,"
  recorded b x "unable to judge" "unable to judge"
  [ "$(grep -c '^Attempt' r/b/x.txt) $(cat r/b/x.out)" = "1 begun" ] || fail "expected one attempt"
  [ "$(echo r/* r/b/*)" = "r/a r/b r/b/x.err r/b/x.out r/b/x.txt" ] || fail "too many records"
done

# A resumed class shows the recorded results after a signal too, and can then be finished.
echo 'echo yes' > s/0
mkdir r/c
printf 'Student: c\nTest: y\nResult: failed\n' > r/c/y.txt
start_grader child class sort.json --tests t --students s --results r --resume -- sh {}
signal_grader TERM 143
table_is student,x,y,score 0,passed,passed,2 a,passed,passed,2 "b,unable to judge,not run," \
  "c,not run,failed,"
echo 'echo yes' > s/b
graded 0 sort.json --resume -- sh {}
table_is student,x,y,score 0,passed,passed,2 a,passed,passed,2 b,passed,passed,2 c,passed,failed,1
[ "$(grep -c '^Attempt' r/b/x.txt) $(cat r/b/x.out)" = "3 yes" ] || fail "expected three attempts"
