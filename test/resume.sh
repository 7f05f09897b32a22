#!/bin/sh
# Picks classes of real programs up where they left off.
set -eu
. "$(dirname "$0")/helpers.sh"

exercise e.json --limit 5s
exercise tight.json --limit 400ms --wait 300ms

# cannot_resume RESULTS CULPRIT
cannot_resume() {
  refused "$2" class e.json --tests t --students s --results "$1" --resume -- sh {}
}

add='read a b; echo $((a + b))'
new_class
echo "3 5" > t/a.in; echo 8 > t/a.out
echo "$add" > s/ann
echo 'read a b; echo $((a * b))' > s/bo
echo 'exit 1' > s/cy
graded 0 e.json -- sh {}
table_is student,a,score ann,passed,1 "bo,wrong answer,0" cy,failed,0
first=$(echo r/*/*)
state $first > first_state

# A late student is graded, and the others' results stand although their programs have changed.
mv s early
mkdir s
echo "$add" | tee s/al s/bo > s/cy
echo 'exit 1' > s/ann
graded 0 e.json --resume -- sh {}
table_is student,a,score al,passed,1 ann,passed,1 "bo,wrong answer,0" cy,failed,0
recorded al a "within time" passed

# A new test is taken by everyone.
echo "1 6" > t/b.in; echo 7 > t/b.out
graded 0 e.json --resume -- sh {}
table_is student,a,b,score al,passed,passed,2 ann,passed,failed,1 "bo,wrong answer,passed,1" \
  cy,failed,passed,1

# What's no longer listed is ignored, even if it's damaged. With nothing open, nothing happens.
rm -r s t/b.*
mv early s
echo damaged | tee r/al/a.txt > r/ann/b.txt
state r r/* r/*/* > whole_state
graded 0 e.json --resume -- touch ran {}
table_is student,a,score ann,passed,1 "bo,wrong answer,0" cy,failed,0
[ ! -e ran ] || fail "a program was run"
refused exists class e.json --tests t --students s --results r -- sh {}
state r r/* r/*/* | cmp - whole_state
state $first | cmp - first_state

# A refusal comes before anything is made or run, and a pipe doesn't hold it up.
cannot_resume marks marks
[ ! -e marks ]
rm -r r/ann
printf 'Student: bo\nTest: a\n' > r/bo/a.txt
cannot_resume r r/bo/a.txt
rm r/bo/a.txt
mkfifo r/bo/a.txt
cannot_resume r r/bo/a.txt
[ ! -e r/ann ]

# Output files with no record are replaced, and what they're linked to is left alone.
rm r/bo/* r/cy/a.txt
ln t/a.out r/bo/a.out
ln -s ../../t/a.in r/bo/a.err
echo 8 > r/cy/a.out
echo true > s/cy
graded 0 e.json --resume -- sh {}
table_is student,a,score ann,passed,1 "bo,wrong answer,0" "cy,wrong answer,0"
[ "$(echo $(cat t/a.in t/a.out r/bo/a.out r/bo/a.err r/cy/a.out))" = "3 5 8 15" ]

# Too slow and stuck waiting are decided too, until the teacher removes the record.
new_class
for name in x y; do : > "t/$name.in"; echo yes > "t/$name.out"; done
echo 'exec sleep 30' > s/nap
echo 'while :; do :; done' > s/spin
graded 0 tight.json -- sh {}
table_is student,x,y,score "nap,stuck waiting,stuck waiting,0" "spin,too slow,too slow,0"
echo 'echo yes' | tee s/nap > s/spin
rm r/spin/y.txt r/spin/y.out r/spin/y.err
graded 0 tight.json --resume -- sh {}
table_is student,x,y,score "nap,stuck waiting,stuck waiting,0" "spin,too slow,passed,1"

# An undecided test is taken up again, and its record keeps the earlier attempt.
new_class
touch t/t.in t/t.out
latin=$(printf 'Jos\351')
mkdir "s/$latin" s/ann
graded 5 e.json -- {}/main
printf '#!/bin/sh\n' > s/ann/main
chmod +x s/ann/main
graded 5 e.json --resume -- {}/main
table_is student,t,score "$latin,unable to judge," ann,passed,1
recorded ann t "within time" passed
[ "$(echo $(grep -o -e '^Attempt [0-9]*' -e Abandoned r/ann/t.txt))" = \
  "Attempt 1 Abandoned Attempt 1" ] || fail "expected both attempts: $(cat r/ann/t.txt)"

# Graders that resume while another is at work wait their turn, so each program is run just once.
new_class
touch t/t.in t/t.out
for name in a b c; do echo "echo $name >> runs; sleep 0.5" > "s/$name"; done
"$PROGRAM" class e.json --tests t --students s --results r -- sh {} > table0 &
graders=$!
eventually test -s runs
echo 'echo d >> runs; sleep 0.5' > s/d
for grader in 1 2 3; do
  "$PROGRAM" class e.json --tests t --students s --results r --resume -- sh {} > "table$grader" &
  graders="$graders $!"
done
for grader in $graders; do wait "$grader"; done
[ "$(echo $(cat runs))" = "a b c d" ] || fail "these were run: $(cat runs)"
for grader in 1 2 3; do
  mv "table$grader" report
  table_is student,t,score a,passed,1 b,passed,1 c,passed,1 d,passed,1
done

# A mistyped command uses up no attempt.
"$PROGRAM" new once.json --limit 5s --memory 0 --tolerance 100 --attempts 1
new_class
echo "3 5" > t/a.in; echo 8 > t/a.out
echo "$add" > s/ann
graded 5 once.json -- no-such-shell {}
table_is student,a,score "ann,unable to judge,"
graded 0 once.json --resume -- sh {}
table_is student,a,score ann,passed,1
[ "$(echo $(grep -o -e '^Attempt [^,]*' -e "couldn't start" r/ann/a.txt))" = \
  "Attempt 1 of at most 1 couldn't start Attempt 1 of at most 1" ] ||
  fail "expected both attempts: $(cat r/ann/a.txt)"

# old_record STUDENT writes an older grader's record of the test a. The input has its attempts.
old_record() {
  mkdir -p "r/$1"
  cat > "r/$1/a.txt" <<END
Student: $1
Test: a
Teacher's limit: 5.000 s on the processor
Mix: 100% calculation, 0% memory work
Sleep allowed: 5.000 s
Output allowed: 100 MB in each file
RAM allowed: 1000 MB
Busy machine: a wait for it of over 0.020 s, and over 10% of the processor time
Borderline: up to 25% over the limit, which isn't too slow on a busy machine
Rounding: counted times down, and drifts, slowdowns and limits up

END
  cat >> "r/$1/a.txt"
}

# An interruption does use one up, and the teacher is told why the test is skipped.
old_record ann <<'END'
Attempt 1 of at most 1
  Abandoned    the grader was interrupted

Verdict: unable to judge
Result: unable to judge
END
state r r/* r/*/* > whole_state
exits_with 5 fairlimit class once.json --tests t --students s --results r --resume -- sh {}
[ "$(cat complaints)" = "fairlimit: r/ann/a.txt: no attempts left" ] || fail "expected one notice"
table_is student,a,score "ann,unable to judge,"
state r r/* r/*/* | cmp - whole_state

# An older grader's failed starts don't count either, and what it decided by its own rules stands.
echo "$add" > s/bo
old_record ann <<'END'
Attempt 1 of at most 3
  Abandoned    couldn't start the program: no such file or folder

Attempt 2 of at most 3
  Abandoned    couldn't start the program: no such file or folder

Attempt 3 of at most 3
  Abandoned    couldn't start the program: no such file or folder

Verdict: unable to judge
Result: unable to judge
END
old_record bo <<'END'
Attempt 1 of at most 3, on CPU 0
  Workload      Before    After  Drift  Counted / teacher's = slowdown
  calculation  3200 us  3200 us   0.0%  3200 us / 3200 us = 1.000
  memory       8000 us  8000 us   0.0%  8000 us / 8000 us = 1.000
  Drift        within 100%, so the slower times count
  Limit        5.000 s x (100% x 1.000 + 0% x 1.000) = 5.000 s
  Processor    7.000 s
  Waiting      2.000 s for the machine and 0.000 s asleep, not charged
  Ending       exited with code 0
  Finding      7.000 s > 5.000 s, and the calibrations agree

Verdict: too slow
Result: too slow
END
state r/bo > decided_state
"$PROGRAM" new thrice.json --limit 5s --memory 0 --tolerance 100 --attempts 3
graded 0 thrice.json --resume -- sh {}
table_is student,a,score ann,passed,1 "bo,too slow,0"
[ "$(echo $(awk '$1 == "Attempt" { print $2 }' r/ann/a.txt))" = "1 2 3 1" ] ||
  fail "expected all four attempts: $(cat r/ann/a.txt)"
state r/bo | cmp - decided_state

# One student's record can't stand in for another's.
echo "$add" > s/cy
mv r/bo r/cy
state r > whole_state
cannot_resume r r/cy/a.txt
state r | cmp - whole_state
