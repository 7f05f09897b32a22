#!/bin/sh
# Grades whole classes of real programs.
set -eu
. "$(dirname "$0")/helpers.sh"

exercise e.json --limit 5s
exercise tight.json --limit 400ms --wait 300ms --max-output 1

new_class
echo "2 2" > t/a.in; echo 4 > t/a.out
echo "3 5" > t/b.in; echo 8 > t/b.out
echo "Add two numbers." > t/notes.txt
echo "1 1" > t/.old.in
echo 'read a b; echo $((a + b))' > 's/Lee, "Al".sh'
echo 'read a b; echo $((a * b)); echo oops >&2' > s/bo.sh
echo 'exit 1' > s/.hidden
graded 0 e.json -- sh {}
table_is student,a,b,score '"Lee, ""Al"".sh",passed,passed,2' "bo.sh,passed,wrong answer,1"
recorded 'Lee, "Al".sh' b "within time" passed
recorded bo.sh b "within time" "wrong answer at line 1"
echo 15 | cmp - r/bo.sh/b.out
echo oops | cmp - r/bo.sh/b.err
[ "$(echo $(ls -A r/bo.sh))" = "a.err a.out a.txt b.err b.out b.txt" ]

# Only the blanks at the end of a line, and the empty lines at the very end, are dropped.
new_class
: > t/t.in
printf '1 2\r\n\r\n3\r\n' > t/t.out
printf '1 2\n\n3' > s/bare
printf '1 2\n3\n' > s/gap
printf '1 2\n\n 3\n' > s/indent
printf '1 2\n\n3\n4\n' > s/long
printf '1 2 \t\n \n3\n \n\n' > s/loose
printf '1 2\n\n' > s/short
graded 0 e.json -- cat {}
table_is student,t,score bare,passed,1 "gap,wrong answer,0" "indent,wrong answer,0" \
  "long,wrong answer,0" loose,passed,1 "short,wrong answer,0"
for wrong in gap:2 indent:3 long:4 short:2; do
  recorded "${wrong%:*}" t "within time" "wrong answer at line ${wrong#*:}"
done

# The right answer isn't enough.
new_class
: > t/t.in
echo y > t/t.out
echo 'echo y; exit 1' > s/crash
echo 'yes' > s/flood
echo 'echo y; exec sleep 30' > s/nap
echo 'echo y; while :; do :; done' > s/spin
graded 0 tight.json -- sh {}
table_is student,t,score crash,failed,0 flood,failed,0 "nap,stuck waiting,0" "spin,too slow,0"
recorded crash t "unable to judge" failed
yes | head -c 100000 | cmp - r/flood/t.out

# A program that can't be started gets no score.
new_class
for name in 2 10 10-b; do touch "t/$name.in" "t/$name.out"; done
mkdir s/ann
echo 'int main(void) { return 0; }' > s/ann/main.c
graded 5 e.json -- {}/main
table_is student,10,10-b,2,score "ann,unable to judge,unable to judge,unable to judge,"
recorded ann 2 "unable to judge" "unable to judge"
cmp /dev/null r/ann/2.out
cmp /dev/null r/ann/2.err

# All of the output is checked, though only its beginning is kept.
new_class
: > t/t.in
yes yes | head -n 30000 > t/t.out
mkdir s/exact s/late
echo 'yes yes | head -n 30000' > s/exact/main.sh
echo 'yes yes | head -n 29999; echo no' > s/late/main.sh
graded 0 e.json -- sh {}/main.sh
table_is student,t,score exact,passed,1 "late,wrong answer,0"
recorded late t "within time" "wrong answer at line 30000"
for student in exact late; do head -c 100000 t/t.out | cmp - "r/$student/t.out"; done

# Any name can be handed to a shell as an argument. A byte-order mark is part of an answer.
new_class
echo "3 5" > t/a.in; echo 8 > t/a.out
echo "1 1" > t/bom.in; printf '\357\273\277%s\n' 2 > t/bom.out
for student in "Bo Lee" "O'Neil"; do
  mkdir "s/$student"
  echo 'read a b; echo $((a + b))' > "s/$student/main.sh"
done
graded 0 e.json -- sh -c 'cd "$1" && sh main.sh' sh {}
table_is student,a,bom,score "Bo Lee,passed,wrong answer,1" "O'Neil,passed,wrong answer,1"
recorded "Bo Lee" bom "within time" "wrong answer at line 1"
