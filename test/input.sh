#!/bin/sh
# Runs programs that write to their standard input.
set -eu
. "$(dirname "$0")/helpers.sh"

exercise e.json --limit 5s

new_class
echo "3 5" > t/a.in; echo 8 > t/a.out
echo 'read a b; echo $((a + b))' | tee s/ann > s/cy
echo 'read a b; echo "Sum: $((a + b))" > /dev/stdin; exit 0' > s/bo
echo 'echo 8; kill -TERM $$' > s/di
graded 0 e.json sh {}
table_is student,a,score ann,passed,1 "bo,wrong answer,0" cy,passed,1 di,failed,0
echo "3 5" | cmp - t/a.in
