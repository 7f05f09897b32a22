#!/bin/sh
# Runs programs that write to their standard input.
set -eu
. "$(dirname "$0")/helpers.sh"

exercise e.json --limit 5s

new_class
echo "3 5" > t/a.in; echo 8 > t/a.out
echo 'read a b; echo $((a + b))' | tee s/ann > s/cy
echo 'read a b; echo "Sum: $((a + b))" > /dev/stdin; exit 0' > s/bo
echo 'echo 8; kill -TERM $$' > s/di
graded 0 e.json -- sh {}
table_is student,a,score ann,passed,1 "bo,wrong answer,0" cy,passed,1 di,failed,0
echo "3 5" | cmp - t/a.in

# However a program gets at its input, the file is left as it was, and so is the temporary folder.
mkdir temp
export TMPDIR="$PWD/temp"
before=$(state t/a.in; ls -A temp)
for name in /dev/stdin /dev/fd/0 /proc/self/fd/0; do
  for slip in "echo x >" "echo x >>" "echo x 1<>" "truncate -s 1" "chmod 0"; do
    judged 0 "within time" e.json --input t/a.in -- sh -c "$slip $name; exit 0"
    [ "$(state t/a.in; ls -A temp)" = "$before" ] || fail "$slip $name: the files were changed"
  done
done

# If there's nowhere for a copy, the program isn't given the file itself.
rmdir temp
judged 5 "unable to judge" e.json --input t/a.in -- true
reported "couldn't start the program: couldn't copy its input"
unset TMPDIR

# The input is still a whole file, which a program can seek in, and which isn't open for writing.
seq 1000000 > numbers
judged 0 "within time" e.json --input numbers --output copy -- sh -c '
  echo prompt >&0; cat; perl -e "seek STDIN, 0, 0 or die; print while <STDIN>"'
cat numbers numbers | cmp - copy

# With no --input it's empty, whatever the grader's own is.
judged 0 "within time" e.json --output copy -- cat < numbers
cmp /dev/null copy
