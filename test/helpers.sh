# What the scripts share. They run side by side, on any machine, so their exercises have the widest
# tolerance and plenty of attempts.

# exercise FILE OPTION...
exercise() {
  "$PROGRAM" new "$@" --memory 0 --tolerance 100 --attempts 8
}

fail() {
  echo "$1"
  cat report
  exit 1
}

allowed_cpus() {
  sed -n 's/^Cpus_allowed_list://p' /proc/self/status |
    perl -ne 'print "$_\n" for map { /(\d+)-?(\d*)/; $1 .. ($2 || $1) } split /,/'
}

# Waits for up to 30 s until a command succeeds.
eventually() {
  for _ in $(seq 300); do
    if "$@"; then return; fi
    sleep 0.1
  done
  fail "this never came true: $*"
}

# judged CODE VERDICT ARGUMENT... leaves the report in ./report. That has to be all that's printed.
judged() {
  expected="$1 Verdict: $2"
  shift 2
  code=0
  "$PROGRAM" run "$@" > report 2> complaints || code=$?
  [ ! -s complaints ] || fail "$*: the grader complained: $(cat complaints)"
  [ "$code $(tail -n 1 report)" = "$expected" ] || fail "$*: exited with $code, expected $expected"
}

# reported PATTERN
reported() {
  grep -q "$1" report || fail "the report doesn't have: $1"
}

# ended_once ENDING ARGUMENT... expects a program to be left unjudged by one attempt.
ended_once() {
  ending=$1
  shift
  judged 5 "unable to judge" "$@"
  reported "^  Ending       $ending\$"
  [ "$(grep -c '^Attempt' report)" = 1 ] || fail "$*: it was repeated"
}

# new_class makes empty folders for the tests and the students, ./t and ./s.
new_class() {
  rm -rf t s r
  mkdir t s
}

# table_is ROW... compares the table in ./report.
table_is() {
  printf '%s\n' "$@" | cmp -s - report || fail "expected the table: $*"
}

# graded CODE EXERCISE WORD... leaves the table in ./report, and the records in ./r.
graded() {
  expected=$1
  file=$2
  shift 2
  code=0
  "$PROGRAM" class "$file" --tests t --students s --results r ${options:-} -- "$@" > report \
    2> complaints || code=$?
  [ ! -s complaints ] || fail "$*: the grader complained: $(cat complaints)"
  [ "$code" = "$expected" ] || fail "$*: exited with $code, expected $expected"
}

# resumes CODE EXERCISE WORD... is like graded, for the class that's in ./r already.
resumes() (
  options=--resume
  graded "$@"
)

# recorded STUDENT TEST VERDICT RESULT
recorded() {
  [ "$(head -n 2 "r/$1/$2.txt"; tail -n 2 "r/$1/$2.txt")" = "Student: $1
Test: $2
Verdict: $3
Result: $4" ] || fail "expected $3 and $4: $(cat "r/$1/$2.txt")"
}
