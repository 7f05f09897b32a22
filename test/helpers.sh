# What the scripts share. They run side by side, on any machine, so their exercises have the widest
# tolerance and plenty of attempts.

# exercise FILE OPTION...
exercise() {
  "$PROGRAM" new "$@" --memory 0 --tolerance 100 --attempts 8
}

# fail MESSAGE also shows what the grader last printed.
fail() {
  echo "$1"
  cat report complaints
  exit 1
}

allowed_cpus() {
  sed -n 's/^Cpus_allowed_list://p' /proc/self/status |
    perl -ne 'print "$_\n" for map { /(\d+)-?(\d*)/; $1 .. ($2 || $1) } split /,/'
}

# keep_to_cpus CPU... confines this script, and all that it starts from now on.
keep_to_cpus() {
  taskset -cp "$(echo "$@" | tr ' ' ,)" $$ > /dev/null
}

# start_other_work COUNT starts that many endless loops, which last as long as the script does.
start_other_work() {
  local loops=""
  for _ in $(seq "$1"); do
    timeout 300 sh -c 'while :; do :; done' &
    loops="$loops $!"
  done
  trap "kill $loops" EXIT
}

# Waits for up to 30 s until a command succeeds.
eventually() {
  for _ in $(seq 300); do
    if "$@"; then return; fi
    sleep 0.1
  done
  fail "this never came true: $*"
}

# state PATH... prints what would show that a file, or anything in a folder, had been created,
# written to or replaced.
state() {
  local path
  stat -c '%n %i %a %y %z' "$@"
  for path; do
    if [ -d "$path" ]; then ls -AliR --full-time "$path"; else cksum "$path"; fi
  done
}

# exits_with CODE COMMAND...
exits_with() {
  local expected="$1" code=0
  shift
  "$@" || code=$?
  [ "$code" = "$expected" ] || fail "$*: exited with $code, expected $expected"
}

# fairlimit ARGUMENT... leaves the grader's output in ./report, and its errors in ./complaints.
fairlimit() {
  "$PROGRAM" "$@" > report 2> complaints
}

# complained TEXT
complained() {
  grep -qF -e "$1" complaints || fail "the grader didn't complain of: $1"
}

no_complaints() {
  [ ! -s complaints ] || fail "the grader complained"
}

# start_grader FILE ARGUMENT... is like fairlimit, but returns once a program has written to FILE.
# The grader goes on in the background, and $grader is its ID.
start_grader() {
  local sign="$1"
  shift
  rm -f "$sign"
  # A shell's background jobs would ignore SIGINT, and under nohup they'd ignore SIGHUP.
  perl -e '$SIG{$_} = "DEFAULT" for qw(INT HUP); exec @ARGV' "$PROGRAM" "$@" > report 2> complaints &
  grader=$!
  eventually test -s "$sign"
}

# signal_grader SIGNAL CODE sends the signal, and expects that grader to end with the exit code.
signal_grader() {
  kill "-$1" "$grader"
  exits_with "$2" wait "$grader"
}

# quietly CODE ARGUMENT... expects that exit code from the grader, and no complaint.
quietly() {
  local expected="$1"
  shift
  exits_with "$expected" fairlimit "$@"
  no_complaints
}

# refused COMPLAINT ARGUMENT... expects exit code 2, and no report or table.
refused() {
  local complaint="$1"
  shift
  exits_with 2 fairlimit "$@"
  [ ! -s report ] || fail "$*: something was printed"
  complained "$complaint"
}

# judged CODE VERDICT ARGUMENT... is for the run command.
judged() {
  local expected="$1" verdict="$2"
  shift 2
  quietly "$expected" run "$@"
  [ "$(tail -n 1 report)" = "Verdict: $verdict" ] || fail "$*: expected $verdict"
}

# reported PATTERN
reported() {
  grep -q "$1" report || fail "the report doesn't have: $1"
}

# ended_once ENDING ARGUMENT... expects a program to be left unjudged by one attempt.
ended_once() {
  ending=$1
  shift
  judged 5 "unable to judge" "$@"
  reported "^  Ending       $ending\$"
  [ "$(grep -c '^Attempt' report)" = 1 ] || fail "$*: it was repeated"
}

# new_class makes empty folders for the tests and the students, ./t and ./s.
new_class() {
  rm -rf t s r
  mkdir t s
}

# table_is ROW... compares the table in ./report.
table_is() {
  printf '%s\n' "$@" | cmp -s - report || fail "expected the table: $*"
}

# graded CODE ARGUMENT... is for the class command. It grades ./s on ./t, with the records in ./r.
graded() {
  local expected="$1"
  shift
  quietly "$expected" class --tests t --students s --results r "$@"
}

# recorded STUDENT TEST VERDICT RESULT
recorded() {
  [ "$(head -n 2 "r/$1/$2.txt"; tail -n 2 "r/$1/$2.txt")" = "Student: $1
Test: $2
Verdict: $3
Result: $4" ] || fail "expected $3 and $4: $(cat "r/$1/$2.txt")"
}
