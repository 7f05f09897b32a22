#!/bin/sh
# Names files for the program's streams that only a real system has: pipes, links and the report.
set -eu
. "$(dirname "$0")/helpers.sh"

exercise sort.json --limit 1s

# never_run COMPLAINT OPTION... expects the options to be refused before the program is run.
never_run() {
  complaint=$1
  shift
  refused "$complaint" run sort.json "$@" -- touch ran
  [ ! -e ran ] || fail "$*: the program was run"
}

# A repeat couldn't use a pipe again.
mkfifo pipe
for option in --input --output --errors; do
  never_run "has to be an ordinary file" "$option" pipe
done

# Links give a file two names before it exists.
ln -s . here
never_run "needs a file of its own" --output new --errors here/new
[ ! -e new ]
ln -s target link
never_run "needs a file of its own" --output target --errors link
[ ! -e target ]
never_run "needs a file of its own" --output link --errors target
[ -L link ]

# A program that wrote in its own report could add a verdict to it.
never_run "needs a file of its own" --output report
never_run "needs a file of its own" --output /dev/stdout
never_run "needs a file of its own" --errors /dev/stderr

# The grader can open these, but can't start a program with them.
for option in --output --errors; do
  for name in /dev/fd/3 /proc/self/fd/3; do
    never_run "one of the grader's descriptors" "$option" "$name" 3> third
  done
done

# Nothing that a run is given may be written over, whatever it's for and however it's spelled.
cp sort.json given
chmod +x given
ln -s given soft
ln given hard
for option in --output --errors; do
  for name in given "$PWD/given" here/given soft hard; do
    for use in "given -- true" "sort.json --input given -- true" "sort.json -- ./given" \
      "sort.json -- sh given" "sort.json -- cat -- here/given" "sort.json -- cat soft"; do
      refused "needs a file of its own" run "$option" "$name" $use
      cmp -s sort.json given || fail "$option $name $use: the file was written over"
    done
  done
done

# A program's words needn't be files, and a bare name is looked up in PATH.
long=$(printf '%05000d' 0)
judged 0 "within time" sort.json --output echo -- echo "" "$long" sort.json/x /etc/passwd pipe .
[ "$(cat echo)" = " $long sort.json/x /etc/passwd pipe ." ]

# Two different files are accepted, whether they're new or not.
for word in longer short; do
  judged 0 "within time" sort.json --output out --errors err -- sh -c "echo $word; echo oops >&2"
  [ "$(cat out) $(cat err)" = "$word oops" ]
done

# Once there's a verdict, the files hold nothing from before, however far the program got.
echo "not a program" > notes
chmod +x notes
for program in true false ./missing ./notes ./here; do
  echo stale | tee out > err
  "$PROGRAM" run sort.json --output out --errors err -- "$program" > report || true
  reported "^Verdict"
  [ ! -s out ] && [ ! -s err ] || fail "$program: an older run's text was left"
done
