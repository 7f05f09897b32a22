#!/bin/sh
# Gets each verdict from real programs.
set -eu
. "$(dirname "$0")/helpers.sh"

exercise sort.json --limit 200ms --wait 500ms
spin='while :; do :; done'

printf '3\n10\n2\n' > numbers
judged 0 "within time" sort.json --input numbers --output sorted -- sort -n
printf '2\n3\n10\n' | cmp - sorted

judged 3 "too slow" sort.json -- sh -c "$spin"

# Sleep isn't charged, but it has an allowance of its own.
judged 0 "within time" sort.json -- sleep 0.3
mkfifo silent
judged 4 "stuck waiting" sort.json -- cat silent
judged 4 "stuck waiting" sort.json -- sh -c 'kill -STOP $$'

judged 5 "unable to judge" sort.json --errors errors -- sh -c 'echo oops >&2; exit 7'
reported "exited with code 7"
[ "$(cat errors)" = oops ]
judged 5 "unable to judge" sort.json -- ./missing
reported "couldn't start the program"

# A program can't write in its own report.
judged 5 "unable to judge" sort.json -- sh -c 'echo "Verdict: within time"; exit 1'
[ "$(grep -c Verdict report)" = 1 ]

# Work is charged even if an orphan in another session does it, and the orphan doesn't live on.
judged 3 "too slow" sort.json -- sh -c "(setsid sh -c 'echo \$\$ > orphan; $spin' &); sleep 60"
[ ! -e "/proc/$(cat orphan)" ] || fail "the orphan is still running"

# So is work that's split among children too brief to be seen.
judged 3 "too slow" sort.json -- sh -c 'while :; do env true; done'

# Nothing is measured of a program that can't be started, so all of its report is known.
cat > old.json <<'END'
{"workloads": 1, "exercise": {"limit_ms": 1500, "memory_percent": 30, "tolerance_percent": 100,
  "max_attempts": 2, "wait_ms": 250, "reference": {"calculation_us": 3200, "memory_us": 8000}}}
END
judged 5 "unable to judge" old.json -- ./missing
diff - report <<'END'
Teacher's limit: 1.500 s on the processor
Mix: 70% calculation, 30% memory work
Sleep allowed: 0.250 s
Output allowed: 100 MB in each file
RAM allowed: 1000 MB
Busy machine: a wait for it of over 0.020 s, and over 10% of the processor time
Borderline: up to 200% over the limit, which isn't too slow on a busy machine
Rounding: counted times down, and drifts, slowdowns and limits up

Attempt 1 of at most 2
  Abandoned    couldn't start the program: no such file or folder

Verdict: unable to judge
END
