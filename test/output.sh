#!/bin/sh
# Holds real programs to their allowance for output.
set -eu
. "$(dirname "$0")/helpers.sh"

exercise e.json --limit 5s --max-output 1 --max-ram 200

# too_much ARGUMENT...
too_much() {
  ended_once "wrote more than the 1 MB allowed" e.json "$@"
}

head -c 1000000 /dev/zero > zeros
yes | head -n 500000 > lines

judged 0 "within time" e.json --output o -- head -c 1000000 /dev/zero
cmp zeros o
too_much --output o -- head -c 1000001 /dev/zero
cmp zeros o

too_much --output o --errors e -- sh -c 'echo hi; yes >&2'
reported "Processor  *0\.[0-4]"
echo hi | cmp - o
cmp lines e

# Each file has an allowance to itself.
judged 0 "within time" e.json --output o --errors e -- sh -c 'cat zeros; cat lines >&2; sleep 0.1'
cmp zeros o
cmp lines e

# Discarded output isn't limited, and nor are the program's own files.
judged 0 "within time" e.json -- head -c 1000000 /dev/zero
judged 0 "within time" e.json -- head -c 1000001 /dev/zero
judged 0 "within time" e.json --output o -- sh -c 'cat zeros zeros | tee own >&2'
cat zeros zeros | cmp - own

# The writer is stopped even if it's in another session, and its parent is asleep.
too_much --output o -- sh -c 'setsid sh -c "echo \$\$ > writer; exec yes" & sleep 60'
[ ! -e "/proc/$(cat writer)" ] || fail "the writer is still running"
cmp lines o

# What's cut is the file that was written to, and not one that has taken its name.
too_much --output o -- sh -c 'mv o moved; ln -s own o; yes'
cmp lines moved
cat zeros zeros | cmp - own

# This exercise is from before there were allowances.
cat > old.json <<'END'
{"workloads": 1, "exercise": {"limit_ms": 5000, "memory_percent": 30, "tolerance_percent": 100,
  "max_attempts": 3, "wait_ms": 5000, "reference": {"calculation_us": 2924, "memory_us": 9193}}}
END
judged 0 "within time" old.json -- true
[ "$(grep -A 2 '^Sleep allowed' report)" = "Sleep allowed: 5.000 s
Output allowed: 100 MB in each file
RAM allowed: 1000 MB" ] || fail "expected the default allowances"
ended_once "wrote more than the 100 MB allowed" old.json --output long -- yes
[ "$(wc -c < long)" = 100000000 ] || fail "expected 100 MB of output"
