#!/bin/sh
# Splits a program's work among brief children that it doesn't wait for.
set -eu
. "$(dirname "$0")/helpers.sh"
brood="$(dirname "$0")/brood.pl"

exercise short.json --limit 200ms
exercise long.json --limit 60s

# Each of these would do 3 s of work, and is stopped before it has. They keep off the first CPU if
# there's another, since busy.sh swamps it, and there they'd be stopped for their wait instead.
all_cpus=$(allowed_cpus)
other_cpus=$(allowed_cpus | tail -n +2)
keep_to_cpus ${other_cpus:-$all_cpus}
for how in waited zombies; do
  judged 3 "too slow" short.json -- perl "$brood" "$how" 600 5
  reported "stopped, well past the limit"
done
keep_to_cpus $all_cpus

# The kernel drops these children's time, but enough of it is seen.
for how in ignored nocldwait; do
  judged 3 "too slow" short.json -- perl "$brood" "$how" 600 5
done

# milliseconds LABEL prints the first time on that line of the last attempt.
milliseconds() {
  awk -v label="$1" '$1 == label { ms = $2 * 1000 } END { printf "%d", ms }' report
}

# Most of these are never seen. They pass if there's room for all that they may have done, which
# mustn't be put at less than the 500 ms that they did.
for how in ignored nocldwait; do
  judged 0 "within time" long.json -- perl "$brood" "$how" 1000 0.5
  [ $(($(milliseconds Processor) + $(milliseconds Untimed))) -ge 500 ] || fail "$how: work was lost"
done

# There's no doubt about children that are waited for.
judged 0 "within time" long.json -- perl "$brood" waited 1000 0.5
[ "$(milliseconds Processor)" -ge 500 ] || fail "work was lost"
[ "$(milliseconds Untimed)" = 0 ] || fail "a program that waits for its children was doubted"

# Nor is work lost if the program spreads it over the CPUs, so that there's more of it than waiting.
exercise longest.json --limit 1h
cpus=$(allowed_cpus | head -n 4)
judged 0 "within time" longest.json -- sh -c '
  for cpu in $1; do taskset -c "$cpu" perl "$0" ignored 1000 0.5 & done; wait' "$brood" "$cpus"
worked=$((500 * $(echo "$cpus" | wc -l)))
[ $(($(milliseconds Processor) + $(milliseconds Untimed))) -ge "$worked" ] || fail "work was lost"
