#!/bin/sh
# Makes an exercise with the built program, which has to time the real workloads.
set -eu
. "$(dirname "$0")/helpers.sh"

# has FILE TERM...
has() {
  file=$1
  shift
  for term; do
    tr -d '" ' < "$file" | grep -qx "$term," || { echo "$file doesn't have $term"; exit 1; }
  done
}

"$PROGRAM" new sort.json --limit 1.5s --memory 30 --tolerance 100 --attempts 7 --wait 2s
has sort.json limit_ms:1500 memory_percent:30 tolerance_percent:100 max_attempts:7 wait_ms:2000
has sort.json max_output_mb:100 max_ram_mb:1000

"$PROGRAM" new e.json --limit 2s --memory 30 --tolerance 100 --max-output 1 --max-ram 1000000
has e.json max_output_mb:1 max_ram_mb:1000000

# A workload that the compiler had optimized away would take next to no time.
for workload in calculation memory; do
  micros=$(sed -n "s/.*\"${workload}_us\": \([0-9]*\).*/\1/p" sort.json)
  [ "$micros" -ge 500 ] || { echo "the $workload workload took only $micros us"; exit 1; }
done

# An exercise that may have been handed out isn't replaced.
cp sort.json handed-out.json
refused exists new sort.json --limit 9s --memory 30 --tolerance 100
cmp sort.json handed-out.json
