#!/bin/sh
# Runs README.md's commands in order, and compares the tables with the ones that it shows.
set -eu
. "$(dirname "$0")/helpers.sh"

# blocks LANGUAGE prints README.md's code in that language.
blocks() {
  awk -v opening="\`\`\`$1" '/^```/ { is_inside = ($0 == opening); next } is_inside' \
    "$(dirname "$0")/../README.md"
}

# The other scripts are running too, so this exercise gets the same room as theirs.
blocks sh | sed '/^fairlimit new /s/$/ --tolerance 100 --attempts 8/' > commands
mkdir path empty
ln -s "$PROGRAM" path/fairlimit
(PATH="$PWD/path:$PATH" && cd empty && sh -e ../commands) > report 2> complaints ||
  fail "a command failed"

no_complaints
reported "^Verdict: within time"
[ "$(sed '1,/^Verdict/d' report)" = "$(blocks csv)" ] || fail "expected README.md's tables"
