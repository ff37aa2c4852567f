#!/bin/sh
# Runs crowds that rotate often, at full size. It takes a few minutes, so the gate leaves it out:
#   stet build && PROGRAM=tmp/main slow/crowds.sh
set -e
. "$(dirname "$0")/../test/jobs.sh"

# Checks a report's mean completion with control, and the total of its times parked.
expect_figures() {
  found=$(tr -d , | awk '/^j/ { parked += $5 } /^mean/ { print $4, parked }')
  [ "$found" = "$1" ] || { echo "expected '$1', but got '${found:-no report}'"; exit 1; }
}

large_crowd() {
  sweeping_jobs 10000 100 100 "$seven_importances" |
    timeout 60 "$PROGRAM" --set memory=100000 --set stay=100000 "$@"
}

large_crowd --set patience=200000 | expect_figures '4860631737 18650715'
large_crowd | expect_figures '3730755637 33450979'

# The README's rule of thumb for `stay`, and what a quarter of it costs.
small_crowd() {
  sweeping_jobs 40 100000 100 "$seven_importances" |
    "$PROGRAM" --set memory=2000 --set patience=20000 --set stay="$1" |
    grep -qE "^mean completion +19,999,999,026 +$2\$" || { echo "stay $1: expected $2"; exit 1; }
}

small_crowd 400000 526,149,997
small_crowd 100000 6,767,994,927
