#!/bin/sh
# The reports that README.md shows are the ones that the built program prints.
set -e

project=$(dirname "$0")/..

# Prints the first block of README.md that comes after a line with this text.
block_after() {
  awk -v text="$1" 'index($0, text) { found = 1 }
    found && /^```/ { if (inside) exit; inside = 1; next }
    inside' "$project/README.md"
}

block_after 'This is examples/first.jobs' | diff - "$project/examples/first.jobs"

"$PROGRAM" "$project/examples/first.jobs" > out
sed -n '/^ticks to complete/,$p; /^processor busy/q' "$project/README.md" | diff - out

"$PROGRAM" "$project/examples/first.jobs" --moves | sed 3q > out
block_after 'To see its decisions' | diff - out

"$PROGRAM" "$project/examples/terrain.jobs" > out
block_after 'the report for examples/terrain.jobs' | diff - out

"$PROGRAM" "$project/examples/sizes.jobs" --moves | sed '/^thumb /q' > out
block_after 'but thumb does' | diff - out

"$PROGRAM" "$project/examples/patience.jobs" --moves | sed 6q > out
block_after 'caps that wait' | diff - out

"$PROGRAM" "$project/examples/patience.jobs" --set patience=0 > out
grep -qE '^mosaic .* 5,264,411 .* 4,961,800$' out

"$PROGRAM" "$project/examples/terrain.jobs" --set patience=1 > out
grep -qE '^flood-map .* 798,429 ' out
