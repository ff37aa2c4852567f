#!/bin/sh
# The reports that README.md shows are the ones that the built program prints.
set -e

project=$(dirname "$0")/..
"$PROGRAM" "$project/examples/terrain.jobs" > out
sed -n '/^ticks to complete/,$p; /^processor busy/q' "$project/README.md" | diff - out

"$PROGRAM" "$project/examples/sizes.jobs" --moves | sed '/^thumb /q' > out
sed -n '/^  tick  job/,/^thumb /p' "$project/README.md" | diff - out

"$PROGRAM" "$project/examples/patience.jobs" --moves | sed 6q > out
sed -n '/^   tick  job/,/^343,411  watch /p' "$project/README.md" | diff - out

"$PROGRAM" "$project/examples/patience.jobs" --set patience=0 > out
grep -qE '^mosaic .* 5,264,411 .* 4,961,800$' out

"$PROGRAM" "$project/examples/terrain.jobs" --set patience=1 > out
grep -qE '^flood-map .* 798,429 ' out
