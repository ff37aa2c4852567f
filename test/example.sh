#!/bin/sh
# The reports that README.md shows are the ones that the built program prints.
set -e

project=$(dirname "$0")/..
"$PROGRAM" "$project/examples/terrain.jobs" > out
sed -n '/^ticks to complete/,$p; /^processor busy/q' "$project/README.md" | diff - out

"$PROGRAM" "$project/examples/sizes.jobs" --moves | sed '/^thumb /q' > out
sed -n '/^  tick  job/,/^thumb /p' "$project/README.md" | diff - out
