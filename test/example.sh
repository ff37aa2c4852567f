#!/bin/sh
# The report that README.md shows is the one that the built program prints.
set -e

project=$(dirname "$0")/..
"$PROGRAM" "$project/examples/terrain.jobs" > out
sed -n '/^ticks to complete/,/^processor busy/p' "$project/README.md" | diff - out
