#!/bin/sh
# A move costs about as much in a large crowd as in a small one, whatever the jobs are like.
#
# Each case makes the same number of references with 100 jobs and with 10,000, and moves jobs about
# as often. The limit goes by the small crowd's time, so it doesn't depend on the machine.
set -e
. "$(dirname "$0")/jobs.sh"

# The machine has FRAMES frames for each job, and a stay lasts for only a few of each job's faults.
run() {
  jobs=$1 frames=$2 limit=$3
  shift 3
  timeout "$limit" "$PROGRAM" "crowd$jobs" --set memory=$((jobs * frames)) \
    --set stay=$((jobs * 10)) --set review=$((jobs * 2)) --set sample=10 "$@" > out
}

expect_scaling() {
  importance=$1 pages=$2 frames=$3
  shift 3
  sweeping_jobs 100 3000 "$pages" "$importance" write > crowd100
  sweeping_jobs 10000 30 "$pages" "$importance" write > crowd10000

  start=$(date +%s%N)
  run 100 "$frames" 0 "$@"
  limit=$((1 + 10 * ($(date +%s%N) - start) / 1000000000))
  run 10000 "$frames" "$limit" "$@" || {
    echo "importance $importance, pages $pages, frames $frames $*: no report in $limit s"
    failed=1
  }
}

expect_scaling "$seven_importances" 10 1
expect_scaling "$seven_importances" 10 1 --set patience=1
expect_scaling '1000 + i * 7919 % 10007' '5 + i % 11' 1
expect_scaling '1000 + i * 7919 % 10007' '5 + i % 11' 5 --set patience=1
expect_scaling 1 10 5 --set size=10
[ -z "$failed" ]
