#!/bin/sh
# Runs the built program on a large memory, on many jobs, and on the highest page there is.
set -e
. "$(dirname "$0")/jobs.sh"

expect_line() {
  grep -qE -- "$1" out || { echo "expected '$1', but got: $(tail -n 6 out)"; exit 1; }
}

# Without control, every reference of these workloads faults. With it, at most a fifth do.
expect_cure() {
  expect_line "^page faults +$1 "
  tr -d , < out | awk '/^page faults/ { exit !($4 * 5 <= $3) }' || { tail -n 6 out; exit 1; }
}

sweeping_jobs 4 25 300000 | "$PROGRAM" --set memory=1000000 --set sample=100000 > out
expect_cure 30,000,000

sweeping_jobs 1000 100 100 | "$PROGRAM" --set memory=1000 > out
expect_cure 10,000,000

printf 'job sparse\nread 0 4294967295 0\n' | "$PROGRAM" --set memory=9223372036854775807 > out
expect_line '^page faults +2 +2$'

seq 20000 | awk '{ print "job j" $1; print "read 4294967295" }' | "$PROGRAM" > out
expect_line '^page faults +20,000 +20,000$'

# Each of these jobs reads its two distant pages twice, and finishes before its first sample.
seq 20000 | awk '{ print "job j" $1; print "read 0 4294967295 0 4294967295" }' | "$PROGRAM" > out
expect_line '^Warning: 20,000 of 20,000 jobs thrashed with too low an estimate\.$'
expect_line '^Worst is j1: pages used 2, largest estimate 0, faults 4\.$'

sweeping_jobs 2 2 1000000 | "$PROGRAM" --set memory=500000 > out
expect_line '^Worst is j1: pages used 1,000,000, largest estimate 1,600, faults 2,000,000\.$'

# With true sizes, these jobs run ten at a time and read each page once.
sweeping_jobs 1000 100 100 | "$PROGRAM" --set memory=1000 --set size=100 --set stay=100000000 > out
expect_line '^page faults +10,000,000 +100,000$'

# With the largest size, every job but the first is held, and then runs alone.
seq 10000 | awk '{ print "job j" $1; print "read 0" }' | "$PROGRAM" --set size=4294967295 > out
expect_line '^j10000 .* 509,949 +4,294,967,295 +0$'

# Once they're all overdue, they run in the script's order, though each outranks those before it.
seq 10000 | awk '{ print "job j" $1 " importance " $1; print "read 0" }' |
  "$PROGRAM" --set size=4294967295 --set patience=1 > out
expect_line '^j2 .* 51 +4,294,967,295 +0$'
expect_line '^j10000 .* 509,949 +4,294,967,295 +0$'

# One long job and a stream of short ones, without sizes and with true ones.
stream() {
  printf 'job long size %s\nrepeat 3000\nread 0-249\nend\n' "$1"
  for job in $(seq 0 299); do
    printf 'job j%s arrives %s\nrepeat 50\nread 0-99\nend\n' "$job" $((job * 12000))
  done
}

stream 0 | "$PROGRAM" > out
expect_line '^mean completion +29,372 +3,029,274$'
stream 250 | "$PROGRAM" --set size=100 > out
expect_line '^mean completion +29,372 +213,970$'

# The README's other figures for when control does badly: sizes that lapse, too long a sample, and
# the least stay that it advises.
alternating_jobs() {
  for job in 1 2 3 4; do
    printf 'job j%s\nrepeat 200\nwrite 0-999\nread 3000 among 0-9\nend\n' "$job"
  done
}

alternating_jobs | "$PROGRAM" --set memory=2000 --set size=1000 > out
expect_line '^mean completion .* 25,671,103$'
alternating_jobs | "$PROGRAM" --set memory=2000 --set sample=500 > out
expect_line '^mean completion .* 4,120,713$'

sweeping_jobs 2000 100 100 | "$PROGRAM" --set memory=100000 > out
expect_line '^mean completion .* 38,998,559$'
sweeping_jobs 2000 100 100 | "$PROGRAM" --set memory=100000 --set sample=12500 > out
expect_line '^mean completion .* 999,950,026$'

sweeping_jobs 12 20000 200 1 write > writers
"$PROGRAM" writers --set memory=1000 --set patience=20000 > out
expect_line '^mean completion .* 57,695,039$'
"$PROGRAM" writers --set memory=1000 --set patience=20000 --set stay=200000 > out
expect_line '^mean completion .* 82,979,135$'
