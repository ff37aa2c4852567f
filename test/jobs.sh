# The other scripts read this file with `.`, to make their input.

# sweeping_jobs COUNT ROUNDS PAGES [IMPORTANCE] [ACCESS]
#
# Prints jobs j1 to jCOUNT, which each sweep PAGES pages ROUNDS times. PAGES and IMPORTANCE are awk
# expressions in the job's number, i. Unless they're given, IMPORTANCE is 1 and ACCESS is read.
sweeping_jobs() {
  seq "$1" | awk "{
    i = \$1
    printf \"job j%d importance %d\nrepeat $2\n${5:-read} 0-%d\nend\n\", i, ${4:-1}, ($3) - 1
  }"
}

seven_importances='1 + i % 7 * 100'
