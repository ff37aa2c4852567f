# Reviews

## 2027-01-08, at 9247721 (after patience)
Two bugs, both in what a run costs when jobs are rotated often. I found no wrong report and no panic.

### Bugs
Both take a lowered `stay`, which README.md advises for a tight cap. `crowd JOBS SWEEPS` makes the input:
```
crowd() {
  for i in $(seq $1); do
    printf 'job j%s importance %s\nrepeat %s\nread 0-99\nend\n' $i $((1 + i % 7 * 100)) $2
  done
}
```

**1. Real memory grows with the length of the run, even without `--moves`.**
- Input: `crowd 40 100000 | tmp/main --set memory=2000 --set stay=20000 --set patience=20000`
- Right answer: a few MB. The jobs touch 4,000 pages in all, and rule 9 in NOTES.md says that a run's real
  memory follows the pages that its jobs touch. With `patience=0`, the same references take 13 MB or less.
- What it did: peaked at 962 MB in 30 s, for a report of under 50 lines. With a tenth of the sweeps it took
  96 MB, so a longer run would use up the machine. It happens with no patience too: 40 such jobs of equal
  importance with `stay=10000` took 1,414 MB.

**2. A crowd takes minutes, where the README says some 15 seconds.**
- Input: `crowd 10000 100 | tmp/main --set memory=100000 --set stay=100000 --set patience=200000`
- Right answer: the report in seconds. README.md and NOTES.md give some 15 seconds for 10,000 jobs of 10,000
  references, whatever the settings, and the owner accepted the speed on that figure. This stay is 20 times
  what a job takes to page in. With the default stay, the run takes 5 s.
- What it did: took 337 s and 1,462 MB. With no patience I stopped it after 560 s. The number of moves
  doesn't explain it: it parks 18.7 million times, and a run of 40 jobs parks as often in 32 s.
  On `crowd 2000 100` with that memory and stay, adding the patience takes the run from 1.3 s to 44 s.

### For the owner to decide
These follow the written rules, but could hurt an operator. Watch and mosaic are the jobs of
examples/patience.jobs, and `patience` is 200,000 unless it's given.
1. **Should patience cut a stay short?** This is the open question in NOTES.md, and it costs more than that
   suggests, since the default stay grows with the memory. With `memory 10000` and `sample 1250`, take a job
   of importance 1000 that sweeps 1,000 pages 50,000 times, and one of importance 1 that sweeps 9,500 pages
   5,000 times. The important one sits out 4,002,487 ticks at a stretch, 20 times the cap. In the default
   memory, watch and ten mosaics of 4,000 sweeps give a wait of 1,030,200.
2. **Should the README warn that a tight cap can bring the thrashing back?** It says to lower `stay`, and
   that the important jobs pay. But in bug 1's run, mean completion is 19,765,149,843 with the patience,
   270,868,150 with none, and 19,999,999,026 without control. No warning is printed.
3. **Should becoming overdue prompt a review after all?** A large `sample` makes reviews rare. With sizes
   of 10 and 250 and `sample 1000000`, mosaic is held for 1,000,500 ticks, though nobody is in a stay.
4. **Should an overdue job's start be safe from an overload?** Give watch and mosaic those sizes, and add a
   job of 100 sweeps over 20 pages, with importance 5 and no size, that arrives at 200,000. Mosaic starts at
   200,101, is parked as the lightest 2,032 ticks later, before it has paged in, and waits another 200,800.

The other gaps that NOTES.md names were decided earlier, so they aren't listed again.

### What I tried
- 10,000 random scripts against a separate tick-by-tick model, with ties, sizes, arrivals, high pages, and
  the least and greatest patience, stay and importance. Every move, time, count and warning agreed. The
  scripts had sweeps only, and the model kept stays as NOTES.md does.
- The largest value of each time setting and of `memory`, and arrivals at the end of the clock.
- Bad, repeated and misplaced settings, a byte-order mark, CR LF, control characters, bad UTF-8 and names in
  other alphabets. A script cut short, given twice, behind a link or in a pipe, the report as a script, and
  a full disk.
- The README's figures for patience, `size 57` and the warning, which hold.
- A slip in a scratch copy, by which each review renews an important job's stay once it has ended. Mosaic
  then sits out 4,961,800 ticks despite its patience, and all 173 claims still prove, though tests fail.
  So "importance never keeps an overdue job out" is only partly proved. The program has no such slip.
