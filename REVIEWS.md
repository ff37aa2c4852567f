# Reviews

## 2027-01-08, at 9247721 (after patience)
Two bugs, both in what a run costs when jobs are rotated often. I found no wrong report and no panic.

### Bugs
Both take a lowered `stay`, which README.md advises for a tight cap. `crowd JOBS SWEEPS` makes the input:
```
crowd() {
  for i in $(seq $1); do
    printf 'job j%s importance %s\nrepeat %s\nread 0-99\nend\n' $i $((1 + i % 7 * 100)) $2
  done
}
```

**1. Real memory grows with the length of the run, even without `--moves`.**
- Input: `crowd 40 100000 | tmp/main --set memory=2000 --set stay=20000 --set patience=20000`
- Right answer: a few MB. The jobs touch 4,000 pages in all, and rule 9 in NOTES.md says that a run's real
  memory follows the pages that its jobs touch. With `patience=0`, the same references take 13 MB or less.
- What it did: peaked at 962 MB in 30 s, for a report of under 50 lines. With a tenth of the sweeps it took
  96 MB, so a longer run would use up the machine. It happens with no patience too: 40 such jobs of equal
  importance with `stay=10000` took 1,414 MB.

**2. A crowd takes minutes, where the README says some 15 seconds.**
- Input: `crowd 10000 100 | tmp/main --set memory=100000 --set stay=100000 --set patience=200000`
- Right answer: the report in seconds. README.md and NOTES.md give some 15 seconds for 10,000 jobs of 10,000
  references, whatever the settings, and the owner accepted the speed on that figure. This stay is 20 times
  what a job takes to page in. With the default stay, the run takes 5 s.
- What it did: took 337 s and 1,462 MB. With no patience I stopped it after 560 s. The number of moves
  doesn't explain it: it parks 18.7 million times, and a run of 40 jobs parks as often in 32 s.
  On `crowd 2000 100` with that memory and stay, adding the patience takes the run from 1.3 s to 44 s.

### For the owner to decide
These follow the written rules, but could hurt an operator. Watch and mosaic are the jobs of
examples/patience.jobs, and `patience` is 200,000 unless it's given.
1. **Should patience cut a stay short?** This is the open question in NOTES.md, and it costs more than that
   suggests, since the default stay grows with the memory. With `memory 10000` and `sample 1250`, take a job
   of importance 1000 that sweeps 1,000 pages 50,000 times, and one of importance 1 that sweeps 9,500 pages
   5,000 times. The important one sits out 4,002,487 ticks at a stretch, 20 times the cap. In the default
   memory, watch and ten mosaics of 4,000 sweeps give a wait of 1,030,200.
2. **Should the README warn that a tight cap can bring the thrashing back?** It says to lower `stay`, and
   that the important jobs pay. But in bug 1's run, mean completion is 19,765,149,843 with the patience,
   270,868,150 with none, and 19,999,999,026 without control. No warning is printed.
3. **Should becoming overdue prompt a review after all?** A large `sample` makes reviews rare. With sizes
   of 10 and 250 and `sample 1000000`, mosaic is held for 1,000,500 ticks, though nobody is in a stay.
4. **Should an overdue job's start be safe from an overload?** Give watch and mosaic those sizes, and add a
   job of 100 sweeps over 20 pages, with importance 5 and no size, that arrives at 200,000. Mosaic starts at
   200,101, is parked as the lightest 2,032 ticks later, before it has paged in, and waits another 200,800.

The other gaps that NOTES.md names were decided earlier, so they aren't listed again.

### What I tried
- 10,000 random scripts against a separate tick-by-tick model, with ties, sizes, arrivals, high pages, and
  the least and greatest patience, stay and importance. Every move, time, count and warning agreed. The
  scripts had sweeps only, and the model kept stays as NOTES.md does.
- The largest value of each time setting and of `memory`, and arrivals at the end of the clock.
- Bad, repeated and misplaced settings, a byte-order mark, CR LF, control characters, bad UTF-8 and names in
  other alphabets. A script cut short, given twice, behind a link or in a pipe, the report as a script, and
  a full disk.
- The README's figures for patience, `size 57` and the warning, which hold.
- A slip in a scratch copy, by which each review renews an important job's stay once it has ended. Mosaic
  then sits out 4,961,800 ticks despite its patience, and all 173 claims still prove, though tests fail.
  So "importance never keeps an overdue job out" is only partly proved. The program has no such slip.

## 2027-01-08, at a2b21a9 (a second look)
I looked where the review above didn't, and found no new bug. The code hasn't changed, so its two bugs stand.

### For the owner to decide
1. **Should a size lapse when the samples have confirmed it?** Jobs that alternate between many pages and
   few go on thrashing with true sizes, and no warning is printed. Take four of these in `memory 2000`:
   ```
   job r1
     repeat 200
       write 0-999
       read 3000 among 0-9
     end
   ```
   Mean completion is 79,955,828 without control, and 40,125,375 with it. With the true `size=1000`, which
   `measured` confirms, it's 25,671,103, and the processor is 12.1% busy. The overstated `size=1601` never
   lapses, and gives 3,576,496. README.md says to raise `sample` "or give their sizes", and to correct a size
   by `measured`. Here only the first cures it: `sample=500` gives 4,120,713.
2. **Should a `#` inside a job's name be refused?** NOTES.md names this gap, but no ticket decided it.
   `job tile#7 importance 100 arrives 5000 size 200` silently loses all three values. Beside a job with
   no options, both sweeping 200 pages 1,000 times, it takes 471,502 ticks, where `tile-7` takes 214,948.
3. **Should the time before the first arrival count?** Add 100,000,000 to each arrival in
   examples/terrain.jobs, as a log's timestamps would. "Processor busy" goes from 2.4% and 86.4% to 0.6% and
   0.7%, which hides what control gained. NOTES.md names that. It doesn't say that tick 0 also counts as a
   review, so that shifting every arrival can change decisions. With `window 1` and `sample 250`, take a job of
   `size 250` that sweeps 2 pages 1,000 times, and one of `size 100` that reads a page. The second is held
   for 2,100 ticks if both arrive at 0, and for 350 if both arrive at 1,000,000.
4. **Should README.md give the cost of a frame?** It says that neighboring pages take "a few bytes each", but
   a resident one takes about 34. `read 0-19999999` peaks at 55 MB by default, and 684 MB with `memory 20000000`.

### What I tried
- 3,000 random scripts with random references, writes, nested repeats and extreme seeds. Each gave the same
  moves and report when its references were written out one by one, on pages renumbered at random. So it did
  with every importance multiplied and the settings given by `--set`. Each warning's pages used was right.
- The largest job, `read 0-4294967295`. Its report is right, after 487 s and 9.7 GB.
- A trace of 10 million lines, a line of 5 million pages, a million nested repeats, a million pages 4,096
  apart, and a stream of 300,000 jobs. None took over 4 s.
- 24 runs of 10,000 jobs of 10,000 references with the default stay, varying the jobs, `memory`, `disk`,
  `sample`, `slice`, `review` and `patience`. They took 5 to 40 s, three at a time for most of them.
- 20,000 arrivals out of order on 50 ticks, which were held and started in the right order. The greatest
  importance and size together, with waits of 5 × 10^18 ticks.
- Numbers and ranges as people mistype them, keywords as names, misused options, a folder or a name that isn't
  UTF-8 as the file, and closed input and output.
- 4,400 mixes with the default stay, for a job that's parked and returns in one review. None had one.
