# Notes

## Open questions about the spec
None.

## Rules that must always hold
1. A parked job returns only when its estimated pages fit, unless it would run alone.
2. A job that has just returned keeps its place for a minimum stay.
3. Free frames and resident pages always add up to the machine's memory exactly.
4. A job's estimate is the number of pages that it used lately, even if they've been stolen since, or its
   size if that's larger and hasn't lapsed.
5. No job is lost or left out for good, and the machine is never empty while a job is held or parked.
6. The comparison is fair: a job makes the same references with and without control.
7. The warning appears exactly when, in the run with control, some job both thrashed and had too low an
   estimate, as README.md defines those. Its figures are true of that run.
8. The warning changes no decision, time or count above it.
9. A run's real memory follows the pages that its jobs touch, however high or far apart their numbers are,
   and however long it lasts. Only with `--moves` may it grow with the number of moves.
10. With control, a job with a size starts only when it fits or would run alone. Until then it makes no
    references and holds no frames.
11. A held job isn't rotated out for `stay` ticks after it starts, though an overload may park it.
12. Sizes never change the run without control, and where no job has one, the report doesn't mention them.
13. Importance never keeps an overdue job out, and no job that isn't overdue comes in from the line ahead
    of one that is.
14. Patience never changes the run without control, and with patience 0 no job is ever overdue.
15. Adding the same number to every arrival changes only the ticks of moves and "all done at tick", unless
    the clock runs out.

## Other rules
- A job "fits" if its estimate plus the running jobs' estimates is at most the memory. Free frames don't
  come into it, since a busy machine has none.
- A new job with no size starts at once, even in a backlog, and it has no minimum stay. Until its first
  sample it takes up no room, and is weighed as one page. In that time it's parked only for a job that
  has to run alone, and that outranks it or is overdue. A stream of short jobs would otherwise keep that out.
- So a stream of such jobs can outrun the machine, and with no patience a light job may then be out until
  the arrivals stop. Control can itself start such a backlog, since returns fill the memory that the next
  arrival needs. With one job of 3,000 sweeps over 250 pages, and 300 jobs of 50 sweeps over 100 that
  arrive 12,000 ticks apart, mean completion is 29,372 without control and 3,029,274 with it, or 213,970
  with true sizes.
- A job with a size that starts at once has no stay either, so a review at that very tick may park it.
- A job that finishes by computing, at the tick when another arrives, has left before that one is judged.
  One that finishes with a read at that tick still takes up room.
- The default `sample` is 200, whatever the memory, so by default no sample counts over 1,600 pages, and the
  warning is there for the jobs that this misses. Four jobs that sweep 5,000 pages in 10,000 frames thrash
  with nobody parked, where `sample 1250` makes them 35 times faster. But a longer interval finds an
  overload later: 2,000 jobs of 100 pages in 100,000 frames are 23 times slower with `sample 12500`.
- A waiting job that fits doesn't overtake the first in line, so small jobs can't keep a large one out.
  With no patience, a job of 250 pages may wait millions of ticks to outrank one of 10 pages and importance
  1,000, and a job of 150 that's behind it waits as long, with 246 of 256 frames free.
- An arrival that fits, or has no size, starts at once even if a job is overdue, since it was never in line.
- The stay after a return wins over an overload, and over importance. If a job outgrows the memory during
  its stay, others are parked in its place, and if all are in their stays the machine pages until one ends.
  A job of importance 1,000 was parked for 50,000 ticks because one of importance 1 grew during its stay.
- Patience never cuts a stay short. Nobody is rotated out for an overdue job that's waiting for a stay to
  end, and not even another overdue job passes it. An overload may park an overdue job that has just started.
- A size lapses even if the samples have confirmed it.
- A move has to cost about as much in a large crowd as in a small one, so nothing may search the jobs for
  each move. The speeds in README.md are enough.
- A parked job keeps its estimate, and faults its pages back in when it returns. That counts toward its stay.
- Nobody is displaced unless that lets the waiting job in, and a light job is spared if a heavier one
  that has to leave anyway frees enough.
- An overload never parks the last job that has an estimate, even if it's larger than the memory.
- Of two equally light jobs, the one that's been in longer leaves, or else the later in the script. Of
  two equally urgent ones, the one that's been out longer returns, or else the earlier in the script.
- A job can be parked and return in one review, if a later move makes room. It still loses its frames.
- A read that has begun completes even if its job is parked meanwhile, so a job can finish while parked.
- A finished job's dirty pages are dropped, and not written out.
- A job's random references depend only on the seed and its position in the script.
- A script is refused if it has no jobs, an empty job or repeat, or the same setting or job name twice.
  If `--set` names a setting twice, the last one counts.
- Importance is a 32-bit number. Time is a 64-bit one, and a run is refused when it reaches the end of
  that. Nothing checks a run's length beforehand, so a huge `repeat` just keeps going.
