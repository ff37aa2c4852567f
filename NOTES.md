# Notes

## Open questions about the spec
None.

## Rules that must always hold
1. With control, a parked job returns, and a job with a size starts, only when its estimated pages fit or it
   would run alone. Until then it makes no references and holds no frames.
2. A job that has come in from the line isn't rotated out for `stay` ticks. If it returned, nothing parks it
   in that time. If it started from a hold, an overload may.
3. Free frames and resident pages always add up to the machine's memory exactly.
4. A job's estimate is the number of pages that it used lately, even if they've been stolen since, or its
   size if that's larger and hasn't lapsed.
5. No job is lost or left out for good, and the machine is never empty while a job is held or parked.
6. Importance never keeps an overdue job out, and no job that isn't overdue comes in from the line ahead
   of one that is.
7. The comparison is fair. A job makes the same references in both runs, and the run without control takes
   no notice of sizes or patience.
8. The warning appears exactly when, in the run with control, some job both thrashed and had too low an
   estimate, as README.md defines those. Its figures are true of that run.
9. A run's real memory follows the pages that its jobs touch, however high or far apart their numbers are,
   and however long it lasts. Only with `--moves` may it grow with the number of moves.
10. A move costs about as much in a large crowd as in a small one, so nothing may search the jobs for each
    move. The speeds in README.md are enough.
11. Adding the same number to every arrival changes only the ticks of moves and "all done at tick", unless
    the clock runs out.

## Other rules
Arrivals
- A job that starts at once has no stay, so if it has a size, a review at that very tick may park it.
- Until its first sample, a job with no size takes up no room. It's parked only for a job that has to run
  alone, and that outranks it or is overdue. A stream of short jobs would otherwise keep that one out.
- A job that finishes by computing, at the tick when another arrives, has left before that one is judged.
  One that finishes with a read at that tick still takes up room.

Who leaves and who comes in
- An overload never parks the last job that has an estimate, even if it's larger than the memory.
- If a job outgrows the memory during its stay after a return, others are parked in its place, however
  important they are. If all are in such stays, the machine pages until one ends.
- Nobody is rotated out unless that lets the waiting job in, and a light job is spared if a heavier one
  that has to leave anyway frees enough.
- A waiting job that fits doesn't overtake the first in line, so small jobs can't keep a large one out.
  With no patience, it may wait millions of ticks behind that one while most of the memory is free.
- Of two equally light jobs, the one that's been in longer leaves, or else the later in the script. Of
  two equally urgent ones, the one that's been out longer returns, or else the earlier in the script.
- A job can be parked and return in one review, if a later move makes room. It still loses its frames.

The kernel
- A job that returns faults its pages back in, and that time counts toward its stay.
- A read that has begun completes even if its job is parked meanwhile, so a job can finish while parked.
- A finished job's dirty pages are dropped, and not written out.
- A job's random references depend only on the seed and its position in the script.

Scripts
- A script is refused if it has no jobs, an empty job or repeat, or the same setting or job name twice.
  If `--set` names a setting twice, the last one counts.
- Importance is a 32-bit number. Time is a 64-bit one, and a run is refused when it reaches the end of
  that. Nothing checks a run's length beforehand, so a huge `repeat` just keeps going.
