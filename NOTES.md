# Notes

## Open questions about the spec
- **What does "fit" mean?** Here, the job's estimate plus the running jobs' estimates is at most the
  memory. Free frames don't come into it, since a busy machine has none.
- **Does a new job have to fit?** The spec limits only returns. A new job starts at once, since it has
  no history, and it has no minimum stay. Until its first sample it takes up no room, and is weighed as
  one page. In that time it's parked only for a job that outranks it and has to run alone, which a
  stream of short jobs would otherwise keep out.
- **Should arrivals wait when there's a backlog?** They don't, so new jobs can thrash before their first
  samples, and a stream of them can outrun the machine. Then all waits grow, and a light job may be out
  until the arrivals stop. Holding them back would mean that a new job no longer starts at once.
- **What if a job outgrows the memory during its stay?** The stay wins. Other jobs are parked in its
  place, even more important ones, and if all are in their stays the machine pages until one ends.

## Rules that must always hold
1. A parked job returns only when its estimated pages fit, unless it would run alone.
2. A job that has just returned keeps its place for a minimum stay.
3. Free frames and resident pages always add up to the machine's memory exactly.
4. A job's estimate is the number of pages that it used lately, even if they've been stolen since.
5. No job is lost or left out for good, and the machine is never empty while a job is parked.
6. The comparison is fair: a job makes the same references with and without control.

## Other rules
- A parked job keeps its estimate, and faults its pages back in when it returns. That counts toward its stay.
- Nobody overtakes the most urgent parked job, even a job that would fit.
- Nobody is displaced unless that lets the waiting job in, and a light job is spared if a heavier one
  that has to leave anyway frees enough.
- An overload never parks the last job that has an estimate, even if it's larger than the memory.
- Of two equally light jobs, the one that's been in longer leaves, or else the later in the script. Of
  two equally urgent ones, the one that's been out longer returns, or else the earlier in the script.
- A job can be parked and return in one review, if a later move makes room. It still loses its frames.
- A read that has begun completes even if its job is parked meanwhile, so a job can finish while parked.
- A finished job's dirty pages are dropped, and not written out.
- "Processor busy" is measured from tick 0, even if the first job arrives later.
- A job's random references depend only on the seed and its position in the script.
- A script is refused if it has no jobs, an empty job or repeat, or the same setting or job name twice.
  If `--set` names a setting twice, the last one counts.
- Importance is a 32-bit number. Time is a 64-bit one, and a run that would outlast it is refused.
