# Who Sits Out

When too many jobs run at once, they steal one another's memory, and the machine does nothing but move pages
to and from its disk. That's called *thrashing*. `sitout` shows how much time you'd save if some of the jobs
sat out for a while.

You describe the jobs in a script, and `sitout` runs them twice on a simulated machine. *Without control*,
every job runs as soon as it arrives. *With control*, a scheduler estimates how many pages each job has used
lately, *parks* whole jobs until the rest fit in the memory, and rotates them back in. The report compares
the two runs.

## A first run
This is examples/first.jobs. Its two jobs each need 60 pages, and the machine has room for only 100.
```
memory 100              # The machine has room for 100 pages.

job slope
  repeat 500
    read 0-59           # Pages 0 to 59, in order
  end

job shade importance 2
  repeat 500
    read 0-49
    write 50-59
  end
```
Build the program and run the script, from the top of the project:
```
stet build -o tmp/sitout
tmp/sitout examples/first.jobs
```
```
ticks to complete  without control  with control  speedup  times parked  ticks out
slope                    3,249,451       105,102   30.92x             1     30,150
shade                    3,249,501        72,502   44.82x             0          0

whole machine      without control  with control
mean completion          3,249,476        88,802
all done at tick         3,249,501       105,102
page faults                 60,000           868
pages written out            4,990            50
processor busy                1.8%         57.1%
```
Time is counted in *ticks*. A job's read or write of a page is a *reference*, and takes one tick. The memory
is made of *frames*, which hold one page each. A reference to a page that has no frame is a *page fault*, and
the job then waits for the disk, which by default takes 50 ticks for each page.

A job's time runs from its arrival to its finish. Here the scheduler parked slope once, for 30,150 ticks,
and both jobs were done over 30 times sooner. To see its decisions, add `--moves`, and the report begins:
```
  tick  job    move      its pages  running pages
42,352  slope  parked           60      60 of 100
72,502  slope  returned         60      60 of 100
```

## Running it
```
tmp/sitout [--moves] [--set NAME=VALUE]... [FILE]
```
With no file, it reads the script from standard input. `--set` overrides one of the script's settings, as in
`--set memory=192`. It exits with 1 if the script can't be run, with 2 for a wrong option or a file that
can't be read, and with 3 if the report can't be written.

## Scripts
A script has its settings first, and then its jobs. Each job has its own pages, with 32-bit numbers.
```
memory 100                     # Settings come first.

job slope importance 3         # Importance is 1 unless it's given.
  repeat 200                   # Repeats can nest.
    read 0-59 75               # Pages 0 to 59 in order, and then page 75
    write 20 among 60-69       # 20 pages, each drawn at random
  end

job shade arrives 5000         # A job arrives at tick 0 unless it says so.
  read 30000 among 0-79

job relief size 40             # Size, importance and arrives may come in any order.
  read 5000 among 0-39
```
A `#` starts a comment only at the start of a word. So `tile#7` is an ordinary name, and `read 0-9#sheet` is
refused.

A run begins at its earliest arrival, so arrivals can be copied from a log. "Processor busy" is measured from
that tick, and later idle time counts. The ticks of moves and "all done at tick" are on the script's clock.

These are the settings. The sections below explain the scheduler's terms.

| Setting | Default | Meaning |
|-|-|-|
| `memory` | 256 | Frames in the machine |
| `disk` | 50 | Ticks to read or write a page. A reference takes one tick. |
| `slice` | 100 | References in one turn on the processor |
| `sample` | 200 | A job's own references between samples of its reference bits |
| `window` | 8 | Samples for which a page counts as used lately, from 1 to 8 |
| `review` | 2000 | Ticks after a review before a sample prompts the next |
| `stay` | 8 × memory × disk | Ticks for which a job that has returned keeps its place, and one that was held isn't rotated out |
| `seed` | 1 | For random references |
| `size` | 0 | Pages, for the jobs that give no size of their own. 0 means none. |
| `patience` | 0 | Ticks of waiting after which a held or parked job is overdue. 0 means no limit. |

## How it works
The simulated kernel has one processor, on which the jobs take turns, and one disk. When no frame is free,
it takes one from any job, by the clock algorithm.

**Estimates.** Every page has a byte of history, which a reference marks. After every `sample` of a job's
references, the kernel takes a *sample*, which counts the pages that the job used in its last `window` such
intervals. That count is the job's *estimate*, unless the job has a size (see Sizes). A job *fits* if its
estimate plus the running jobs' estimates is at most the memory, however many frames are free.

**Priorities.** A job's *weight* is its importance divided by its estimate. A job with no size and no sample
yet is weighed as one page. The jobs that sit out wait in one *line*, and each one's *urgency* is its weight
times its time out.

**Reviews.** The scheduler parks jobs and brings them back at a *review*. A job that finishes prompts one,
and so does a sample if `review` ticks have passed since the last review, or since the run began.
1. If the running jobs' estimates exceed the memory, that's an *overload*, and the lightest are parked. A
   parked job gives up all its frames, and the pages that it has changed are written out.
2. Any jobs that have waited too long come in (see Patience). If one can't, the review ends.
3. The most urgent waiting job comes in if it fits or would run alone. To make room, it may have jobs
   *rotated out*, which parks them, if their weight times `stay` is below its urgency. This repeats until one
   can't come in.

**Stays.** A job that has returned keeps its place for a *stay* of at least `stay` ticks, so that paging it
back in isn't wasted. With no patience, of two equal-sized jobs that can't share the machine, one that's three
times as important stays in three times as long.

This is the report for examples/terrain.jobs, whose six jobs want more than twice the memory:
```
ticks to complete  without control  with control  speedup  times parked  ticks out
flood-map               30,377,316       402,118   75.54x             0          0
hillshade               30,427,082       664,883   45.76x             2    220,437
contours                30,318,754       825,655   36.72x             3    491,208
viewshed                30,259,001       848,255   35.67x             3    550,595
slope                   30,255,029       640,708   47.22x             3    328,676
thumbnail                   27,505        56,934    0.48x             0          0

whole machine      without control  with control
mean completion         25,277,448       573,092
all done at tick        30,427,082       848,255
page faults                514,497         2,743
pages written out           91,463           303
processor busy                2.4%         86.4%
```
Control doesn't help everyone. Without it, the thumbnail has the processor to itself while the others queue
for the disk.

## Sizes
A job with no size starts at once, however full the machine is, so arrivals can swamp it before they're
sampled. If you know roughly how many pages a job needs, say so on its line. These are the jobs of
examples/sizes.jobs:
```
job dem size 200
job slope size 100
job thumb arrives 500 size 56
```
In 256 frames, slope doesn't fit beside dem, but thumb does. With `--moves`, the report begins:
```
  tick  job    move     its pages  running pages
     0  slope  held           100     200 of 256
33,258  slope  started        100     100 of 256

ticks to complete  without control  with control  speedup  times parked  ticks out  ticks held  size  measured
dem                         40,218        33,258    1.21x             0          0           0   200       200
slope                       17,817        43,258    0.41x             0          0      33,258   100       100
thumb                        9,434         6,634    1.42x             0          0           0    56        56
```
The last three columns appear if any job has a size. `measured` is the largest count that any of the job's
samples gave, or 0 if it had none, so use it to correct the size. It can't exceed `sample` × `window`. A
hold counts toward the completion time, but not toward `times parked` or `ticks out`.

A size is from 0 to 4294967295 pages, may exceed `memory`, and is 0 for none. The setting `size` gives it
for the jobs that don't. `--set size=N` overrides that setting, but never a job's own, even `size 0`.
Sizes never change the run without control. With control:
- A job's size is its estimate from its arrival. After a sample, its estimate is the larger of its size and
  the count, until the size *lapses* at its sample number `window`. From that sample on, it's the count
  alone. A size above `sample` × `window` never lapses, since no sample could confirm it.
- An arriving job starts at once if its size fits beside the running jobs' estimates, or none is running,
  even if others wait. Otherwise it's *held*, with no frames. Arrivals at one tick are judged in script
  order, before a read that ends then and before any review. A hold prompts no review.
- Held and parked jobs wait in one line, a held one from its arrival. When it comes in, it *starts*. For
  `stay` ticks it then can't be rotated out, but an overload may park it, so understating a size doesn't
  buy a safe place.

**A wrong size can cost time, and even true ones don't always beat the run without control.** With
`size 57`, thumb is held and takes 36,125 ticks. And with the true sizes above, mean completion is 27,717
with control and 22,490 without. Sizes help most with a stream of arrivals, which is described below.

## Patience
Importance can keep a job out for as long as its rival runs. In examples/patience.jobs, with
`--set patience=0`, a job of 250 pages sits out 4,961,800 ticks in one stretch beside one of 10 pages and
importance 1000. The script's `patience 200000` caps that wait. With `--moves`, the report begins:
```
   tick  job     move         its pages  running pages
 40,512  mosaic  parked             250      10 of 256
240,512  watch   rotated out         10       0 of 256
240,512  mosaic  returned           250     250 of 256
343,411  mosaic  rotated out        250       0 of 256
343,411  watch   returned            10      10 of 256
```
Now mosaic is done in 927,811 ticks instead of 5,264,411, and watch takes 6% longer.

- A held or parked job is *overdue* once its present wait has lasted `patience` ticks. Earlier waits don't
  count, and becoming overdue prompts no review.
- At the next review, after any overload is dealt with, overdue jobs go first, ahead of more urgent ones.
  The longest wait goes first, and of equals the earlier in the script.
- If an overdue job doesn't fit, running jobs are rotated out until it fits or would run alone, however
  important they are. As always, the lightest go first, and one is spared if the others free enough.
- Patience never changes the run without control.

**A short patience costs the important jobs time.** In examples/terrain.jobs, `--set patience=1` takes
flood-map from 402,118 ticks to 798,429.

**Patience doesn't cut a stay short, so a wait can outlast it.** A job that returned or started less than
`stay` ticks ago isn't rotated out. If an overdue job doesn't fit beside such jobs, it waits for a review
at which it does, and the whole line waits behind it. Each overdue job that's ahead can add another stay.
So for a tight cap, lower `stay` too, but first read what a low one costs, below.

## When control does badly
### Large jobs
A sample can't count more than `sample` × `window` pages, which by default is 1,600 whatever the memory. So
**raise `sample` for large jobs**, until that product covers a pass over their pages.

Giving their sizes isn't always enough, since a size that a sample could confirm lapses, even if it's true.
Take four jobs that each repeat `write 0-999` and `read 3000 among 0-9` 200 times, in `memory 2000`. Their
mean completion is 25,671,103 with `size 1000`, and 4,120,713 with `sample 500`.

Don't raise `sample` more than you need to, since a longer one finds an overload later. With `sample 12500`,
2,000 jobs that each sweep 100 pages 100 times in 100,000 frames take 26 times as long as by default.

### A stream of arrivals
**If jobs keep arriving at a busy machine, control can be far slower than none.** A job with no size starts at
once, so a stream of them can outrun the machine, and with no patience a light job may then be out until the
arrivals stop. Control can itself start such a backlog, since returns fill the memory that the next arrival
needs. Take one job that sweeps 250 pages 3,000 times, and 300 jobs that arrive 12,000 ticks apart and each
sweep 100 pages 50 times. Mean completion is 29,372 without control and 3,029,274 with it. True sizes cut
that to 213,970.

### A low stay
**Too low a `stay` brings the thrashing back, and no warning appears.** It isn't enough for a stay to be
much longer than one job takes to page in, since all the running jobs share the disk. **Keep `stay` at least
4 × `memory` × `disk`**, which is half its default. Take 40 jobs that each sweep 100 pages 100,000 times, with
`memory 2000` and `patience 20000`. Job number i has importance 1 + (i mod 7) × 100, and one job alone pages
in within 5,000 ticks.

| `stay` | As a multiple of `memory` × `disk` | Mean completion |
|-|-|-|
| 800,000 (the default) | 8 | 454,959,898 |
| 400,000 | 4 | 526,149,997 |
| 200,000 | 2 | 756,155,165 |
| 100,000 | 1 | 6,767,994,927 |
| 20,000 | 0.2 | 19,765,149,843 |
| Without control | | 19,999,999,026 |

A multiple of 4 is only a rule of thumb, and can cost more than it does here. Twelve jobs that repeat
`write 0-199` 20,000 times, with `memory 1000` and `patience 20000`, take 44% longer with it than by default.
In other trials, a multiple of 2 took up to 2.2 times as long as the default, and jobs that wrote all their
pages gained almost nothing from control at 1.5.

## The warning
Control can't relieve thrashing that its estimates miss. If that seems to have happened, the report ends
like this, and the exit code is still 0:
```
Warning: 4 of 4 jobs thrashed with too low an estimate.
Worst is t0: pages used 5,000, largest estimate 1,600, faults 200,000.
Try a sample that makes sample x window about one pass over its pages.
```
Those are four jobs that each sweep 5,000 pages 40 times in 10,000 frames. With `--set sample=625`, they're
all done 17 times sooner.

Each job is judged by the run with control alone, with the settings in force after `--set`. Its *pages
used* are the different pages that it referred to, and for random references those actually drawn. Its
*largest estimate* is the largest count that any of its samples gave (0 if it had none), or its size if
that's larger and never lapsed in the run. It's counted if both of these are true:
- It *thrashed*: its faults minus its pages used, times `disk`, is more than its references. That is,
  reading pages back in took longer than its computing. Faults after a return count too.
- Its estimate was *too low*: its largest estimate is below its pages used, and also below `memory`.

The worst is the counted job with the most faults, or of equals the earliest in the script.

This is a hint by one simple rule, and it isn't always right. Another `sample` may not help, and the lack
of a warning doesn't show that the estimates were good.

## Real time and memory
`sitout` simulates about 200 million references a second in sweeps, half that at random, and 15 million if
they all fault or are scattered over a large memory. A review may look through the running jobs, and each move
takes up to a microsecond or two. These times are for 10,000 jobs that each sweep 100 pages 100 times, with
`memory 100000`, on a shared machine whose speed varied:

| Importances | Settings | Times parked | Seconds |
|-|-|-|-|
| Seven | The default stay | 9,000 | 8 to 11 |
| Seven | `stay 100000`, `patience 200000` | 19 million | 33 to 42 |
| Seven | `stay 100000` | 33 million | 39 to 51 |
| All different | `stay 100000` | 39 million | 91 to 137 |

**So a crowd is still slow if it thrashes under too low a stay,** and slowest if its jobs all differ in
importance or estimate. slow/crowds.sh runs the middle two, and isn't part of `stet test`.

Only the pages that a job touches take real memory. They take a few bytes each if they're neighbors, or a few
hundred if they're far apart, and some 30 more while they have a frame. A longer run takes no more, unless
`--moves` has to list its moves.

## What's proved, and what's only tested
What's *proved* holds for every input, and `stet prove --thorough` checks the proofs. What's *only tested*
has held on the inputs that `stet test --thorough --scripts` tries.

### The three rules of SPEC.md are proved
1. **A parked job returns only when its estimated pages fit, unless it would run alone.** If a review brings
   a job back or starts one, then at its end the running jobs' estimates fit in the memory, or that job is
   alone.
2. **A job that has just returned keeps its place for a minimum stay.** In any run, with or without `--moves`,
   no job is parked until a whole stay has passed since it returned.
3. **Free frames and resident pages always add up to the machine's memory exactly.** Each frame is either
   free, once, or holds one resident page of one job, and no page has two frames.

These proofs take the settings and the estimates as they're given. Reading the settings and getting the right
estimates to the scheduler are among the things that are only tested.

### Also proved
The scheduler, in each decision and for any estimates:
- An arriving job is held exactly when it has a size, and would neither fit nor run alone. Held or not, its
  size is its estimate.
- A job keeps its estimate and its importance while it waits, and when it comes in.
- A review loses no job and makes none up, and no job is both running and waiting. An arrival, a sample or a
  finish changes no other job's place, estimate or stay.
- Whenever any job waits, the scheduler finds a waiting job to consider. A review never leaves the machine
  empty while a job is held or parked.
- If a review leaves jobs waiting, at least one of them wouldn't fit even if every job that it may displace
  were rotated out.
- If a review leaves overdue jobs waiting, the one that has waited longest doesn't fit beside the jobs that
  came in from the line less than a stay ago, whatever their importance.
- No job comes in from the line ahead of an overdue one, unless it has waited longer, or as long and is
  earlier in the script. A wait is counted from the job's hold or latest parking.

The kernel, between the steps of any run:
- It and its scheduler use the memory, the stay and the patience in the settings.
- No job is rotated out until a whole stay has passed since it started from a hold.
- The run without control holds and parks nobody.
- It has each job where the scheduler says that it is, and records each move with its tick. It keeps all of
  those moves if it's asked to list them, and otherwise none.
- A held or parked job holds no frames and makes no references.
- A running job is queued once for the processor or the disk, or its page is being read. In each turn on the
  processor, a job makes a reference or finishes. The processor idles only while every running job waits for
  a busy disk.
- If a run gives an outcome, every job has finished.

Pages, sizes and the warning:
- The page tables renumber a job's pages to save space. A page keeps its number, and no other page shares it.
- A page table counts each page that it has loaded once, however often the page is evicted and read back.
- A sample counts just the pages that were recorded in its last `window` intervals.
- For any count that a sample gives, the estimate is the larger of the size and the count until the size
  lapses, and then the count.
- For any figures of the jobs, there's a warning exactly when some job meets the warning's rule, and it has
  the right count and the right worst job.

### Checked as it runs
The proofs rely on these checks, and the program would stop with a panic if one failed:
- A page is loaded only if it's absent, and evicted only if it's resident.
- A job that arrives is new to the scheduler, and a job that's chosen to leave is running.

### Only tested
The proofs don't show that a run ends, that it never panics, or that control makes anything faster. The
following are only tested too.

Waiting:
- No job is starved. **No limit on a wait is proved, even with patience.** On generated mixes, each long job
  has to run again within a fixed time while short jobs keep arriving, which holds only while the machine
  keeps up with them. With patience and a review at every tick, no wait in those mixes may outlast the
  patience by more than about a stay for each long job.
- Reviews happen when they should, and a running job's stay is never renewed. So the rule that importance
  never keeps an overdue job out rests partly on tests.
- When no job is overdue, the one that a review considers next is the most urgent.

Parking:
- An overload is relieved, the right jobs are parked, and no more of them are than it takes.
- An overload can park a job that has just started.

The simulation:
- The kernel records each reference, samples on time with the script's `window`, and passes the count to the
  scheduler. It applies the script's sizes and importances.
- A fault brings its page in, the right page is evicted, the queues keep their order, and the timing is right.
- Each job makes all its references, and the same ones in both runs.
- Sizes and patience change nothing without control, and a patience of 0 changes nothing at all.
- Delaying every arrival changes only the ticks that are printed.

Input and output:
- The script and `--set` are read correctly, and only `--moves` asks the kernel to list its moves.
- The report has the right figures, including `ticks held` and `measured`, and prints them correctly.
- The warning is given the figures of the run with control, including pages used and the largest estimate.
- A run takes no more real memory, and a crowd no more time, than the tests allow.

On generated workloads, with and without sizes, patience and a stream of arrivals, every time, count and
decision has to match a plain tick-by-tick model. On those with no stream or patience, so does the warning.

## Finding your way in the code
| Where | What's there |
|-|-|
| src/main.stet, script.stet and report.stet | The command line, the script reader and the report |
| src/kernel.stet | The simulated machine, whose claims use the terms in kernel_rules.stet |
| src/scheduler.stet | Who sits out, whose claims use the terms in scheduler_rules.stet |
| src/priority.stet, tournament.stet and bracket.stet | The orders of leaving and returning, and how the most urgent job is found |
| src/end_to_end/ | Tests of the whole command, by subject, with their reports in saved/ |
| src/model/ | The tick-by-tick model, the generated workloads, and the tests that use them |
| test/ and slow/ | Scripts that run the built program, on this page's examples and on large inputs |
| NOTES.md | The rules that must always hold, and the finer ones that this page leaves out |
