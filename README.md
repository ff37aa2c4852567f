# Who Sits Out

When too many jobs run at once, they steal one another's memory, and the machine does nothing but
page. `sitout` runs scripted page references on a simulated kernel twice: as they come, and under a
medium-term scheduler that estimates each job's working set, parks whole jobs and rotates them back
in. Then it compares the completion times.

```
stet build -o tmp/sitout
tmp/sitout examples/terrain.jobs
```
```
ticks to complete  without control  with control  speedup  times parked  ticks out
flood-map               30,377,316       402,118   75.54x             0          0
hillshade               30,427,082       664,883   45.76x             2    220,437
contours                30,318,754       825,655   36.72x             3    491,208
viewshed                30,259,001       848,255   35.67x             3    550,595
slope                   30,255,029       640,708   47.22x             3    328,676
thumbnail                   27,505        56,934    0.48x             0          0

whole machine      without control  with control
mean completion         25,277,448       573,092
all done at tick        30,427,082       848,255
page faults                514,497         2,743
pages written out           91,463           303
processor busy                2.4%         86.4%
```
A job's time runs from its arrival to its finish. Control doesn't help everyone: the thumbnail used
to have the processor to itself, while the others queued for the disk. If jobs keep arriving at a busy
machine, control can be far slower than none (see A stream of arrivals).

A run begins at its earliest arrival, so arrivals can be copied from a log. "Processor busy" is measured from
that tick, which also counts as the last review, and later idle time counts. The ticks of moves and "all done
at tick" are on the script's clock.

`--moves` also lists each decision, and `--set` overrides one of the script's settings:
```
tmp/sitout examples/terrain.jobs --moves --set memory=192 --set stay=50000
```
With no file, it reads standard input. It exits with 1 if the script can't be run, with 2 for a wrong
option or a file that can't be read, and with 3 if the report can't be written.

## Sizes
A job with no size starts at once, so arrivals can swamp the machine before they're sampled. If you know
roughly how many pages a job needs, say so on its line. These are the jobs of examples/sizes.jobs:
```
job dem size 200
job slope size 100
job thumb arrives 500 size 56
```
In 256 frames, slope doesn't fit beside dem, but thumb does. With `--moves`, the report begins:
```
  tick  job    move     its pages  running pages
     0  slope  held           100     200 of 256
33,258  slope  started        100     100 of 256

ticks to complete  without control  with control  speedup  times parked  ticks out  ticks held  size  measured
dem                         40,218        33,258    1.21x             0          0           0   200       200
slope                       17,817        43,258    0.41x             0          0      33,258   100       100
thumb                        9,434         6,634    1.42x             0          0           0    56        56
```
The last three columns appear if any job has a size. `measured` is the largest count that any of the job's
samples gave, or 0 if it had none, so use it to correct the size. It can't exceed `sample` × `window`. A
hold counts toward the completion time, but not toward `times parked` or `ticks out`.

A size is from 0 to 4294967295 pages, may exceed `memory`, and is 0 for none. The setting `size` gives it
for the jobs that don't. `--set size=N` overrides that setting, but never a job's own, even `size 0`.
Sizes never change the run without control. With control:
- A job's size is its estimate from its arrival. After a sample, its estimate is the larger of its size and
  the count, until the size *lapses* at its sample number `window`. From that sample on, it's the count
  alone. A size above `sample` × `window` never lapses, since no sample could confirm it.
- An arriving job starts at once if its size fits beside the running jobs' estimates, or none is running,
  even if others wait. Otherwise it's *held*, with no frames. Arrivals at one tick are judged in script
  order, before a read that ends then and before any review. A hold prompts no review.
- Held and parked jobs wait in one line, a held one from its arrival. When it comes in, it *starts*. For
  `stay` ticks it then can't be rotated out, but an overload may park it, so understating a size doesn't
  buy a safe place.

**A wrong size can cost time, and even true ones don't always beat the run without control.** With
`size 57`, thumb is held and takes 36,125 ticks. And with the true sizes above, mean completion is 27,717
with control and 22,490 without. They help most with a stream of arrivals.

## A stream of arrivals
**If jobs keep arriving at a busy machine, control can be far slower than none.** A job with no size starts at
once, so a stream of them can outrun the machine, and with no patience a light job may then be out until the
arrivals stop. Control can itself start such a backlog, since returns fill the memory that the next arrival
needs. Take one job that sweeps 250 pages 3,000 times, and 300 jobs that arrive 12,000 ticks apart and each
sweep 100 pages 50 times. Mean completion is 29,372 without control and 3,029,274 with it. True sizes cut
that to 213,970.

## Patience
Importance can keep a job out for as long as its rival runs. In examples/patience.jobs, with
`--set patience=0`, a job of 250 pages sits out 4,961,800 ticks in one stretch beside one of 10 pages and
importance 1000. The script's `patience 200000` caps that wait. With `--moves`, the report begins:
```
   tick  job     move         its pages  running pages
 40,512  mosaic  parked             250      10 of 256
240,512  watch   rotated out         10       0 of 256
240,512  mosaic  returned           250     250 of 256
343,411  mosaic  rotated out        250       0 of 256
343,411  watch   returned            10      10 of 256
```
Now mosaic is done in 927,811 ticks instead of 5,264,411, and watch takes 6% longer.

- A held or parked job is *overdue* once its present wait has lasted `patience` ticks. Earlier waits don't
  count, and becoming overdue prompts no review.
- At the next review, after any overload is dealt with, overdue jobs go first, ahead of more urgent ones.
  The longest wait goes first, and of equals the earlier in the script.
- If an overdue job doesn't fit, running jobs are rotated out until it fits or would run alone, however
  important they are. As always, the lightest go first, and one is spared if the others free enough.
- Patience never changes the run without control.

**A short patience costs the important jobs time.** In examples/terrain.jobs, `--set patience=1` takes
flood-map from 402,118 ticks to 798,429.

**Patience doesn't cut a stay short, so a wait can outlast it.** A job that returned or started less than
`stay` ticks ago isn't rotated out. If an overdue job doesn't fit beside such jobs, it waits for a review
at which it does, and the whole line waits behind it. Each overdue job that's ahead can add another stay.
So for a tight cap, lower `stay` too.

**But too low a `stay` brings the thrashing back, and no warning appears.** It isn't enough for a stay to be
much longer than one job takes to page in, since all the running jobs share the disk. **Keep `stay` at least
4 × `memory` × `disk`**, which is half its default. Take 40 jobs that each sweep 100 pages 100,000 times, with
`memory 2000` and `patience 20000`. Job number i has importance 1 + (i mod 7) × 100, and one job alone pages
in within 5,000 ticks.

| `stay` | As a multiple of `memory` × `disk` | Mean completion |
|-|-|-|
| 800,000 (the default) | 8 | 454,959,898 |
| 400,000 | 4 | 526,149,997 |
| 200,000 | 2 | 756,155,165 |
| 100,000 | 1 | 6,767,994,927 |
| 20,000 | 0.2 | 19,765,149,843 |
| Without control | | 19,999,999,026 |

The rule of thumb was measured on nine more workloads with that patience, which had 6 to 200 jobs, 256 to
8,000 frames and a `disk` of 10 to 200. At 4, mean completion was at most 26% longer than with the default
stay, and at 2 up to 2.2 times as long. Jobs that wrote all their pages gained almost nothing at 1.5.

## The warning
Control can't relieve thrashing that its estimates miss. If that seems to have happened, the report ends
like this, and the exit code is still 0:
```
Warning: 4 of 4 jobs thrashed with too low an estimate.
Worst is t0: pages used 5,000, largest estimate 1,600, faults 200,000.
Try a sample that makes sample x window about one pass over its pages.
```
Those are four jobs that each sweep 5,000 pages 40 times in 10,000 frames. With `--set sample=625`, they're
all done 17 times sooner.

Each job is judged by the run with control alone, with the settings in force after `--set`. Its *pages
used* are the different pages that it referred to, and for random references those actually drawn. Its
*largest estimate* is the largest count that any of its samples gave (0 if it had none), or its size if
that's larger and never lapsed in the run. It's counted if both of these are true:
- It *thrashed*: its faults minus its pages used, times `disk`, is more than its references. That is,
  reading pages back in took longer than its computing. Faults after a return count too.
- Its estimate was *too low*: its largest estimate is below its pages used, and also below `memory`.

The worst is the counted job with the most faults, or of equals the earliest in the script.

This is a hint by one simple rule, and it isn't always right. Another `sample` may not help, and the lack
of a warning doesn't show that the estimates were good.

## Scripts
```
memory 100                     # Settings come first.

job slope importance 3         # Importance is 1 unless it's given.
  repeat 200                   # Repeats can nest.
    read 0-59 75               # Pages 0 to 59 in order, and then page 75
    write 20 among 60-69       # 20 pages, each drawn at random
  end

job shade arrives 5000         # A job arrives at tick 0 unless it says so.
  read 30000 among 0-79

job relief size 40             # Size, importance and arrives may come in any order.
  read 5000 among 0-39
```
A `#` starts a comment only at the start of a word. So `tile#7` is an ordinary name, and `read 0-9#sheet` is
refused.

Each job has its own pages, with 32-bit numbers. Only the pages that it touches take real memory: a few
bytes each if they're neighbors, or a few hundred if they're far apart, and some 30 more while they have a
frame. A longer run takes no more, unless `--moves` has to list its moves.

| Setting | Default | Meaning |
|-|-|-|
| `memory` | 256 | Frames in the machine |
| `disk` | 50 | Ticks to read or write a page. A reference takes one tick. |
| `slice` | 100 | References in one turn on the processor |
| `sample` | 200 | A job's own references between samples of its reference bits |
| `window` | 8 | Samples for which a page counts as used lately, from 1 to 8 |
| `review` | 2000 | Ticks after a review before a sample prompts the next |
| `stay` | 8 × memory × disk | Ticks for which a job that has returned keeps its place, and one that was held isn't rotated out |
| `seed` | 1 | For random references |
| `size` | 0 | Pages, for the jobs that give no size of their own. 0 means none. |
| `patience` | 0 | Ticks of waiting after which a held or parked job is overdue. 0 means no limit. |

A sample can't count more than `sample` × `window` pages, so **raise `sample` for large jobs**, until that
product covers a pass over their pages, or give their sizes. `stay` should be at least 4 × `memory` × `disk`
(see Patience).

The default `sample` doesn't grow with the memory, so by default no sample counts over 1,600 pages. A longer
one has a cost too, since it finds an overload later: 2,000 jobs of 100 pages in 100,000 frames are 23 times
slower with `sample 12500`.

## How it works
The kernel has one round-robin processor, one paging disk, and a clock that replaces any job's pages.
Every page has a byte of history, which a reference marks and each sample shifts. A job's estimate is
the number of its pages whose history isn't zero, or its size if that's larger and hasn't lapsed. A job
*fits* if its estimate plus the running jobs' estimates is at most the memory, however many frames are free.

A job's *weight* is its importance divided by its estimate, and a held or parked job's *urgency* is its
weight times its time out. A job with no size and no sample yet is weighed as one page. At a review, which
a sample or a finished job prompts:
1. If the running jobs' estimates exceed the memory, the lightest are parked. A parked job gives up
   all its frames, and its dirty pages are written out.
2. Any overdue jobs come in, as Patience describes. If one can't, the review ends.
3. The most urgent waiting job starts or returns if it fits. If it doesn't, it may displace jobs whose
   weight times `stay` is below its urgency. This repeats until one can't come in.

So with no patience, of two equal-sized jobs that can't share the machine, one that's three times as
important stays in three times as long.

It simulates about 200 million references a second in sweeps, half that at random, and 15 million if they
all fault or are scattered over a large memory. A review may look through the running jobs, and each move
takes up to a microsecond or two. These times are for 10,000 jobs that each sweep 100 pages 100 times, with
`memory 100000`, on a shared machine whose speed varied:

| Importances | Settings | Times parked | Seconds |
|-|-|-|-|
| Seven | The default stay | 9,000 | 8 to 11 |
| Seven | `stay 100000`, `patience 200000` | 19 million | 33 to 42 |
| Seven | `stay 100000` | 33 million | 39 to 51 |
| All different | `stay 100000` | 39 million | 91 to 137 |

**So a crowd is still slow if it thrashes under too low a stay,** and slowest if its jobs all differ in
importance or estimate. slow/crowds.sh runs the middle two, and isn't part of `stet test`.

## What's proved, and what's tested
Proved of the scheduler, for any estimates that it's given:
- An arriving job is held exactly when it has a size, and would neither fit nor run alone. Held or not,
  its size is its estimate.
- If a review starts a job or brings one back, then at its end the running jobs' estimates fit in the
  memory, or that job is alone. A job keeps its estimate and its importance while it waits, and when it
  comes in.
- A review loses no job and makes none up, and no job is both running and waiting. An arrival, a sample
  or a finish changes no other job's place, estimate or stay.
- A review never leaves the machine empty while a job is held or parked.
- If a review leaves jobs waiting, at least one of them has no room. It wouldn't fit even if every job
  that it may displace were rotated out. That this is the most urgent one, when none is overdue, is only
  tested.
- If a review leaves overdue jobs waiting, the one that has waited longest doesn't fit beside the jobs
  that came in from the line less than a stay ago. Their importance doesn't come into it.
- No job comes in from the line ahead of an overdue one, unless it has waited longer, or as long and is
  earlier in the script. A wait is counted from the job's hold or latest parking.

Those rules are about one decision at a time, so **no limit on a wait is proved, even with patience**. It's
only tested that reviews happen when they should, and that a running job's stay is never renewed. So the
rule that importance never keeps an overdue job out rests partly on tests.

Proved of the kernel, between the steps of any run (src/kernel_rules.stet):
- It and its scheduler use the memory, the stay and the patience in the settings. Reading those from the
  script and `--set` is only tested.
- No job is parked until a whole stay has passed since it returned, or rotated out until one has passed
  since it started from a hold. The run without control holds and parks nobody.
- It has each job where the scheduler says that it is, and records each move with its tick. It keeps
  all of those moves if it's asked to list them, and otherwise none. That only `--moves` asks is only tested.
- A held or parked job holds no frames and makes no references.
- A running job is queued once for the processor or the disk, or its page is being read. In each turn on
  the processor, a job makes a reference or finishes. The processor idles only while every running job
  waits for a busy disk. The order within the queues is only tested.
- If a run gives an outcome, every job has finished. That each made all its references is only tested.

Proved of the memory and the histories:
- Free frames and the page tables' resident pages always add up to the machine's memory exactly.
- Each frame is either free, once, or holds one resident page of one job. No page has two frames.
- The tables renumber a job's pages to save space. A page keeps its number, and no other page shares it.
- A sample counts just the pages that were recorded in its last `window` intervals. That the kernel uses
  the script's `window`, records each reference, samples on time and passes the count to the scheduler
  is only tested.

Proved of sizes, for any count that a sample gives: the estimate is the larger of the size and the count
until the size lapses by the rule above, and then the count. That the kernel applies this to the script's
sizes is only tested. So are `ticks held` and `measured`, that an overload can park a job that has just
started, and that sizes change no time or count without control.

Proved of the warning, for any figures that it's given:
- There is one exactly when some job meets the rule above, and it has the right count and the right worst
  job. That the figures are those of the run with control, and how they're printed, is only tested.
- A page table counts each page that it has loaded once, however often the page is evicted and read back.
  That this count is the job's pages used is only tested, as is its largest estimate.

The proofs don't show that a run ends, that it never panics, or that control makes anything faster. They
rely on these checks, which are made as it runs: a page is loaded only if it's absent and evicted only if
it's resident, a job that arrives is new to the scheduler, a job that's chosen to leave is running, and
one that's chosen to come in is waiting. So is the job that's found to be the most urgent, and one is found
whenever any job waits.

Also only tested:
- That an overload is relieved, who is parked, and that no more are than it takes.
- That the scheduler gets the script's importance, and that patience changes nothing when it's 0 or
  without control.
- That a fault brings its page in, which page is evicted, the timing, and that both runs make the same
  references.
- The script reader and the report.
- How much real memory and time a run takes.
- That delaying every arrival changes only the ticks that are printed.

On generated workloads, with and without sizes, patience and a stream of arrivals, every time, count and
decision has to match a plain tick-by-tick model (src/model/). On those with no stream or patience,
so does the warning's text.

Starvation is only tested too. On generated mixes, each long job, held or parked, has to run again within
a fixed time while short jobs keep arriving. That holds only while the machine keeps up with them. If a
backlog keeps growing, a light job can be out until the arrivals stop. With patience and a
review at every tick, no wait in those mixes may outlast it by more than about a stay for each long job,
whatever their importance.
