// 100 frames and a stay of 50, with a job for each (estimate, importance), all started at tick 0.
fn scheduler_with(jobs: [(PageCount, Importance)], patience: Ticks = 0) -> Scheduler {
  var scheduler = Scheduler(100, 50, patience)
  for job, (estimate, importance) in jobs {
    expect scheduler.admit(job, importance, size: 0, now: 0) is none
    scheduler.set_estimate(job, estimate)
  }

  scheduler
}

fn Scheduler.decisions(edit self, now: Ticks) -> Text {
  @review(now).map(move => "{move.action.name} {move.job}").join(", ")
}

test "nobody is parked while the estimates fit exactly" {
  var scheduler = scheduler_with([(60, 1), (40, 1)])
  expect scheduler.decisions(1) == ""
  scheduler.set_estimate(1, 41)
  expect scheduler.decisions(2) == "shed 0"
}

test "a parked job returns when its pages fit, and not before" {
  var scheduler = scheduler_with([(60, 1), (50, 1)])
  expect scheduler.decisions(1) == "shed 0"
  scheduler.set_estimate(1, 41)
  expect scheduler.decisions(2) == ""
  scheduler.set_estimate(1, 40)
  expect scheduler.decisions(3) == "bring_back 0"
}

test "a job that's larger than the memory runs alone" {
  var scheduler = scheduler_with([(300, 1), (200, 1)])
  expect scheduler.decisions(1) == "shed 0"
  scheduler.retire(1)
  expect scheduler.admit(2, 1, size: 0, now: 2) is none
  expect scheduler.decisions(2) == ""
  scheduler.retire(2)
  expect scheduler.decisions(3) == "bring_back 0"
  expect scheduler.decisions(999) == ""
}

test "a job that has returned keeps its place until its stay is over, however it grows" {
  var scheduler = scheduler_with([(60, 1), (50, 1), (10, 9)])
  expect scheduler.decisions(1) == "shed 0"
  scheduler.retire(1)
  expect scheduler.decisions(10) == "bring_back 0"
  scheduler.set_estimate(0, 95)
  var later = copy scheduler
  expect scheduler.decisions(59) == "shed 2"
  expect later.decisions(60) == "shed 0"
}

test "an overload doesn't park a job before its first sample" {
  var scheduler = scheduler_with([(0, 1), (150, 9)])
  expect scheduler.decisions(1) == ""
}

test "a job with no sample is weighed as one page, and makes way for one that has to run alone" {
  var scheduler = scheduler_with([(200, 1), (10, 1), (0, 1)])
  expect scheduler.decisions(0) == "shed 0"
  scheduler.retire(1)
  expect scheduler.decisions(10_000) == ""
  expect scheduler.decisions(10_001) == "rotate_out 2, bring_back 0"
  expect scheduler.decisions(10_050) == ""
  expect scheduler.decisions(10_051) == "rotate_out 0, bring_back 2"
}

test "a job with no sample doesn't make way for one that fits beside it" {
  var scheduler = scheduler_with([(100, 1), (1, 9), (0, 1)])
  expect scheduler.decisions(0) == "shed 0"
  expect scheduler.decisions(1_000_000) == "rotate_out 1, bring_back 0"
}

test "a job with no estimate is passed over only once" {
  scheduler = scheduler_with([(0, 1), (50, 100), (50, 200)])
  waiter = Standing { job: 3, importance: 1000, since: 0, estimate: 50 }
  var shortlist = Heap<Standing>()
  expect scheduler.choose_leavers(waiter, 1000, edit shortlist) == [scheduler.running[1]]
  expect shortlist.into_list() == [scheduler.running[2]]
}

test "a job that finishes while it's parked doesn't return" {
  var scheduler = scheduler_with([(60, 1), (50, 1)])
  expect scheduler.decisions(1) == "shed 0"
  scheduler.retire(0)
  scheduler.retire(1)
  expect scheduler.decisions(2) == ""
}

test "equal jobs are rotated in order" {
  var scheduler = scheduler_with([(60, 1), (60, 1), (60, 1)])
  expect scheduler.decisions(0) == "shed 2, shed 1"
  expect scheduler.decisions(50) == ""
  expect scheduler.decisions(51) == "rotate_out 0, bring_back 1"
  expect scheduler.decisions(100) == ""
  expect scheduler.decisions(101) == "rotate_out 1, bring_back 2"
  expect scheduler.decisions(151) == "rotate_out 2, bring_back 0"
}

test "a job that's three times as important stays three times as long" {
  var scheduler = scheduler_with([(60, 3), (60, 1)])
  expect scheduler.decisions(0) == "shed 1"
  expect scheduler.decisions(150) == ""
  expect scheduler.decisions(151) == "rotate_out 0, bring_back 1"
  expect scheduler.decisions(200) == ""
  expect scheduler.decisions(201) == "rotate_out 1, bring_back 0"
}

test "a huge job gets the machine to itself in the end, and nobody leaves for it in vain" {
  var scheduler = scheduler_with([(200, 1), (50, 1), (25, 1)])
  expect scheduler.decisions(0) == "shed 0"
  expect scheduler.decisions(400) == ""  // It outranks only job 1 so far.
  expect scheduler.decisions(401) == "rotate_out 1, rotate_out 2, bring_back 0"
  expect scheduler.decisions(451) == "rotate_out 0, bring_back 2, bring_back 1"
}

test "a job that would fit doesn't overtake a more urgent one" {
  var scheduler = scheduler_with([(100, 90), (80, 20), (10, 1)])
  expect scheduler.decisions(0) == "shed 2, shed 1"
  scheduler.set_estimate(0, 50)
  expect scheduler.decisions(10) == ""
}

fn Scheduler.holds(
  edit self,
  job: JobId,
  size: JobSize,
  now: Ticks,
  importance: Importance = 1,
) -> Bool {
  @admit(job, importance, size, now) is not none
}

test "an arrival is held unless it fits or has no size, whoever else is waiting" {
  var scheduler = scheduler_with([(60, 1)])
  expect scheduler.holds(1, size: 41, now: 0)
  expect not scheduler.holds(2, size: 40, now: 0)
  scheduler.set_estimate(2, 99)
  expect not scheduler.holds(3, size: 0, now: 0)
}

test "an arrival that's larger than the memory starts only if it would run alone" {
  var scheduler = scheduler_with([(0, 1)])
  expect scheduler.holds(1, size: 101, now: 0)
  scheduler.retire(0)
  expect not scheduler.holds(2, size: 101, now: 0)
}

test "held and parked jobs wait in one line, a held one from its arrival" {
  var scheduler = scheduler_with([(60, 1), (60, 1)])
  expect scheduler.holds(2, size: 60, now: 5)
  expect scheduler.decisions(10) == "shed 1"
  expect scheduler.holds(3, size: 60, now: 15)
  expect scheduler.decisions(55) == ""
  expect scheduler.decisions(56) == "rotate_out 0, start 2"
  expect scheduler.decisions(106) == "rotate_out 2, bring_back 1"
  expect scheduler.decisions(156) == "rotate_out 1, start 3"
}

test "for a stay after its start, a job can be parked by an overload but not rotated out" {
  var scheduler = scheduler_with([(100, 1)])
  expect scheduler.holds(1, size: 10, now: 0)
  scheduler.retire(0)
  expect scheduler.decisions(10) == "start 1"

  var outranked = copy scheduler
  expect outranked.holds(2, size: 100, now: 10, importance: 1000)
  expect outranked.decisions(59) == ""
  expect outranked.decisions(60) == "rotate_out 1, start 2"

  expect not scheduler.holds(2, size: 20, now: 10)
  scheduler.set_estimate(1, 90)
  expect scheduler.decisions(11) == "shed 1"
  scheduler.retire(2)
  expect scheduler.decisions(12) == "bring_back 1"
}

test "a job is overdue once its present wait has lasted the patience" {
  var scheduler = scheduler_with([(60, 1000), (60, 1)], patience: 70)
  expect scheduler.decisions(10) == "shed 1"
  expect scheduler.decisions(79) == ""
  expect scheduler.decisions(80) == "rotate_out 0, bring_back 1"
  expect scheduler.decisions(130) == "rotate_out 1, bring_back 0"
  expect scheduler.decisions(199) == ""
  expect scheduler.decisions(200) == "rotate_out 0, bring_back 1"
}

test "an overload is dealt with first, then the overdue by their waits, and then the others" {
  var scheduler = scheduler_with([(100, 1000)], patience: 20)
  expect scheduler.holds(5, size: 10, now: 0)
  expect scheduler.holds(4, size: 10, now: 1, importance: 9)
  expect scheduler.holds(3, size: 10, now: 1)
  expect scheduler.holds(2, size: 10, now: 2, importance: 99)
  expect not scheduler.holds(1, size: 0, now: 2, importance: 1000)
  scheduler.set_estimate(1, 10)
  expect scheduler.decisions(21) == "shed 0, start 5, start 3, start 4, start 2"
}

test "an overdue job waits for a stay to end, and nobody leaves for it in vain or passes it" {
  var scheduler = scheduler_with([(60, 1), (20, 1000), (100, 9)], patience: 5)
  expect scheduler.decisions(0) == "shed 2"
  expect scheduler.decisions(5) == "rotate_out 0, rotate_out 1, bring_back 2"
  scheduler.set_estimate(2, 45)
  expect not scheduler.holds(3, size: 10, now: 6)

  // Job 1 would fit, and is the more urgent, but job 0 is ahead of it once they're overdue.
  expect scheduler.decisions(10) == ""
  expect scheduler.decisions(54) == ""
  expect scheduler.decisions(55) == "rotate_out 2, bring_back 0, bring_back 1"
}

test "an overdue job doesn't rotate out one that has just started, even in the same review" {
  var scheduler = scheduler_with([(60, 1000)], patience: 5)
  expect scheduler.holds(1, size: 60, now: 0)
  expect scheduler.holds(2, size: 60, now: 0)
  expect scheduler.decisions(5) == "rotate_out 0, start 1"
  expect scheduler.decisions(54) == ""
  expect scheduler.decisions(55) == "rotate_out 1, start 2"
}

test "a heavier job leaves for an overdue one in place of a light one that's in its stay" {
  var scheduler = scheduler_with([(50, 1000), (60, 1)], patience: 5)
  expect scheduler.decisions(0) == "shed 1"
  scheduler.set_estimate(0, 40)
  expect scheduler.decisions(1) == "bring_back 1"
  expect scheduler.holds(2, size: 40, now: 1)
  expect scheduler.decisions(6) == "rotate_out 0, start 2"
}

test "a job with no sample makes way for an overdue one only if that has to run alone" {
  var scheduler = scheduler_with([(10, 9000), (0, 1)], patience: 5)
  var alone = copy scheduler
  expect scheduler.holds(2, size: 100, now: 0) and alone.holds(2, size: 101, now: 0)
  expect scheduler.decisions(5) == "rotate_out 0, start 2"
  expect alone.decisions(5) == "rotate_out 1, rotate_out 0, start 2"
}

type FewPages = Int where 0 <= it <= 12
type LowImportance = Int where 1 <= it <= 2
type FewJobs = List<(FewPages, LowImportance)> where 1 <= it.size <= 4
type AnyJobs = List<(FewPages, Importance)> where 1 <= it.size <= 4
type FewTicks = Int where 1 <= it <= 12

// How the scheduler learns a job's pages.
type Source = by_sample | by_size

fn Scheduler.arrive(
  edit self,
  job: JobId,
  pages: FewPages,
  importance: Importance,
  source: Source,
  now: Ticks,
) {
  match source {
    :by_size => _ = @admit(job, importance, pages, now)
    :by_sample => {
      expect @admit(job, importance, size: 0, now) is none
      @set_estimate(job, pages)
    }
  }
}

type Longest {
  absence: Int = 0,  // since a long job was last running after a review
  wait: Int = 0,     // of any job, since it was held or last parked
}

// The long jobs arrive at tick 0 and never finish. At every tick, a short job arrives that lasts
// for two, and there's a review.
fn longest_in_stream(
  take scheduler: Scheduler,
  long: [(FewPages, Importance)],
  short: [(FewPages, Importance)],
  source: Source,
  ticks: Ticks,
) -> Longest {
  var longest = Longest {}, last_ran = List.filled(long.size, 0)
  for job, (pages, importance) in long { scheduler.arrive(job, pages, importance, source, 0) }

  for now in 0..ticks {
    newcomer = long.size + now
    (pages, importance) = short[now % short.size]
    scheduler.arrive(newcomer, pages, importance, source, now)
    if now >= 2 { scheduler.retire(newcomer - 2) }

    _ = scheduler.review(now)
    for job in 0..long.size {
      if scheduler.running.has(job) { last_ran[job] = now }
      longest.absence = max(longest.absence, now - last_ran[job])
    }

    for _, waiter in scheduler.waiting { longest.wait = max(longest.wait, now - waiter.since) }
  }

  longest
}

// Runs with no patience, and checks that no long job is starved.
fn expect_no_starvation(long: FewJobs, short: FewJobs, source: Source) {
  // One job is at most 24 times as heavy as another. So once a job has been out for 24 rounds of
  // stays, no other can overtake it twice in the next.
  stay = 3
  limit = 25 * long.size * (stay + 1)
  longest = longest_in_stream(Scheduler(10, stay), widened(long), widened(short), source, 2 * limit)
  expect longest.absence <= limit
}

fn widened(jobs: FewJobs) -> List<(FewPages, Importance)> {
  jobs.map(((pages, importance)) => (pages, Importance(importance)))
}

test "every long job gets to run, whatever short jobs keep arriving" (
  long: FewJobs,
  short: FewJobs,
) {
  expect_no_starvation(long, short, :by_sample)
}

// A short job that fits starts at once, ahead of all that wait.
test "every held job starts and gets to run again, whatever sizes keep arriving" (
  long: FewJobs,
  short: FewJobs,
) {
  expect_no_starvation(long, short, :by_size)
}

test "whatever the importance, no wait outlasts the patience by more than a stay for each job" (
  long: AnyJobs,
  short: AnyJobs,
  patience: FewTicks,
  stay: FewTicks,
) {
  // The short jobs that are ahead soon leave by themselves.
  limit = patience + long.size * stay + 2
  scheduler = Scheduler(10, stay, patience)
  expect longest_in_stream(scheduler, long, short, :by_size, 3 * limit).wait <= limit
}
