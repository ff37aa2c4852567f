// Who goes out first, and who comes back first.
//
// A job's weight is its importance for each page that it needs, and a waiting job's urgency is its
// weight times its time out. These fractions are compared exactly, by cross-multiplying.
import ./decisions { Action }
import ./pages { JobId, PageCount, Ticks }
import ./workload { Importance }

// A job as the scheduler sees it. `since` is the tick of its last move, or else of its arrival.
pub data Standing {
  job: JobId,
  importance: Importance,
  since: Ticks,
  estimate: PageCount = 0,  // With no size, this is 0 until the job's first sample.
  last_move: Action? = none,
}

// A job with no estimate yet is weighed as the smallest that it could be. At 0 pages nobody would
// ever outrank it, and a stream of short jobs could keep out one that has to run alone.
fn weighed_pages(standing: Standing) -> PageCount { max(standing.estimate, 1) }

// The lighter job leaves first. Of equals, it's the one that's been in longer, or the later job.
pub fn leaves_before(a: Standing, b: Standing) -> Bool {
  (i128(a.importance) * weighed_pages(b), a.since, b.job)
    < (i128(b.importance) * weighed_pages(a), b.since, a.job)
}

// The more urgent job returns first. Of equals, it's the one that's been out longer, or the earlier
// job.
pub fn returns_before(a: Standing, b: Standing, now: Ticks) -> Bool {
  (scaled_urgency(b, now - b.since, a), a.since, a.job)
    < (scaled_urgency(a, now - a.since, b), b.since, b.job)
}

// The last tick at which the leader still returns before its rival, given that it does now.
pub fn leads_until(leader: Standing, rival: Standing, now: Ticks) -> Ticks {
  loss_per_tick = scaled_urgency(rival, 1, leader) - scaled_urgency(leader, 1, rival)
  if loss_per_tick <= 0 { return Int.max_value() }

  // The lighter job can lead only by having been out as long or longer, so it wins a tie too.
  lead = scaled_urgency(leader, now - leader.since, rival)
    - scaled_urgency(rival, now - rival.since, leader)
  Ticks(min(now + lead / loss_per_tick, Int.max_value()))
}

// A job's present wait. Waits are ordered from the longest, and of equals the earlier job is first.
// Overdue jobs come in in this order, and so do any that have the same importance and estimate.
pub data Wait { since: Ticks, job: JobId }

pub Wait is Ordered

pub fn wait_of(waiter: Standing) -> Wait { Wait { since: waiter.since, job: waiter.job } }

// A running job defends its place with the urgency that it would have after one stay out.
pub fn outranks(waiter: Standing, running: Standing, now: Ticks, stay: Ticks) -> Bool {
  claim result
    == (waiter.importance * (now - waiter.since) * max(running.estimate, 1)
      > running.importance * stay * max(waiter.estimate, 1))

  scaled_urgency(waiter, now - waiter.since, running) > scaled_urgency(running, stay, waiter)
}

// A job's urgency after some time out, times its own pages and its rival's. Multiplying the two
// small factors first leaves only one wide multiplication.
fn scaled_urgency(job: Standing, ticks_out: Int, rival: Standing) -> i128 {
  factor = u64(job.importance) * u64(weighed_pages(rival))
  i128(factor) * ticks_out
}

// Usually only a few have to go, so a heap is much cheaper than a sort.
pub fn lightest_first(take candidates: List<Standing>) -> Heap<Standing> {
  claim is_permutation(result.items(), old candidates)
  claim result.items().sum(job => job.estimate) == (old candidates).sum(job => job.estimate)

  Heap.of(candidates, leaves_before)
}

// Takes out the lightest jobs that free `needed` pages between them, or all if that's too few.
// The rest stay in the heap.
pub fn choose_to_park(edit by_weight: Heap<Standing>, needed: Int) -> List<Standing> {
  spec candidates = (old by_weight).items()
  claim every job in result { candidates.has(job) }
  claim if candidates.sum(job => job.estimate) >= needed {
    result.sum(job => job.estimate) >= needed
  } else {
    result.size == candidates.size
  }

  var lightest = List<Standing>(), surplus = -needed
  while surplus < 0 and by_weight.pop(leaves_before) is some(job) {
    invariant is_permutation(lightest + by_weight.items(), candidates)

    // `surplus` is how many more pages these jobs free than are needed.
    invariant surplus == lightest.sum(light => light.estimate) - needed

    surplus += job.estimate
    lightest.push(job)
  }

  // The last job may free so much that some of the earlier ones can stay after all.
  var chosen = List<Standing>()
  spec has_enough = surplus >= 0
  for at, job in reverse lightest {
    invariant surplus
      == lightest[..at].sum(light => light.estimate) + chosen.sum(light => light.estimate) - needed
    invariant if has_enough {
      surplus >= 0
    } else {
      surplus < 0 and chosen.size == lightest.size - at
    }

    if job.estimate <= surplus {
      surplus -= job.estimate
      by_weight.push(job, leaves_before)
    } else {
      chosen.push(job)
    }
  }

  chosen.reversed()
}

// The position of the job that would be the last to leave.
pub fn find_heaviest(jobs: [Standing]) -> Size? {
  if jobs.is_empty() { return none }
  var heaviest = 0
  for at in 1..jobs.size {
    if leaves_before(jobs[heaviest], jobs[at]) { heaviest = at }
  }

  heaviest
}
