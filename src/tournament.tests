import random

// Small numbers make many ties, and large ones test the arithmetic.
test "it finds the same job as a search, as time passes and jobs come and go" (seed: Int) {
  var rng = random.new(seed), tournament = Tournament(), waiting = Map<JobId, Standing>(), now = 0
  (jobs, longest_pause) = (rng.between(1, 40), 1 << rng.between(1, 54))
  most = (1 << rng.between(1, 32)) - 1
  for _ in 0..300 {
    job = rng.below(jobs)
    if rng.chance(0.5) {
      now += rng.below(longest_pause)
    } else if waiting.swap_remove(job) is some(leaver) {
      tournament.remove(leaver)
    } else {
      waiter = Standing {
        job,
        importance: rng.between(1, most),
        since: now,
        estimate: rng.between(0, most),
      }

      waiting[job] = waiter
      tournament.add(waiter)
    }

    if rng.chance(0.3) { continue }  // Several changes may come between two reviews.
    line = waiting.values()
    first = line.first_where(a => line.all(b => a == b or priority.returns_before(a, b, now)))
    expect tournament.most_urgent(now) == first?.job
  }
}
