// The terms of the scheduler's claims. They call none of the code that they judge.
part of scheduler

// Where the jobs are.

pub spec fn Scheduler.place(self, job: JobId) -> Place {
  if @running.has(job) { return :running }
  standing = @waiting.get(job) else return :absent
  if standing.last_move == :hold { :held } else { :parked }
}

spec fn Scheduler.standing(self, job: JobId) -> Standing? {
  @running.get(job) else @waiting.get(job)
}

spec fn Scheduler.fits_or_is_alone(self) -> Bool {
  @running.values().sum(standing => standing.estimate) <= @memory or @running.size <= 1
}

spec fn keeps_jobs(before: Scheduler, after: Scheduler) -> Bool {
  every job: JobId {
    after.standing(job)?.estimate == before.standing(job)?.estimate
      and after.standing(job)?.importance == before.standing(job)?.importance
  }
}

// Every other job has the place, the estimate and the stay that it had.
spec fn leaves_others_alone(before: Scheduler, after: Scheduler, job: JobId) -> Bool {
  every other: JobId {
    if other != job {
      after.running.get(other) == before.running.get(other)
        and after.waiting.get(other) == before.waiting.get(other)
    }
  }
}

spec fn holds_nobody_new(before: Scheduler, after: Scheduler) -> Bool {
  every job: JobId { after.place(job) is not :held or before.place(job) is :held }
}

// Stays, of which there are two kinds. A return stay begins when a parked job returns, and nothing
// parks the job during it. A start stay begins when a held job starts, and only keeps the job from
// being rotated out, so an overload may still park it.

spec fn Scheduler.is_in_return_stay(self, job: JobId, now: Ticks) -> Bool {
  @running.get(job) is some(standing)
    and standing.last_move == :bring_back
    and now < standing.since + @stay
}

spec fn Scheduler.is_in_any_stay(self, standing: Standing, now: Ticks) -> Bool {
  standing.last_move is some(:start | :bring_back) and now < standing.since + @stay
}

// Each job in a return stay is just as it was.
spec fn keeps_return_stays(before: Scheduler, after: Scheduler, now: Ticks) -> Bool {
  every job: JobId {
    if before.is_in_return_stay(job, now) { after.running.get(job) == before.running.get(job) }
  }
}

// Each job in a stay of either kind is still running.
spec fn keeps_all_stays(before: Scheduler, after: Scheduler, now: Ticks) -> Bool {
  every job: JobId {
    if before.running.get(job) is some(standing) and before.is_in_any_stay(standing, now) {
      after.running.has(job)
    }
  }
}

spec fn returns_begin_stays(after: Scheduler, moves: [Move], now: Ticks) -> Bool {
  every move in moves {
    if move.action is :bring_back {
      after.running.get(move.job) is some(standing)
        and standing.last_move == :bring_back
        and standing.since == now
    }
  }
}

// Each running job is as it was, or else is marked as let in at this tick.
spec fn dates_entries(before: Scheduler, after: Scheduler, now: Ticks) -> Bool {
  every job: JobId {
    if after.running.get(job) is some(standing) and before.running.get(job) != standing {
      standing.last_move is some(:start | :bring_back) and standing.since == now
    }
  }
}

// The line, and who may be kept in it.

// The waiter doesn't fit beside the jobs that were let in less than a stay ago, or, unless it's
// overdue, that it doesn't outrank yet.
spec fn Scheduler.is_kept_out(self, waiter: Standing, now: Ticks) -> Bool {
  keepers = @running.values().filter(standing => @is_safe_from(standing, waiter, now))
  not keepers.is_empty() and keepers.sum(standing => standing.estimate) + waiter.estimate > @memory
}

// The running job needn't make way for the waiter. Time ends both reasons, for every job.
spec fn Scheduler.is_safe_from(self, standing: Standing, waiter: Standing, now: Ticks) -> Bool {
  @is_in_any_stay(standing, now)
    or (not @is_out_too_long(waiter, now)
      and waiter.importance * (now - waiter.since) * max(standing.estimate, 1)
        <= standing.importance * @stay * max(waiter.estimate, 1))
}

spec fn Scheduler.is_out_too_long(self, waiter: Standing, now: Ticks) -> Bool {
  @patience != 0 and waiter.since + @patience <= now
}

spec fn has_waited_longer(a: Standing, b: Standing) -> Bool {
  a.since < b.since or (a.since == b.since and a.job < b.job)
}

spec fn Scheduler.has_longest_wait(self, waiter: Standing) -> Bool {
  every _, other in @waiting { not has_waited_longer(other, waiter) }
}

// If this move lets a job in, that job was waiting already, and for longer than the waiter.
spec fn may_precede(move: Move, waiter: Standing, before: Scheduler) -> Bool {
  move.action is not :start | :bring_back
    or (before.waiting.get(move.job) is some(entrant) and has_waited_longer(entrant, waiter))
}

// No job came in wrongly ahead of an overdue one that's still waiting.
spec fn passes_no_overdue(before: Scheduler, after: Scheduler, moves: [Move], now: Ticks) -> Bool {
  every job: JobId {
    if after.waiting.get(job) is some(waiter) and before.is_out_too_long(waiter, now) {
      every move in moves { may_precede(move, waiter, before) }
    }
  }
}

// Nor did one come in wrongly ahead of an overdue one that came in too.
spec fn lets_overdue_in_first(before: Scheduler, moves: [Move], now: Ticks) -> Bool {
  every later in 0..moves.size {
    if moves[later].action is :start | :bring_back
        and before.waiting.get(moves[later].job) is some(waiter)
        and before.is_out_too_long(waiter, now) {
      every earlier in 0..later { may_precede(moves[earlier], waiter, before) }
    }
  }
}

// Each waiting job is as it was, or else was running, and begins a new wait at this tick.
spec fn dates_waits(before: Scheduler, after: Scheduler, now: Ticks) -> Bool {
  every job: JobId {
    if after.waiting.get(job) is some(waiter) and before.waiting.get(job) != waiter {
      before.running.has(job) and waiter.since == now
    }
  }
}

// The moves of one review.

// A review holds nobody, starts only the held, and rotates out only those whose stay is over.
spec fn is_timely(move: Move, before: Scheduler, now: Ticks) -> Bool {
  match move.action {
    :hold => false
    :start => before.place(move.job) is :held
    :rotate_out =>
      before.running.get(move.job) is some(standing) and not before.is_in_any_stay(standing, now)
    :shed | :bring_back => true
  }
}

// All that has happened is that some jobs were parked, and none of them during a stay.
spec fn only_parks_fairly(
  before: Scheduler,
  after: Scheduler,
  moves_before: [Move],
  moves: [Move],
  now: Ticks,
) -> Bool {
  keeps_return_stays(before, after, now)
    and keeps_jobs(before, after)
    and holds_nobody_new(before, after)
    and (every job: JobId {
      not after.running.has(job) or after.running.get(job) == before.running.get(job)
    })
    and after.demand <= before.demand
    and after.running.size <= before.running.size
    and moves_before.is_prefix_of(moves)
    and every at in moves_before.size..moves.size {
      moves[at].action is :shed | :rotate_out
        and not before.is_in_return_stay(moves[at].job, now)
        and is_timely(moves[at], before, now)
    }
}

// Each move has the right tick, and its job's estimate.
spec fn describes(moves: [Move], scheduler: Scheduler, now: Ticks) -> Bool {
  every move in moves {
    move.tick == now and scheduler.standing(move.job)?.estimate == move.estimate
  }
}

// If the moves told the truth before, they still do.
spec fn keeps_moves_true(
  before: Scheduler,
  after: Scheduler,
  moves_before: [Move],
  moves: [Move],
  now: Ticks,
) -> Bool {
  (not describes(moves_before, before, now) or describes(moves, after, now)) and every job: JobId {
    every start: Place {
      if place_after(moves_before, job, start) == before.place(job) {
        place_after(moves, job, start) == after.place(job)
      }
    }
  }
}
