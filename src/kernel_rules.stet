// What holds between the kernel's steps. Only claims use these terms.
part of kernel

spec fn Kernel.is_sound(self) -> Bool {
  @is_consistent()
    and @obeys_scheduler()
    and @will_fill_empty_machine()
    and @follows_settings()
    and @remembers_return_stays()
    and @remembers_start_stays()
    and @lists_every_move_or_none()
}

spec fn Kernel.lists_every_move_or_none(self) -> Bool {
  if @listed_moves is some(listed) { listed == @moves } else { true }
}

// The kernel has each job where the scheduler says that it is, and only a move keeps one out.
spec fn Kernel.obeys_scheduler(self) -> Bool {
  every job: JobId {
    @place(job) == @scheduler.place(job)
      and (@place(job) is :absent | :running or not @moves.is_empty())
  }
}

spec fn Kernel.place(self, job: JobId) -> Place {
  if job < @tasks.size { @tasks[job].place() } else { :absent }
}

spec fn Task.place(self) -> Place {
  if @activity is :expected | :finished { return :absent }
  if @activity is :held(_) { return :held }
  if @parked_since is none { :running } else { :parked }
}

// The kernel's own tables agree. This also holds partway through a review's moves.
spec fn Kernel.is_consistent(self) -> Bool {
  @only_running_jobs_hold_frames()
    and @queues_match_activities()
    and @has_budgets()
    and (every task in @tasks {
      task.activity is not :expected | :held(_) or task.parked_since is none
    })
    and (@load?.done_at else 0) <= @disk_idle_at
}

spec fn Kernel.only_running_jobs_hold_frames(self) -> Bool {
  every job, task in @tasks { task.place() is :running or @memory.frames_held(job) == 0 }
}

// A running job is queued once for what it needs next, or else its page is being read. A held or
// parked job is in no queue.
spec fn Kernel.queues_match_activities(self) -> Bool {
  every job, task in @tasks {
    @ready.times_queued(job) == Int(task.activity is :computing and task.parked_since is none)
      and @faulted.times_queued(job)
        == Int(task.activity is :faulted(_) and task.parked_since is none)
      and @arrivals.items().count(arrival => arrival.job == job) == Int(task.activity is :expected)
      and (@load is some(load) and load.job == job) == (task.activity is :loading)
  }
}

// A job that's ready may make at least one reference before its next sample, and in its slice.
spec fn Kernel.has_budgets(self) -> Bool {
  every task in @tasks {
    task.until_sample > 0
      and (task.slice_left > 0 or task.activity is not :computing or task.parked_since is not none)
  }
}

spec fn has_advanced(before: Kernel, later: Kernel, job: JobId) -> Bool {
  job < before.tasks.size
    and job < later.tasks.size
    and (later.has_finished(job)
      or later.tasks[job].outcome.references > before.tasks[job].outcome.references)
}

// Each job takes up where it left off, except that a held one may have started.
spec fn keeps_activities(before: Kernel, later: Kernel) -> Bool {
  every job, task in before.tasks {
    job < later.tasks.size
      and (later.tasks[job].activity == task.activity
        or (task.activity is :held(_) and later.tasks[job].activity is :computing))
  }
}

spec fn Kernel.follows_settings(self) -> Bool {
  @memory.size == @settings.memory
    and @scheduler.memory == @settings.memory
    and @scheduler.stay == @settings.minimum_stay()
    and @scheduler.patience == @settings.patience
}

spec fn records_moves(before: Kernel, later: Kernel) -> Bool {
  if not before.moves.is_prefix_of(later.moves) { return false }
  added = later.moves[before.moves.size..]
  (every move in added { move.tick == later.now }) and every job: JobId {
    place_after(added, job, before.place(job)) == later.place(job)
  }
}

spec fn records_holds(before: Kernel, later: Kernel) -> Bool {
  before.moves.is_prefix_of(later.moves) and every at in before.moves.size..later.moves.size {
    later.moves[at].action is :hold and later.moves[at].tick == later.now
  }
}

// No stay has been cut short, and the scheduler knows of each one that's under way.
spec fn Kernel.remembers_return_stays(self) -> Bool {
  respects_return_stays(@moves, @scheduler.stay) and every move in @moves {
    if move.action is :bring_back and @now < move.tick + @scheduler.stay {
      @has_finished(move.job)
        or (@scheduler.running.get(move.job) is some(standing)
          and standing.last_move == :bring_back
          and standing.since == move.tick)
    }
  }
}

// No job was rotated out too soon after its start, and whenever one that was held is running, the
// scheduler knows that it was let in.
spec fn Kernel.remembers_start_stays(self) -> Bool {
  respects_start_stays(@moves, @scheduler.stay) and every move in @moves {
    if move.action is :start {
      move.tick <= @now
        and move.job < @tasks.size
        and @tasks[move.job].activity is not :expected
        and if @scheduler.running.get(move.job) is some(standing) {
          standing.last_move is some(:start | :bring_back) and standing.since >= move.tick
        } else {
          true
        }
    }
  }
}

spec fn Kernel.has_finished(self, job: JobId) -> Bool {
  job < @tasks.size and @tasks[job].activity is :finished
}

// If the last running job finishes while another waits, a review follows.
spec fn Kernel.will_fill_empty_machine(self) -> Bool {
  @scheduler.waiting.is_empty() or not @scheduler.running.is_empty() or @is_review_due
}

spec fn Kernel.has_ended(self) -> Bool {
  @ready.is_empty() and @next_event() is none and (@moves.is_empty() or not @is_review_due)
}

// These three say that there's nothing more of one kind to do at this tick.

spec fn Kernel.no_arrival_is_due(self) -> Bool {
  @arrivals.items().is_empty() or @now < @arrivals.items()[0].tick
}

spec fn Kernel.no_load_is_done(self) -> Bool {
  if @load is some(load) { @now < load.done_at } else { true }
}

spec fn Kernel.no_load_can_start(self) -> Bool { @faulted.is_empty() or @now < @disk_idle_at }
