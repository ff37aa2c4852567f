// A queue of jobs, from which any job can be removed without a search.
//
// A removed job's entry stays where it is, and is dropped when it reaches the front.
import ./pages { JobId }

// An entry is stale if its job has been removed since it was queued.
type Entry { job: JobId, removals: Int }

pub type JobQueue {
  entries: Deque<Entry> = Deque(),
  removals: List<Int>,  // how often each job has been removed
}
  claim every entry in @entries.items() {
    entry.job < @removals.size and entry.removals <= @removals[entry.job]
  }
  claim if @entries.items().first() is some(entry) { is_live(entry, @removals) }

fn is_live(entry: Entry, removals: [Int]) -> Bool { removals.get(entry.job) == entry.removals }

pub spec fn JobQueue.times_queued(self, job: Int) -> Int {
  live_entries(@entries.items(), @removals, job)
}

spec fn live_entries(entries: [Entry], removals: [Int], job: Int) -> Int {
  entries.count(entry => entry.job == job and removals.get(job) == entry.removals)
}

pub spec fn JobQueue.first(self) -> JobId? { @entries.items().first()?.job }

pub fn JobQueue.new(jobs: Size) -> JobQueue {
  claim every job: JobId { result.times_queued(job) == 0 }

  JobQueue { removals: List.filled(jobs, 0) }
}

pub fn JobQueue.is_empty(self) -> Bool {
  claim if @first() is some(job) { not result and @times_queued(job) > 0 } else { result }
  claim if result {
    every job: JobId { @times_queued(job) == 0 }
  }

  @entries.is_empty()
}

pub fn JobQueue.push_back(edit self, job: JobId) {
  claim every other: JobId {
    @times_queued(other) == (old self).times_queued(other) + Int(other == job)
  }

  @entries.push_back(Entry { job, removals: @removals[job] })
}

pub fn JobQueue.push_front(edit self, job: JobId) {
  claim every other: JobId {
    @times_queued(other) == (old self).times_queued(other) + Int(other == job)
  }

  @entries.push_front(Entry { job, removals: @removals[job] })
}

pub fn JobQueue.pop_front(edit self) -> JobId? {
  claim result == (old self).first()
  claim if result is none { @is_empty() }
  claim every job: JobId {
    @times_queued(job) == (old self).times_queued(job) - Int(result == job)
  }

  entry = try @entries.pop_front()
  drop_stale_front(edit @entries, @removals)
  entry.job
}

// The job needn't be in the queue.
pub fn JobQueue.remove(edit self, job: JobId) {
  claim every other: JobId {
    @times_queued(other) == if other == job { 0 } else { (old self).times_queued(other) }
  }

  @removals[job] += 1
  drop_stale_front(edit @entries, @removals)

  // Behind a job that waits for long, stale entries would pile up without limit.
  if @entries.size > 2 * @removals.size { @entries.retain(entry => is_live(entry, @removals)) }
}

fn drop_stale_front(edit entries: Deque<Entry>, removals: [Int]) {
  claim every job: JobId {
    live_entries(entries.items(), removals, job)
      == live_entries((old entries).items(), removals, job)
  }

  claim every entry in entries.items() { (old entries).items().has(entry) }

  while entries.first() is some(entry) and not is_live(entry, removals) { entries.pop_front() }
}
