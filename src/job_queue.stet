// A queue of jobs, from which any job can be removed without a search.
//
// A removed job's entry stays where it is, and is dropped when it reaches the front.
import ./pages { JobId }

// An entry is stale if its job has been removed since it was queued.
type Entry { job: JobId, removals: Int }

pub type JobQueue {
  entries: Deque<Entry> = Deque(),
  removals: List<Int>,  // how often each job has been removed
}
  claim every entry in @entries.items() {
    entry.job < @removals.size and entry.removals <= @removals[entry.job]
  }
  claim if @entries.items().first() is some(entry) { is_live(entry, @removals) }

fn is_live(entry: Entry, removals: [Int]) -> Bool { removals.get(entry.job) == entry.removals }

pub spec fn JobQueue.times_queued(self, job: Int) -> Int {
  @entries.items().count(entry => entry.job == job and @removals.get(job) == entry.removals)
}

pub spec fn JobQueue.first(self) -> JobId? { @entries.items().first()?.job }

pub fn JobQueue.new(jobs: Size) -> JobQueue {
  claim every job: JobId { result.times_queued(job) == 0 }

  JobQueue { removals: List.filled(jobs, 0) }
}

pub fn JobQueue.is_empty(self) -> Bool { @entries.is_empty() }

pub fn JobQueue.push_back(edit self, job: JobId) {
  @entries.push_back(Entry { job, removals: @removals[job] })
}

pub fn JobQueue.push_front(edit self, job: JobId) {
  @entries.push_front(Entry { job, removals: @removals[job] })
}

pub fn JobQueue.pop_front(edit self) -> JobId? {
  entry = try @entries.pop_front()
  drop_stale_front(edit @entries, @removals)
  entry.job
}

// The job needn't be in the queue.
pub fn JobQueue.remove(edit self, job: JobId) {
  @removals[job] += 1
  drop_stale_front(edit @entries, @removals)

  // Behind a job that waits for long, stale entries would pile up without limit.
  if @entries.size > 2 * @removals.size { @entries.retain(entry => is_live(entry, @removals)) }
}

fn drop_stale_front(edit entries: Deque<Entry>, removals: [Int]) {
  while entries.first() is some(entry) and not is_live(entry, removals) { entries.pop_front() }
}
