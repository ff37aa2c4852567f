// A simulated kernel with one processor and one paging disk.
//
// Ready jobs take turns on the processor. A job that faults queues for the disk, and its reference
// completes when the page arrives, so even the worst thrashing makes progress. The clock jumps from
// one event to the next, so waiting costs nothing to simulate.
import random
import ./memory { Memory }
import ./pages { JobId, Reference, Ticks }
import ./program { Cursor }
import ./workload { Settings, Workload }

pub data JobOutcome { finished_at: Ticks = 0, references: Int = 0, faults: Int = 0 }
pub data Outcome { jobs: List<JobOutcome>, write_backs: Int }

// The run would last beyond the last tick that an Int can hold.
pub data ClockOverflow {}

pub fn run(workload: Workload) -> Outcome fails ClockOverflow {
  var kernel = Kernel(workload)
  loop {
    kernel.admit_arrivals()
    kernel.finish_load()
    kernel.start_load()

    next_event = kernel.next_event()
    if kernel.ready.pop_front() is some(job) {
      kernel.compute(job, next_event)
    } else {
      kernel.now = next_event else break
    }
  }

  if kernel.tasks.any(task => task.activity is not :finished) { panic("a job was left behind") }
  Outcome { jobs: kernel.tasks.map(task => task.outcome), write_backs: kernel.write_backs }
}

type Activity = expected | computing | faulted(Reference) | loading | finished

type Task {
  cursor: Cursor,
  activity: Activity = :expected,
  slice_left: Int = 0,
  outcome: JobOutcome = JobOutcome {},
}

type Arrival { tick: Ticks, job: JobId }
type Load { done_at: Ticks, job: JobId }

type Kernel {
  settings: Settings,
  memory: Memory,
  tasks: List<Task>,
  arrivals: Deque<Arrival>,
  now: Ticks = 0,
  ready: Deque<JobId> = Deque(),
  faulted: Deque<JobId> = Deque(),
  load: Load? = none,
  disk_idle_at: Ticks = 0,
  write_backs: Int = 0,
}

fn Kernel.new(workload: Workload) -> Kernel {
  Workload { settings, jobs } = workload
  var tasks = List<Task>(), arrivals = List<Arrival>()
  for id, job in jobs {
    // With a random stream of its own, a job's references don't depend on who else is running.
    tasks.push(Task { cursor: Cursor(job.steps, random.stream(settings.seed, id)) })
    arrivals.push(Arrival { tick: job.arrives, job: id })
  }

  arrivals.sort_by(arrival => arrival.tick)
  memory = Memory(settings.memory, jobs.map(job => program.address_space(job.steps)))
  Kernel { settings, memory, tasks, arrivals: Deque.of(arrivals) }
}

// When a job next arrives, or the disk next needs attention.
fn Kernel.next_event(self) -> Ticks? {
  arrival = @arrivals.first()?.tick
  if @load is none and @faulted.is_empty() { return arrival }
  disk = @load?.done_at else @disk_idle_at
  min(disk, arrival else disk)
}

fn Kernel.admit_arrivals(edit self) {
  while @arrivals.first() is some(arrival) and arrival.tick <= @now {
    @arrivals.pop_front()
    @enter(arrival.job, :computing)
  }
}

// Runs a job until it faults, finishes or uses up its slice, or until the next event.
fn Kernel.compute(edit self, job: JobId, next_event: Ticks?) {
  edit task = @tasks[job]
  var budget = task.slice_left
  if next_event is some(tick) { budget = min(budget, tick - @now) }

  (made, fault) = task.make_references(job, budget, edit @memory)
  @now = after(@now, made)
  task.outcome.references += made
  task.slice_left -= made

  if fault is some(reference) {
    task.outcome.faults += 1
    @enter(job, :faulted(reference))
  } else if task.cursor.is_done() {
    @finish(job)
  } else if task.slice_left == 0 {
    @enter(job, :computing)
  } else {
    @ready.push_front(job)
  }
}

// The hot loop. Returns how many references were made, and the last one if it faulted.
fn Task.make_references(
  edit self,
  job: JobId,
  budget: Int,
  edit memory: Memory,
) -> (Int, Reference?) {
  var made = 0
  while made < budget and @cursor.next() is some(reference) {
    made += 1
    if not memory.touch(job, reference) { return (made, reference) }
  }

  (made, none)
}

// Sets a job's activity, and puts the job at the back of the queue for it.
fn Kernel.enter(edit self, job: JobId, activity: Activity) {
  edit task = @tasks[job]
  task.activity = activity
  match activity {
    :computing => {
      task.slice_left = @settings.slice
      @ready.push_back(job)
    }
    :faulted(_) => @faulted.push_back(job)
    :expected | :loading | :finished => {}
  }
}

// Frames are only stolen here, while the disk is idle, so a page can't be stolen on its way in.
fn Kernel.start_load(edit self) {
  if @now < @disk_idle_at { return }
  job = @faulted.pop_front() else return
  :faulted(reference) =
    @tasks[job].activity else panic("only a job that faulted queues for the disk")
  if @memory.load(job, reference) { @write_back(1) }
  @occupy_disk(1)
  @load = Load { done_at: @disk_idle_at, job }
  @enter(job, :loading)
}

fn Kernel.finish_load(edit self) {
  some(Load { done_at, job }) = @load else return
  if @now < done_at { return }
  @load = none
  if @tasks[job].cursor.is_done() { @finish(job) } else { @enter(job, :computing) }
}

fn Kernel.write_back(edit self, pages: Size) {
  @write_backs += pages
  @occupy_disk(pages)
}

fn Kernel.occupy_disk(edit self, pages: Size) {
  ticks = @settings.disk.checked_mul(pages) else fail ClockOverflow {}
  @disk_idle_at = after(max(@now, @disk_idle_at), ticks)
}

fn Kernel.finish(edit self, job: JobId) {
  @enter(job, :finished)
  @tasks[job].outcome.finished_at = @now
  _ = @memory.release(job)  // Nobody will read its dirty pages, so they aren't written back.
}

fn after(start: Ticks, ticks: Ticks) -> Ticks {
  start.checked_add(ticks) else fail ClockOverflow {}
}
