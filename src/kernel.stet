// A simulated kernel with one processor and one paging disk.
//
// Ready jobs take turns on the processor. A job that faults queues for the disk, and its reference
// completes when the page arrives, so even the worst thrashing makes progress. The clock jumps from
// one event to the next, so waiting costs nothing to simulate.
part kernel_rules

import random
import ./memory { Memory }
import ./decisions {
  Move, Place, place_after, place_after_action, respects_start_stays, respects_return_stays,
}
import ./job_queue { JobQueue }
import ./numbering { Numbering }
import ./pages { JobId, PageCount, Reference, Ticks }
import ./program { Cursor }
import ./scheduler { Scheduler }
import ./sizes
import ./working_set { WorkingSet }
import ./workload { Importance, JobSize, Settings, Workload }

// Whether the medium-term scheduler gets to hold and park jobs.
pub type Control = off | on

pub data JobOutcome {
  finished_at: Ticks = 0,
  references: Int = 0,
  faults: Int = 0,
  pages_used: Int = 0,              // the different pages that it referred to
  measured: PageCount = 0,          // the largest count that a sample gave, or 0 if it had none
  largest_estimate: PageCount = 0,  // that, or its size if that's larger and never lapsed
  times_parked: Int = 0,
  ticks_parked: Ticks = 0,
  ticks_held: Ticks = 0,
}

pub data Outcome { jobs: List<JobOutcome>, write_backs: Int, moves: List<Move> }

// The run would last beyond the last tick that an Int can hold.
pub data ClockOverflow {}

// A long run can make millions of moves, so the outcome has none unless `lists_moves` is true.
// `run_to_end` has the claims that cover every move, listed or not.
pub fn run(workload: Workload, control: Control, lists_moves: Bool) -> Outcome fails ClockOverflow {
  claim if succeeds and not lists_moves { result.moves.is_empty() }

  // The moves that are listed keep the same rules.
  claim if succeeds {
    respects_return_stays(result.moves, workload.settings.minimum_stay())
  }

  claim if succeeds {
    respects_start_stays(result.moves, workload.settings.minimum_stay())
  }

  claim if succeeds and control is :off { result.moves.is_empty() }

  // References are made in one place, which has to prove that their job is running.
  claim never uses Cursor.next except [Task.make_references]

  // Every job in the script has an outcome.
  claim if succeeds { result.jobs.size == workload.jobs.size }

  run_to_end(workload, control, lists_moves).outcome()
}

// Returns the kernel as the run leaves it. Its `moves` are all that were made, listed or not.
// Without `inline`, a sweep takes 2% more instructions.
inline fn run_to_end(workload: Workload, control: Control, lists_moves: Bool) -> Kernel
    fails ClockOverflow {
  // In the whole run, no job is parked until the script's stay has passed since it returned.
  claim if succeeds {
    respects_return_stays(result.moves, workload.settings.minimum_stay())
  }

  // Nor is one rotated out until that long after it started from a hold.
  claim if succeeds {
    respects_start_stays(result.moves, workload.settings.minimum_stay())
  }

  // The run without control holds and parks nobody.
  claim if succeeds and control is :off { result.moves.is_empty() }

  claim if succeeds { result.is_sound() and result.has_ended() }
  claim if succeeds { result.tasks.size == workload.jobs.size }
  claim if succeeds { (result.listed_moves is not none) == lists_moves }

  var kernel = Kernel(workload, lists_moves)
  loop {
    // Each step relies on this, and has to restore it.
    invariant kernel.is_sound()

    // With no move there's no hold and no parking, since `is_sound` has only a move keep a job out.
    invariant if control is :off { kernel.moves.is_empty() }

    // No move takes up memory unless the caller asked for the list.
    invariant (kernel.listed_moves is not none) == lists_moves

    kernel.admit_arrivals(control)
    kernel.finish_load()
    if control is :on and kernel.is_review_due { kernel.review() }
    kernel.start_load()

    next_event = kernel.next_event()
    if not kernel.compute(next_event) { kernel.idle_until(next_event else break) }
  }

  kernel
}

type Activity = expected | held(since: Ticks) | computing | faulted(Reference) | loading | finished

type Task {
  cursor: Cursor,
  // The memory and the working set know the job's pages only by their new numbers.
  numbering: Numbering = Numbering(),
  working_set: WorkingSet,
  // Samples go by the job's own references. By the clock, a job that's waiting would seem to
  // shrink.
  until_sample: Int,
  size: JobSize = 0,  // This stays 0 in the run without control.
  // A parked job keeps its activity, but is in no queue.
  parked_since: Ticks? = none,
  activity: Activity = :expected,
  slice_left: Int = 0,
  outcome: JobOutcome = JobOutcome {},
}

type Arrival { tick: Ticks, job: JobId, importance: Importance, size: JobSize }
type Load { done_at: Ticks, job: JobId }

type Kernel {
  settings: Settings,
  memory: Memory,
  scheduler: Scheduler,
  tasks: List<Task>,
  arrivals: Deque<Arrival>,
  now: Ticks,
  ready: JobQueue,
  faulted: JobQueue,
  load: Load? = none,
  disk_idle_at: Ticks = 0,
  write_backs: Int = 0,
  reviewed_at: Ticks,
  is_review_due: Bool = false,
  moves: ProofOnly<List<Move>> = proof_only([]),  // every move so far, for the claims
  listed_moves: List<Move>?,                      // the same, if the outcome is to list them
}
  claim every method {
    @settings == old @settings and @tasks.size == old @tasks.size
  }
  claim every method { (@listed_moves is none) == (old @listed_moves is none) }
  claim every method except [admit_arrivals, review, record] {
    @moves == old @moves and @listed_moves == old @listed_moves
  }

fn Kernel.new(workload: Workload, lists_moves: Bool) -> Kernel {
  // The machine and its scheduler start with the script's memory, stay and patience.
  claim result.memory.size == workload.settings.memory
  claim result.scheduler.memory == workload.settings.memory
  claim result.scheduler.stay == workload.settings.minimum_stay()
  claim result.scheduler.patience == workload.settings.patience
  claim result.settings == workload.settings and result.tasks.size == workload.jobs.size
  claim result.is_sound() and result.moves.is_empty()
  claim (result.listed_moves is not none) == lists_moves

  Workload { settings, jobs } = workload
  var tasks = List<Task>(), arrivals = List<Arrival>()
  for id, job in jobs {
    invariant every task in tasks {
      task.activity is :expected and task.parked_since is none and task.until_sample > 0
    }

    invariant every other: JobId {
      arrivals.count(arrival => arrival.job == other) == Int(other < id)
    }

    tasks.push(Task {
      // With a random stream of its own, a job's references don't depend on who else is running.
      cursor: Cursor(job.steps, random.stream(settings.seed, id)),
      working_set: WorkingSet(settings.window),
      until_sample: settings.sample,
    })

    size = job.size(settings)
    arrivals.push(Arrival { tick: job.arrives, job: id, importance: job.importance, size })
  }

  arrivals.sort_by(arrival => arrival.tick)
  start = workload.first_arrival()
  Kernel {
    settings,
    memory: Memory(settings.memory, jobs.size),
    scheduler: Scheduler(settings.memory, settings.minimum_stay(), settings.patience),
    tasks,
    arrivals: Deque.of(arrivals),
    now: start,
    ready: JobQueue(jobs.size),
    faulted: JobQueue(jobs.size),
    reviewed_at: start,
    listed_moves: if lists_moves { List<Move>() } else { none },
  }
}

fn Kernel.outcome(self) -> Outcome {
  proved require @is_sound() and @has_ended()

  // No job is left behind.
  claim every task in @tasks { task.activity is :finished }

  // It lists all of the moves, or none.
  claim if @listed_moves is none { result.moves.is_empty() } else { result.moves == @moves }

  // A running job would be in a queue. With none running and no review due, none is waiting either.
  prove @scheduler.running.is_empty()

  jobs = @tasks.map(task => task.outcome)
  Outcome { jobs, write_backs: @write_backs, moves: @listed_moves else [] }
}

// When a job next arrives, or the disk next needs attention.
fn Kernel.next_event(self) -> Ticks? {
  arrival = @arrivals.first()?.tick
  if @load is none and @faulted.is_empty() { return arrival }
  disk = @load?.done_at else @disk_idle_at
  min(disk, arrival else disk)
}

fn Kernel.idle_until(edit self, tick: Ticks) {
  // The processor idles only while every running job waits for the disk, and the disk is at work.
  proved require every job, task in @tasks {
    if @scheduler.running.has(job) {
      task.activity is :faulted(_) | :loading and @now < @disk_idle_at
    }
  }

  proved require tick > @now

  @now = tick
}

fn Kernel.admit_arrivals(edit self, control: Control) {
  proved require @is_sound()
  claim @is_sound() and @no_arrival_is_due()

  // The only moves are holds, each recorded with its tick, and without control there are none.
  claim records_holds(old self, self)
  claim if control is :off { @moves == old @moves }

  while @arrivals.first() is some(arrival) and arrival.tick <= @now {
    invariant @is_sound() and records_holds(old self, self)

    @arrivals.pop_front()
    edit task = @tasks[arrival.job]
    task.size = if control is :on { arrival.size } else { 0 }
    if @scheduler.admit(arrival.job, arrival.importance, task.size, @now) is some(hold) {
      @enter(arrival.job, :held(@now))
      @record([hold])
    } else {
      @enter(arrival.job, :computing)
    }

    // Taken whole, `is_sound` needs the prover's longest search.
    prove @is_consistent()
    prove @obeys_scheduler()
    prove @remembers_return_stays()
    prove @remembers_start_stays()
  }
}

// Runs the first ready job until it faults, finishes or uses up its slice, or until the next sample
// or event. Returns false if no job is ready.
fn Kernel.compute(edit self, next_event: Ticks?) -> Bool {
  proved require @is_sound()
  proved require if next_event is some(tick) { @now < tick }
  claim if succeeds { @is_sound() }

  // A turn is never empty: the job makes a reference, or finishes.
  claim if succeeds { result == not (old @ready).is_empty() }
  claim if succeeds and not result { @ready.is_empty() }
  claim if succeeds and result {
    (old @ready).first() is some(first) and has_advanced(old self, self, first)
  }

  job = @ready.pop_front() else return false
  edit task = @tasks[job]
  var budget = min(task.slice_left, task.until_sample)
  if next_event is some(tick) { budget = min(budget, tick - @now) }

  (made, fault) = task.make_references(job, budget, edit @memory)
  @now = after(@now, made)
  task.outcome.references += made
  task.slice_left -= made
  task.until_sample -= made

  if task.until_sample == 0 {
    task.until_sample = @settings.sample
    counted = task.working_set.sample()
    task.outcome.measured = max(task.outcome.measured, counted)
    @scheduler.set_estimate(job, task.estimate(counted, @settings))
    if @now - @reviewed_at >= @settings.review { @is_review_due = true }
  }

  if fault is some(reference) {
    task.outcome.faults += 1
    @enter(job, :faulted(reference))
  } else if task.cursor.is_done() {
    @finish(job)
  } else if task.slice_left == 0 {
    @enter(job, :computing)
  } else {
    @ready.push_front(job)
  }

  true
}

fn Task.estimate(self, counted: PageCount, settings: Settings) -> PageCount {
  sizes.estimate(@size, counted, @outcome.references, settings)
}

// The hot loop. Returns how many references were made, and the last one if it faulted.
fn Task.make_references(
  edit self,
  job: JobId,
  budget: Int,
  edit memory: Memory,
) -> (Int, Reference?) {
  // A held or parked job makes no references.
  proved require @place() is :running
  claim every anyone: JobId {
    memory.frames_held(anyone) == (old memory).frames_held(anyone)
  }

  claim if budget > 0 {
    0 <= result.0 <= budget and (result.0 > 0 or (@cursor.is_done() and result.1 is none))
  }

  var made = 0
  while made < budget and @cursor.next() is some(scripted) {
    reference = Reference { ..scripted, page: @numbering.renumber(scripted.page) }
    made += 1
    @working_set.record(reference.page)
    if not memory.touch(job, reference) { return (made, reference) }
  }

  (made, none)
}

// Sets a job's activity, and puts the job at the back of the queue for it, unless it's parked.
fn Kernel.enter(edit self, job: JobId, activity: Activity) {
  edit task = @tasks[job]
  task.activity = activity
  if task.parked_since is not none { return }
  match activity {
    :computing => {
      task.slice_left = @settings.slice
      @ready.push_back(job)
    }
    :faulted(_) => @faulted.push_back(job)
    :expected | :held(_) | :loading | :finished => {}
  }
}

// Frames are only stolen here, while the disk is idle, so a page can't be stolen on its way in.
fn Kernel.start_load(edit self) {
  proved require @is_sound() and @no_load_is_done()
  claim if succeeds { @is_sound() and @no_load_is_done() and @no_load_can_start() }

  if @now < @disk_idle_at { return }
  job = @faulted.pop_front() else return
  :faulted(reference) =
    @tasks[job].activity else panic("only a job that faulted queues for the disk")
  if @memory.load(job, reference) { @write_back(1) }
  @occupy_disk(1)
  @load = Load { done_at: @disk_idle_at, job }
  @enter(job, :loading)
}

fn Kernel.finish_load(edit self) {
  proved require @is_sound()
  claim @is_sound() and @no_load_is_done()

  some(Load { done_at, job }) = @load else return
  if @now < done_at { return }
  @load = none
  if @tasks[job].cursor.is_done() { @finish(job) } else { @enter(job, :computing) }
}

fn Kernel.write_back(edit self, pages: Size) {
  @write_backs += pages
  @occupy_disk(pages)
}

fn Kernel.occupy_disk(edit self, pages: Size) {
  ticks = @settings.disk.checked_mul(pages) else fail ClockOverflow {}
  @disk_idle_at = after(max(@now, @disk_idle_at), ticks)
}

fn Kernel.finish(edit self, job: JobId) {
  @enter(job, :finished)
  edit task = @tasks[job]
  task.outcome.finished_at = @now
  task.outcome.largest_estimate = task.estimate(task.outcome.measured, @settings)

  // A page is loaded only on demand, and a job's last read ends before the job does.
  task.outcome.pages_used = @memory.pages_ever_loaded(job)
  _ = @memory.release(job)  // Nobody will read its dirty pages, so they aren't written back.
  task.end_parking(@now)
  @scheduler.retire(job)
  @is_review_due = true
}

fn Kernel.review(edit self) {
  proved require @is_sound()
  claim if succeeds { @is_sound() and not @is_review_due }

  // Each move is recorded with the tick at which it was carried out.
  claim if succeeds { records_moves(old self, self) }

  @is_review_due = false
  @reviewed_at = @now
  moves = @scheduler.review(@now)
  for at, move in moves {
    invariant @is_consistent()
    invariant keeps_activities(old self, self)
    invariant every job: JobId {
      place_after(moves[..at], job, (old self).place(job)) == @place(job)
    }

    proof decisions.prefix_is_legal(moves, at + 1, move.job, (old self).place(move.job))
    @carry_out(move)
  }

  @record(moves)
}

fn Kernel.record(edit self, moves: [Move]) {
  @moves = proof_only(@moves + moves)
  if edit @listed_moves is some(listed) { listed.extend(moves) }
}

fn Kernel.carry_out(edit self, move: Move) {
  proved require @is_consistent()
  proved require move.action is not :hold
  proved require place_after_action(@place(move.job), move.action) is not none
  claim keeps_activities(old self, self)
  claim if succeeds { @is_consistent() }
  claim if succeeds {
    @place(move.job) == place_after_action((old self).place(move.job), move.action)
  }

  claim every other: JobId {
    other == move.job or @place(other) == (old self).place(other)
  }

  match move.action {
    :hold => panic("a review holds nobody")
    :start => @start(move.job)
    :shed | :rotate_out => @park(move.job)
    :bring_back => @bring_back(move.job)
  }
}

fn Kernel.start(edit self, job: JobId) {
  :held(since) = @tasks[job].activity else panic("only a held job is started")
  @tasks[job].outcome.ticks_held = @now - since
  @enter(job, :computing)
}

// The frames are free at once, since any read into one of them queues behind these writes.
fn Kernel.park(edit self, job: JobId) {
  @ready.remove(job)
  @faulted.remove(job)
  @write_back(@memory.release(job))
  @tasks[job].parked_since = @now
  @tasks[job].outcome.times_parked += 1
}

// The job comes back with no frames, and faults its pages in again.
fn Kernel.bring_back(edit self, job: JobId) {
  @tasks[job].end_parking(@now)
  @enter(job, @tasks[job].activity)
}

fn Task.end_parking(edit self, now: Ticks) {
  if @parked_since.take() is some(since) { @outcome.ticks_parked += now - since }
}

fn after(start: Ticks, ticks: Ticks) -> Ticks {
  start.checked_add(ticks) else fail ClockOverflow {}
}
