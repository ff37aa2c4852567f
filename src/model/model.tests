// A slow, plain version of the whole simulator, which the real one has to match exactly.
//
// It advances one tick at a time, keeps every reference in place of histories, and searches for
// whatever it needs. It shares only the types of its input and output with the real one.
// agreement.tests compares the two.
import /src/decisions { Action, Move }
import /src/kernel { Control, JobOutcome, Outcome }
import /src/pages { Reference }
import /src/workload { Settings, Workload }

data ModelJob {
  references: List<Reference>,
  importance: Int,
  size: Int,
  has_lapsed: Bool = false,
  place: Place = :away,
  since: Int = 0,
  return_stay_ends: Int = 0,
  start_stay_ends: Int = 0,  // Until then, only an overload can park it.
  estimate: Int = 0,
  wants_page: Bool = false,
  outcome: JobOutcome = JobOutcome {},
}

type Place = away | held | inside | parked
data Frame { job: Int, page: u32, is_used: Bool, is_dirty: Bool }

data Model {
  settings: Settings,
  stay: Int,
  jobs: List<ModelJob>,
  frames: List<Frame?>,
  free: List<Int>,
  frames_of: List<List<Int>>,  // Each job's frames. Their order decides which are reused first.
  hand: Int = 0,
  now: Int,
  ready: List<Int> = [],
  turn_length: Int = 0,
  disk_queue: List<Int> = [],
  disk_work: List<Int?> = [],  // One item for each tick, with the job that the tick wakes.
  reviewed_at: Int,
  wants_review: Bool = false,
  write_backs: Int = 0,
  moves: List<Move> = [],
}

pub fn modeled(workload: Workload, references: [List<Reference>], control: Control) -> Outcome {
  Workload { settings, jobs } = workload
  start = jobs.map(job => job.arrives).min() else panic("a drawn workload has a job")
  var model = Model {
    settings,
    now: start,
    reviewed_at: start,
    stay: settings.stay else (8 * settings.memory * settings.disk),
    jobs: List.filled_by(jobs.size, id => {
      size = if control is :on { jobs[id].own_size else settings.size } else { 0 }
      ModelJob { references: references[id], importance: jobs[id].importance, size, estimate: size }
    }),
    frames: List.filled(settings.memory, none),
    free: List.filled_by(settings.memory, at => settings.memory - 1 - at),
    frames_of: List.filled(jobs.size, []),
  }

  while model.jobs.any(job => job.outcome.finished_at == 0) {
    for id, job in jobs {
      if job.arrives == model.now { model.arrive(id) }
    }

    if not model.disk_work.is_empty() and model.disk_work.remove(0) is some(id) { model.wake(id) }
    if control is :on and model.wants_review { model.review() }
    if model.disk_work.is_empty() and not model.disk_queue.is_empty() { model.page_in() }
    expect model.free.size + model.frames.count(frame => frame is not none) == settings.memory
    model.now += 1
    if model.ready.first() is some(id) { model.refer(id) }
  }

  Outcome {
    jobs: model.jobs.map(job => job.outcome),
    write_backs: model.write_backs,
    moves: model.moves,
  }
}

fn Model.arrive(edit self, id: Int) {
  inside = @jobs_in(:inside)
  size = @jobs[id].size
  if size == 0 or inside.is_empty() or @pages(inside) + size <= @settings.memory {
    @let_in(id)
  } else {
    @move_to(id, :held)
    @record(id, :hold)
  }
}

fn Model.let_in(edit self, id: Int) {
  @move_to(id, :inside)
  if @disk_work.has(id) { return }
  if @jobs[id].wants_page { @disk_queue.push(id) } else { @ready.push(id) }
}

fn Model.move_to(edit self, id: Int, place: Place) {
  edit job = @jobs[id]
  if job.place is :parked { job.outcome.ticks_parked += @now - job.since }
  if job.place is :held { job.outcome.ticks_held += @now - job.since }
  job.place = place
  job.since = @now
}

fn Model.refer(edit self, id: Int) {
  edit job = @jobs[id]
  reference = job.references[job.outcome.references]
  job.outcome.references += 1
  if job.outcome.references % @settings.sample == 0 {
    lately =
      job.references[..job.outcome.references].last_items(@settings.sample * @settings.window)
    counted = Set.of(lately.map(earlier => earlier.page)).size
    if counted > job.outcome.measured { job.outcome.measured = counted }
    if job.outcome.references / @settings.sample == @settings.window {
      job.has_lapsed = job.size <= @settings.sample * @settings.window
    }

    job.estimate = if job.has_lapsed { counted } else { max(job.size, counted) }
    if @now >= @reviewed_at + @settings.review { @wants_review = true }
  }

  job.wants_page = true
  for edit slot in @frames {
    if edit slot is some(frame) and frame.job == id and frame.page == reference.page {
      job.wants_page = false
      frame.is_used = true
      if reference.access is :write { frame.is_dirty = true }
    }
  }

  @turn_length += 1
  if job.wants_page {
    job.outcome.faults += 1
    @end_turn(id)
    @disk_queue.push(id)
  } else if job.outcome.references == job.references.size or @turn_length == @settings.slice {
    @end_turn(id)
    @wake(id)
  }
}

fn Model.end_turn(edit self, id: Int) {
  if @ready.first() == id { @turn_length = 0 }
  @ready.retain(other => other != id)
}

fn Model.wake(edit self, id: Int) {
  @jobs[id].wants_page = false
  if @jobs[id].outcome.references == @jobs[id].references.size {
    @jobs[id].outcome.finished_at = @now
    @jobs[id].outcome.pages_used = Set.of(@jobs[id].references.map(made => made.page)).size
    edit job = @jobs[id]
    job.outcome.largest_estimate = job.outcome.measured
    if job.size > job.outcome.measured and not job.has_lapsed {
      job.outcome.largest_estimate = job.size
    }

    @move_to(id, :away)
    @free_frames(id)
    @wants_review = true
  } else if @jobs[id].place is :inside {
    @ready.push(id)
  }
}

fn Model.page_in(edit self) {
  while @free.is_empty() {
    at = @hand
    @hand = (at + 1) % @settings.memory
    frame = @frames[at] else panic("no frame is free")
    @frames[at] = Frame { ..frame, is_used: false }
    if frame.is_used { continue }
    if frame.is_dirty { @write_back() }
    @frames_of[frame.job].swap_remove(
      @frames_of[frame.job].find(at) else panic("a frame has a job")
    )
    @free.push(at)
  }

  id = @disk_queue.remove(0)
  Reference { page, access } = @jobs[id].references[@jobs[id].outcome.references - 1]
  at = @free.remove(@free.size - 1)
  @frames[at] = Frame { job: id, page, is_used: true, is_dirty: access is :write }
  @frames_of[id].push(at)
  @disk_work.grow_by(@settings.disk - 1, none)
  @disk_work.push(id)
}

fn Model.write_back(edit self) {
  @write_backs += 1
  @disk_work.grow_by(@settings.disk, none)
}

fn Model.free_frames(edit self, id: Int) {
  while @frames_of[id].pop() is some(at) {
    @frames[at] = none
    @free.push(at)
  }
}

fn Model.jobs_in(self, place: Place) -> List<Int> {
  List.filled_by(@jobs.size, id => Int(id)).filter(id => @jobs[id].place == place)
}

fn Model.pages(self, ids: [Int]) -> Int { ids.sum(id => @jobs[id].estimate) }

// Floats do here, since the numbers are small and equal fractions round alike.
fn Model.urgency(self, id: Int, ticks_out: Int) -> F64 {
  F64(@jobs[id].importance * ticks_out) / F64(max(@jobs[id].estimate, 1))
}

// The jobs that may be parked, with the first to go first.
fn Model.parkable(self) -> List<Int> {
  @jobs_in(:inside)
    .filter(id => @now >= @jobs[id].return_stay_ends)
    .sorted_by(id => (@urgency(id, 1), @jobs[id].since, -id))
}

fn Model.review(edit self) {
  @wants_review = false
  @reviewed_at = @now
  sampled = @jobs_in(:inside).filter(id => @jobs[id].estimate > 0)
  var sheddable = @parkable().filter(id => sampled.has(id))
  if sheddable.size == sampled.size { sheddable.pop() }
  for id in @fewest_to_park(sheddable, 0) { @park(id, :shed) }

  loop {
    line = @jobs_in(:held) + @jobs_in(:parked)
    overdue = line.filter(id => 0 < @settings.patience <= @now - @jobs[id].since)
    most_urgent =
      line.min_by(id => (-@urgency(id, @now - @jobs[id].since), @jobs[id].since, id)) else return
    next = overdue.max_by(id => (@now - @jobs[id].since, -id)) else most_urgent
    estimate = @jobs[next].estimate
    urgency = @urgency(next, @now - @jobs[next].since)
    outranked = @parkable().filter(id => overdue.has(next) or urgency > @urgency(id, @stay))
    leavers = @fewest_to_park(outranked.filter(id => @now >= @jobs[id].start_stay_ends), estimate)
    stayers = @jobs_in(:inside).filter(id => not leavers.has(id))
    if not stayers.is_empty() and @pages(stayers) + estimate > @settings.memory { return }

    for id in leavers { @park(id, :rotate_out) }
    was_held = @jobs[next].place is :held
    @let_in(next)
    if was_held {
      @jobs[next].start_stay_ends = @now + @stay
      @record(next, :start)
    } else {
      @jobs[next].return_stay_ends = @now + @stay
      @record(next, :bring_back)
    }
  }
}

// Starts with all of the candidates leaving, and spares each that it can, the last to go first.
fn Model.fewest_to_park(self, candidates: [Int], incoming_pages: Int) -> List<Int> {
  var leavers = copy candidates
  for id in reverse candidates {
    others = leavers.filter(other => other != id)
    if @pages(@jobs_in(:inside)) - @pages(others) + incoming_pages <= @settings.memory {
      leavers = others
    }
  }

  leavers
}

fn Model.park(edit self, id: Int, action: Action) {
  @end_turn(id)
  @disk_queue.retain(other => other != id)
  dirty = @frames.count(slot => slot is some(frame) and frame.job == id and frame.is_dirty)
  for _ in 0..dirty { @write_back() }
  @free_frames(id)
  @move_to(id, :parked)
  @jobs[id].outcome.times_parked += 1
  @record(id, action)
}

fn Model.record(edit self, job: Int, action: Action) {
  demand = @pages(@jobs_in(:inside))
  @moves.push(Move { tick: @now, job, action, estimate: @jobs[job].estimate, demand })
}

// The lines that should follow the report's tables, from the model's own run with control.
pub fn modeled_warning(workload: Workload, references: [List<Reference>]) -> List<Text> {
  outcomes = modeled(workload, references, :on).jobs
  counted = List.filled_by(outcomes.size, id => Int(id)).filter(id => {
    JobOutcome { faults, pages_used, largest_estimate, .. } = outcomes[id]
    (faults - pages_used) * workload.settings.disk > references[id].size
      and largest_estimate < pages_used
      and largest_estimate < workload.settings.memory
  })

  worst = counted.min_by(id => (-outcomes[id].faults, id)) else return []
  JobOutcome { faults, pages_used, largest_estimate, .. } = outcomes[worst]

  // The drawn workloads are too small for any of these numbers to have a comma.
  [
    "",
    "Warning: {counted.size} of {outcomes.size} jobs thrashed with too low an estimate.",
    "Worst is job{worst}: pages used {pages_used}, largest estimate {largest_estimate}, "
      + "faults {faults}.",
    "Try a sample that makes sample x window about one pass over its pages.",
  ]
}
