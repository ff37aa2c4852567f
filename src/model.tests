// A slow, plain version of the whole simulator, which the real one has to match exactly.
//
// It advances one tick at a time, keeps every reference in place of histories, and searches for
// whatever it needs. It shares only the types of its input and output with the real one.
import random
import tasks
import ./kernel { Control, JobOutcome, Outcome, run_with_moves }
import ./decisions { Action, Move }
import ./pages { Access, Reference }
import ./program { Span, Step }
import ./report
import ./workload { Job, Settings, Workload }

data ModelJob {
  references: List<Reference>,
  importance: Int,
  size: Int,
  has_lapsed: Bool = false,
  place: Place = :away,
  since: Int = 0,
  return_stay_ends: Int = 0,
  start_stay_ends: Int = 0,  // Until then, only an overload can park it.
  estimate: Int = 0,
  wants_page: Bool = false,
  outcome: JobOutcome = JobOutcome {},
}

type Place = away | at_door | inside | parked
data Frame { job: Int, page: u32, is_used: Bool, is_dirty: Bool }

data Model {
  settings: Settings,
  stay: Int,
  jobs: List<ModelJob>,
  frames: List<Frame?>,
  free: List<Int>,
  held: List<List<Int>>,  // Each job's frames. Their order decides which are reused first.
  hand: Int = 0,
  now: Int,
  ready: List<Int> = [],
  turn_length: Int = 0,
  disk_queue: List<Int> = [],
  disk_work: List<Int?> = [],  // One item for each tick, with the job that the tick wakes.
  reviewed_at: Int,
  wants_review: Bool = false,
  write_backs: Int = 0,
  moves: List<Move> = [],
}

fn modeled(workload: Workload, references: [List<Reference>], control: Control) -> Outcome {
  Workload { settings, jobs } = workload
  start = jobs.map(job => job.arrives).min() else panic("a drawn workload has a job")
  var model = Model {
    settings,
    now: start,
    reviewed_at: start,
    stay: settings.stay else (8 * settings.memory * settings.disk),
    jobs: List.filled_by(jobs.size, id => {
      size = if control is :on { jobs[id].own_size else settings.size } else { 0 }
      ModelJob { references: references[id], importance: jobs[id].importance, size, estimate: size }
    }),
    frames: List.filled(settings.memory, none),
    free: List.filled_by(settings.memory, at => settings.memory - 1 - at),
    held: List.filled(jobs.size, []),
  }

  while model.jobs.any(job => job.outcome.finished_at == 0) {
    for id, job in jobs {
      if job.arrives == model.now { model.arrive(id) }
    }

    if not model.disk_work.is_empty() and model.disk_work.remove(0) is some(id) { model.wake(id) }
    if control is :on and model.wants_review { model.review() }
    if model.disk_work.is_empty() and not model.disk_queue.is_empty() { model.page_in() }
    expect model.free.size + model.frames.count(frame => frame is not none) == settings.memory
    model.now += 1
    if model.ready.first() is some(id) { model.refer(id) }
  }

  Outcome {
    jobs: model.jobs.map(job => job.outcome),
    write_backs: model.write_backs,
    moves: model.moves,
  }
}

fn Model.arrive(edit self, id: Int) {
  inside = @jobs_in(:inside)
  size = @jobs[id].size
  if size == 0 or inside.is_empty() or @pages(inside) + size <= @settings.memory {
    @let_in(id)
  } else {
    @move_to(id, :at_door)
    @record(id, :hold)
  }
}

fn Model.let_in(edit self, id: Int) {
  @move_to(id, :inside)
  if @disk_work.has(id) { return }
  if @jobs[id].wants_page { @disk_queue.push(id) } else { @ready.push(id) }
}

fn Model.move_to(edit self, id: Int, place: Place) {
  edit job = @jobs[id]
  if job.place is :parked { job.outcome.ticks_parked += @now - job.since }
  if job.place is :at_door { job.outcome.ticks_held += @now - job.since }
  job.place = place
  job.since = @now
}

fn Model.refer(edit self, id: Int) {
  edit job = @jobs[id]
  reference = job.references[job.outcome.references]
  job.outcome.references += 1
  if job.outcome.references % @settings.sample == 0 {
    lately =
      job.references[..job.outcome.references].last_items(@settings.sample * @settings.window)
    counted = Set.of(lately.map(earlier => earlier.page)).size
    if counted > job.outcome.measured { job.outcome.measured = counted }
    if job.outcome.references / @settings.sample == @settings.window {
      job.has_lapsed = job.size <= @settings.sample * @settings.window
    }

    job.estimate = if job.has_lapsed { counted } else { max(job.size, counted) }
    if @now >= @reviewed_at + @settings.review { @wants_review = true }
  }

  job.wants_page = true
  for edit slot in @frames {
    if edit slot is some(frame) and frame.job == id and frame.page == reference.page {
      job.wants_page = false
      frame.is_used = true
      if reference.access is :write { frame.is_dirty = true }
    }
  }

  @turn_length += 1
  if job.wants_page {
    job.outcome.faults += 1
    @end_turn(id)
    @disk_queue.push(id)
  } else if job.outcome.references == job.references.size or @turn_length == @settings.slice {
    @end_turn(id)
    @wake(id)
  }
}

fn Model.end_turn(edit self, id: Int) {
  if @ready.first() == id { @turn_length = 0 }
  @ready.retain(other => other != id)
}

fn Model.wake(edit self, id: Int) {
  @jobs[id].wants_page = false
  if @jobs[id].outcome.references == @jobs[id].references.size {
    @jobs[id].outcome.finished_at = @now
    @jobs[id].outcome.pages_used = Set.of(@jobs[id].references.map(made => made.page)).size
    edit job = @jobs[id]
    job.outcome.largest_estimate = job.outcome.measured
    if job.size > job.outcome.measured and not job.has_lapsed {
      job.outcome.largest_estimate = job.size
    }

    @move_to(id, :away)
    @free_frames(id)
    @wants_review = true
  } else if @jobs[id].place is :inside {
    @ready.push(id)
  }
}

fn Model.page_in(edit self) {
  while @free.is_empty() {
    at = @hand
    @hand = (at + 1) % @settings.memory
    frame = @frames[at] else panic("no frame is free")
    @frames[at] = Frame { ..frame, is_used: false }
    if frame.is_used { continue }
    if frame.is_dirty { @write_back() }
    @held[frame.job].swap_remove(@held[frame.job].find(at) else panic("a frame is held"))
    @free.push(at)
  }

  id = @disk_queue.remove(0)
  Reference { page, access } = @jobs[id].references[@jobs[id].outcome.references - 1]
  at = @free.remove(@free.size - 1)
  @frames[at] = Frame { job: id, page, is_used: true, is_dirty: access is :write }
  @held[id].push(at)
  @disk_work.grow_by(@settings.disk - 1, none)
  @disk_work.push(id)
}

fn Model.write_back(edit self) {
  @write_backs += 1
  @disk_work.grow_by(@settings.disk, none)
}

fn Model.free_frames(edit self, id: Int) {
  while @held[id].pop() is some(at) {
    @frames[at] = none
    @free.push(at)
  }
}

fn Model.jobs_in(self, place: Place) -> List<Int> {
  List.filled_by(@jobs.size, id => Int(id)).filter(id => @jobs[id].place == place)
}

fn Model.pages(self, ids: [Int]) -> Int { ids.sum(id => @jobs[id].estimate) }

// Floats do here, since the numbers are small and equal fractions round alike.
fn Model.urgency(self, id: Int, ticks_out: Int) -> F64 {
  F64(@jobs[id].importance * ticks_out) / F64(max(@jobs[id].estimate, 1))
}

// The jobs that may be parked, with the first to go first.
fn Model.parkable(self) -> List<Int> {
  @jobs_in(:inside)
    .filter(id => @now >= @jobs[id].return_stay_ends)
    .sorted_by(id => (@urgency(id, 1), @jobs[id].since, -id))
}

fn Model.review(edit self) {
  @wants_review = false
  @reviewed_at = @now
  sampled = @jobs_in(:inside).filter(id => @jobs[id].estimate > 0)
  var sheddable = @parkable().filter(id => sampled.has(id))
  if sheddable.size == sampled.size { sheddable.pop() }
  for id in @fewest_to_park(sheddable, 0) { @park(id, :shed) }

  loop {
    line = @jobs_in(:at_door) + @jobs_in(:parked)
    overdue = line.filter(id => 0 < @settings.patience <= @now - @jobs[id].since)
    most_urgent =
      line.min_by(id => (-@urgency(id, @now - @jobs[id].since), @jobs[id].since, id)) else return
    next = overdue.max_by(id => (@now - @jobs[id].since, -id)) else most_urgent
    estimate = @jobs[next].estimate
    urgency = @urgency(next, @now - @jobs[next].since)
    outranked = @parkable().filter(id => overdue.has(next) or urgency > @urgency(id, @stay))
    leavers = @fewest_to_park(outranked.filter(id => @now >= @jobs[id].start_stay_ends), estimate)
    stayers = @jobs_in(:inside).filter(id => not leavers.has(id))
    if not stayers.is_empty() and @pages(stayers) + estimate > @settings.memory { return }

    for id in leavers { @park(id, :rotate_out) }
    was_held = @jobs[next].place is :at_door
    @let_in(next)
    if was_held {
      @jobs[next].start_stay_ends = @now + @stay
      @record(next, :start)
    } else {
      @jobs[next].return_stay_ends = @now + @stay
      @record(next, :bring_back)
    }
  }
}

// Starts with all of the candidates leaving, and spares each that it can, the last to go first.
fn Model.fewest_to_park(self, candidates: [Int], incoming_pages: Int) -> List<Int> {
  var leavers = copy candidates
  for id in reverse candidates {
    others = leavers.filter(other => other != id)
    if @pages(@jobs_in(:inside)) - @pages(others) + incoming_pages <= @settings.memory {
      leavers = others
    }
  }

  leavers
}

fn Model.park(edit self, id: Int, action: Action) {
  @end_turn(id)
  @disk_queue.retain(other => other != id)
  dirty = @frames.count(slot => slot is some(frame) and frame.job == id and frame.is_dirty)
  for _ in 0..dirty { @write_back() }
  @free_frames(id)
  @move_to(id, :parked)
  @jobs[id].outcome.times_parked += 1
  @record(id, action)
}

fn Model.record(edit self, job: Int, action: Action) {
  demand = @pages(@jobs_in(:inside))
  @moves.push(Move { tick: @now, job, action, estimate: @jobs[job].estimate, demand })
}

// Draws a small, crowded workload, and writes out each job's references in full. A sparse one makes
// as few references, but to pages anywhere in the address space.
fn drawn_workload(seed: Int, is_sparse: Bool = false) -> (Workload, List<List<Reference>>) {
  var rng = random.new(seed), jobs = List<Job>(), references = List<List<Reference>>()
  settings = Settings {
    memory: rng.between(1, 24),
    disk: rng.between(1, 5),
    slice: rng.between(1, 9),
    sample: rng.between(1, 12),
    window: rng.between(1, 8),
    review: rng.between(1, 20),
    stay: if rng.chance(0.1) { none } else { rng.between(1, 120) },
    seed,
  }

  for id in 0..rng.between(1, 7) {
    var steps = List<Step>(), made = List<Reference>(), dice = random.stream(seed, id)
    for _ in 0..rng.between(1, 4) {
      access: Access = if rng.chance(0.4) { :write } else { :read }
      (first, size, rounds) = (rng.below(8), rng.between(1, 10), rng.between(1, 8))
      is_random = rng.chance(0.3)
      span = if is_sparse {
        distant_span(edit rng, if is_random { 1 << rng.between(0, 32) } else { size })
      } else {
        Span { first: u32(first), last: u32(first + size - 1) }
      }

      if is_random {
        steps.push(:scatter(access, span, size * rounds))
      } else {
        steps.append([:repeat(rounds), :sweep(access, span), :end])
      }

      for count in 0..size * rounds {
        offset = if is_random { dice.below(span.size()) } else { count % size }
        made.push(Reference { page: u32(span.first + offset), access })
      }
    }

    arrives = if rng.chance(0.5) { 0 } else { rng.below(300) }
    jobs.push(Job { name: "job{id}", importance: rng.between(1, 4), arrives, steps })
    references.push(made)
  }

  (Workload { settings, jobs }, references)
}

// It starts just below a power of two, so that different pages often share their low bits.
fn distant_span(edit rng: random.Rng, size: Int) -> Span {
  first = ((1 << rng.between(0, 32)) - rng.below(8)).clamp(0, (1 << 32) - size)
  Span { first: u32(first), last: u32(first + size - 1) }
}

test "the kernel matches the model" (seed: Int, control: Control) {
  (workload, references) = drawn_workload(seed)
  expect run_with_moves(workload, control) == modeled(workload, references, control)
}

test "it matches wherever the pages are, and a few references take little real memory" (
  seed: Int,
  control: Control,
) {
  (workload, references) = drawn_workload(seed, is_sparse: true)
  limits = tasks.Limits { memory: 4 << 20 }
  outcome = tasks.isolated(limits, () => run_with_moves(workload, control))
  expect outcome == modeled(workload, references, control)
}

test "it matches on fixed workloads, which have no sizes, and park and return often" {
  var moves = List<Move>()
  for seed in 0..200 {
    (workload, references) = drawn_workload(seed)
    outcome = run_with_moves(workload, :on)
    expect outcome == modeled(workload, references, :on)
    moves.extend(outcome.moves)
  }

  expect not moves.any(move => move.action is :hold | :start)
  for action in [Action.shed, :rotate_out, :bring_back] {
    expect moves.count(move => move.action == action) > 200
  }
}

// Adds a stream of overlapping jobs, most of which finish before their first sample, and shrinks
// the machine so that the long jobs often have to run alone.
fn drawn_stream(seed: Int) -> (Workload, List<List<Reference>>) {
  var (workload, references) = drawn_workload(seed)
  var rng = random.new(seed)
  workload.settings.memory = rng.between(1, 4)
  workload.settings.stay = rng.between(1, 20)
  for tick in 0..200 by 5 {
    count = rng.between(1, 4)
    steps: List<Step> = [:scatter(:read, Span { first: 0, last: 0 }, count)]
    workload.jobs.push(Job { name: "at{tick}", arrives: tick, steps })
    references.push(List.filled(count, Reference { page: 0, access: :read }))
  }

  (workload, references)
}

test "it matches while jobs keep arriving" (seed: Int, control: Control) {
  (workload, references) = drawn_stream(seed)
  expect run_with_moves(workload, control) == modeled(workload, references, control)
}

test "it matches on fixed streams, which often displace a job that has no sample" {
  var displaced = 0
  for seed in 0..60 {
    (workload, references) = drawn_stream(seed)
    outcome = run_with_moves(workload, :on)
    expect outcome == modeled(workload, references, :on)
    displaced += outcome.moves.count(move => move.action is :rotate_out and move.estimate == 0)
  }

  expect displaced > 60
}

// Gives most jobs a size, which may be too low, too high, or more than the memory.
fn drawn_with_sizes(seed: Int, is_stream: Bool = false) -> (Workload, List<List<Reference>>) {
  var (workload, references) = if is_stream { drawn_stream(seed) } else { drawn_workload(seed) }
  var rng = random.stream(seed, workload.jobs.size)
  most = workload.settings.memory + 2
  if rng.chance(0.5) { workload.settings.size = rng.between(1, most) }
  for edit job in workload.jobs {
    if rng.chance(0.7) { job.own_size = rng.between(0, most) }
  }

  (workload, references)
}

test "it matches when jobs have sizes" (seed: Int, is_stream: Bool) {
  (workload, references) = drawn_with_sizes(seed, is_stream)
  expect run_with_moves(workload, :on) == modeled(workload, references, :on)
}

test "it matches on fixed workloads with sizes, which make every kind of move often" {
  var moves = List<Move>()
  for seed in 0..300 {
    (workload, references) = drawn_with_sizes(seed)
    outcome = run_with_moves(workload, :on)
    expect outcome == modeled(workload, references, :on)
    moves.extend(outcome.moves)
  }

  for action in Action.all { expect moves.count(move => move.action == action) > 200 }
}

test "sizes never change the run without control" (seed: Int) {
  expect run_with_moves(drawn_with_sizes(seed).0, :off)
    == run_with_moves(drawn_workload(seed).0, :off)
}

// Makes some jobs far more important, so that patience has something to overrule.
fn drawn_with_patience(seed: Int, is_stream: Bool = false) -> (Workload, List<List<Reference>>) {
  var (workload, references) = drawn_with_sizes(seed, is_stream)
  var rng = random.stream(seed, workload.jobs.size + 1)
  workload.settings.patience = rng.between(1, if rng.chance(0.5) { 10 } else { 200 })
  for edit job in workload.jobs {
    if rng.chance(0.3) { job.importance = 1000 }
  }

  (workload, references)
}

fn Workload.with_patience(self, patience: Int) -> Workload {
  Workload { ..self, settings: Settings { ..@settings, patience } }
}

test "it matches with patience" (seed: Int, is_stream: Bool) {
  (workload, references) = drawn_with_patience(seed, is_stream)
  expect run_with_moves(workload, :on) == modeled(workload, references, :on)
}

test "it matches on fixed workloads with patience, which often changes the moves" {
  var changed = 0
  for seed in 0..300 {
    (workload, references) = drawn_with_patience(seed)
    outcome = run_with_moves(workload, :on)
    expect outcome == modeled(workload, references, :on)
    changed += Int(outcome.moves != run_with_moves(workload.with_patience(0), :on).moves)
  }

  expect changed > 100
}

test "patience never changes the run without control" (seed: Int, is_stream: Bool) {
  (workload, _) = drawn_with_patience(seed, is_stream)
  expect run_with_moves(workload, :off) == run_with_moves(workload.with_patience(0), :off)
}

test "listing the moves changes nothing else" (seed: Int, is_stream: Bool) {
  (workload, _) = drawn_with_patience(seed, is_stream)
  expect kernel.run(workload, :on, lists_moves: false)
    == Outcome { ..run_with_moves(workload, :on), moves: [] }
}

test "the longest patience is the same as none" (seed: Int) {
  (workload, _) = drawn_with_patience(seed)
  expect run_with_moves(workload.with_patience(Int.max_value()), :on)
    == run_with_moves(workload.with_patience(0), :on)
}

// Adds many short jobs and room for several, so that one review often moves a number of them.
fn drawn_crowd(seed: Int) -> (Workload, List<List<Reference>>) {
  var (workload, references) = drawn_with_patience(seed)
  var rng = random.stream(seed, workload.jobs.size + 2)
  workload.settings.memory = rng.between(8, 40)
  if rng.chance(0.5) { workload.settings.patience = 0 }
  for id in 0..rng.between(10, 30) {
    (pages, rounds) = (rng.between(1, 5), rng.between(1, 5))
    sweep = Step.sweep(:read, Span { first: 0, last: u32(pages - 1) })
    workload.jobs.push(Job {
      name: "short{id}",
      importance: rng.between(1, 3),
      own_size: rng.below(6),
      steps: [:repeat(rounds), sweep, :end],
    })

    references.push(List.filled_by(pages * rounds, at => Reference {
      page: u32(at % pages),
      access: :read,
    }))
  }

  (workload, references)
}

test "it matches in a crowd" (seed: Int) {
  set_time_limit(120s)
  (workload, references) = drawn_crowd(seed)
  expect run_with_moves(workload, :on) == modeled(workload, references, :on)
}

// The words of the whole report. Its ticks are given as if the clock had been `delay` behind.
fn report_with_delay(workload: Workload, delay: Int) -> List<List<Text>> {
  var delayed = copy workload
  for edit job in delayed.jobs { job.arrives += delay }
  controlled = run_with_moves(delayed, :on)
  text = report.moves(delayed, controlled)
    + report.comparison(delayed, run_with_moves(delayed, :off), controlled)
  text.lines().map(line => {
    var words = line.words().map(word => word.replace(",", ""))
    for at, edit word in words {
      if (at == 0 or line.starts_with("all done at tick")) and word.to_int() is some(tick) {
        word = "{tick - delay}"
      }
    }

    words
  })
}

test "delaying every arrival changes only the ticks of moves and of the last finish" (
  seed: Int,
  is_stream: Bool,
) {
  (drawn, _) = drawn_with_patience(seed, is_stream)
  workload = if seed % 2 == 0 { drawn } else { drawn.with_patience(0) }
  delay = each(1, 100_000_000, Int.max_value() - 1_000_000)
  expect report_with_delay(workload, delay) == report_with_delay(workload, 0)
}

// The lines that should follow the report's tables, from the model's own run with control.
fn modeled_warning(workload: Workload, references: [List<Reference>]) -> List<Text> {
  outcomes = modeled(workload, references, :on).jobs
  counted = List.filled_by(outcomes.size, id => Int(id)).filter(id => {
    JobOutcome { faults, pages_used, largest_estimate, .. } = outcomes[id]
    (faults - pages_used) * workload.settings.disk > references[id].size
      and largest_estimate < pages_used
      and largest_estimate < workload.settings.memory
  })

  worst = counted.min_by(id => (-outcomes[id].faults, id)) else return []
  JobOutcome { faults, pages_used, largest_estimate, .. } = outcomes[worst]

  // The drawn workloads are too small for any of these numbers to have a comma.
  [
    "",
    "Warning: {counted.size} of {outcomes.size} jobs thrashed with too low an estimate.",
    "Worst is job{worst}: pages used {pages_used}, largest estimate {largest_estimate}, "
      + "faults {faults}.",
    "Try a sample that makes sample x window about one pass over its pages.",
  ]
}

fn lines_after_tables(workload: Workload) -> List<Text> {
  text = report.comparison(workload, run_with_moves(workload, :off), run_with_moves(workload, :on))
  lines = text.lines()
  last_row = lines.find_where(line => line.starts_with("processor busy")) else panic("no totals")
  lines[last_row + 1..].map(line => "{line}")
}

test "the report's warning matches the model's" (seed: Int, is_sparse: Bool) {
  (workload, references) = drawn_workload(seed, is_sparse)
  expect lines_after_tables(workload) == modeled_warning(workload, references)
}

test "it matches on fixed workloads, of which many get a warning and many don't" {
  var warned = 0
  for seed in 0..200 {
    (workload, references) = drawn_workload(seed)
    lines = lines_after_tables(workload)
    expect lines == modeled_warning(workload, references)
    warned += Int(not lines.is_empty())
  }

  expect 20 < warned < 180
}

test "the warning matches when jobs have sizes" (seed: Int) {
  (workload, references) = drawn_with_sizes(seed)
  expect lines_after_tables(workload) == modeled_warning(workload, references)
}
