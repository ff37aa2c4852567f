// Draws small workloads that are short of memory, for the tests in this folder.
import random
import /src/pages { Access, Reference }
import /src/program { Span, Step }
import /src/workload { Job, Settings, Workload }

// `references` has each job's references written out in full, for the model.
pub data Drawn { workload: Workload, references: List<List<Reference>> }

// Draws a few long jobs, and adds whatever else is asked for. The long jobs depend only on the seed
// and `is_sparse`, so a test can compare a workload with and without an addition.
pub fn draw(
  seed: Int,
  is_sparse: Bool = false,
  has_stream: Bool = false,
  has_sizes: Bool = false,
  has_patience: Bool = false,
  has_crowd: Bool = false,
) -> Drawn {
  var drawn = draw_long_jobs(seed, is_sparse)
  if has_stream { drawn.add_stream(random.new(seed)) }

  // A seed's first streams are the jobs' own, one each. These additions take those that follow, so
  // that they don't repeat a job's random pages, or one another.
  first_unused = drawn.workload.jobs.size
  if has_sizes { drawn.add_sizes(random.stream(seed, first_unused)) }
  if has_patience { drawn.add_patience(random.stream(seed, first_unused + 1)) }
  if has_crowd { drawn.add_crowd(random.stream(seed, first_unused + 2)) }
  drawn
}

// Sparse jobs make as few references, but to pages anywhere in the address space.
fn draw_long_jobs(seed: Int, is_sparse: Bool) -> Drawn {
  var rng = random.new(seed), jobs = List<Job>(), references = List<List<Reference>>()
  settings = Settings {
    memory: rng.between(1, 24),
    disk: rng.between(1, 5),
    slice: rng.between(1, 9),
    sample: rng.between(1, 12),
    window: rng.between(1, 8),
    review: rng.between(1, 20),
    stay: if rng.chance(0.1) { none } else { rng.between(1, 120) },
    seed,
  }

  for id in 0..rng.between(1, 7) {
    // `dice` is the stream from which the kernel draws this job's random pages.
    var steps = List<Step>(), made = List<Reference>(), dice = random.stream(seed, id)
    for _ in 0..rng.between(1, 4) {
      access: Access = if rng.chance(0.4) { :write } else { :read }
      (first, size, rounds) = (rng.below(8), rng.between(1, 10), rng.between(1, 8))
      is_random = rng.chance(0.3)
      span = if is_sparse {
        distant_span(edit rng, if is_random { 1 << rng.between(0, 32) } else { size })
      } else {
        Span { first: u32(first), last: u32(first + size - 1) }
      }

      if is_random {
        steps.push(:scatter(access, span, size * rounds))
      } else {
        steps.append([:repeat(rounds), :sweep(access, span), :end])
      }

      for count in 0..size * rounds {
        offset = if is_random { dice.below(span.size()) } else { count % size }
        made.push(Reference { page: u32(span.first + offset), access })
      }
    }

    arrives = if rng.chance(0.5) { 0 } else { rng.below(300) }
    jobs.push(Job { name: "job{id}", importance: rng.between(1, 4), arrives, steps })
    references.push(made)
  }

  Drawn { workload: Workload { settings, jobs }, references }
}

// It starts just below a power of two, so that different pages often share their low bits.
fn distant_span(edit rng: random.Rng, size: Int) -> Span {
  first = ((1 << rng.between(0, 32)) - rng.below(8)).clamp(0, (1 << 32) - size)
  Span { first: u32(first), last: u32(first + size - 1) }
}

// Adds a stream of overlapping jobs, most of which finish before their first sample, and shrinks
// the machine so that the long jobs often have to run alone.
fn Drawn.add_stream(edit self, take rng: random.Rng) {
  @workload.settings.memory = rng.between(1, 4)
  @workload.settings.stay = rng.between(1, 20)
  for tick in 0..200 by 5 {
    count = rng.between(1, 4)
    steps: List<Step> = [:scatter(:read, Span { first: 0, last: 0 }, count)]
    @workload.jobs.push(Job { name: "at{tick}", arrives: tick, steps })
    @references.push(List.filled(count, Reference { page: 0, access: :read }))
  }
}

// Gives most jobs a size, which may be too low, too high, or more than the memory.
fn Drawn.add_sizes(edit self, take rng: random.Rng) {
  most = @workload.settings.memory + 2
  if rng.chance(0.5) { @workload.settings.size = rng.between(1, most) }
  for edit job in @workload.jobs {
    if rng.chance(0.7) { job.own_size = rng.between(0, most) }
  }
}

// Also makes some jobs far more important, so that patience has something to overrule.
fn Drawn.add_patience(edit self, take rng: random.Rng) {
  @workload.settings.patience = rng.between(1, if rng.chance(0.5) { 10 } else { 200 })
  for edit job in @workload.jobs {
    if rng.chance(0.3) { job.importance = 1000 }
  }
}

// Adds many short jobs and room for several, so that one review often moves a number of them. Half
// of the crowds lose any patience, so that they come in by urgency alone.
fn Drawn.add_crowd(edit self, take rng: random.Rng) {
  @workload.settings.memory = rng.between(8, 40)
  if rng.chance(0.5) { @workload.settings.patience = 0 }
  for id in 0..rng.between(10, 30) {
    (pages, rounds) = (rng.between(1, 5), rng.between(1, 5))
    sweep = Step.sweep(:read, Span { first: 0, last: u32(pages - 1) })
    @workload.jobs.push(Job {
      name: "short{id}",
      importance: rng.between(1, 3),
      own_size: rng.below(6),
      steps: [:repeat(rounds), sweep, :end],
    })

    @references.push(List.filled_by(pages * rounds, at => Reference {
      page: u32(at % pages),
      access: :read,
    }))
  }
}

pub fn with_patience(workload: Workload, patience: Int) -> Workload {
  Workload { ..workload, settings: Settings { ..workload.settings, patience } }
}
