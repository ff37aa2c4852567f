import tasks
import ./script

pub fn run_with_moves(workload: Workload, control: Control) -> Outcome {
  run(workload, control, lists_moves: true)
}

// Scripts are written on one line here, with a semicolon for each line break.
fn workload(lines: Str) -> Workload { script.parse(lines.replace(";", "\n")) }

fn uncontrolled(lines: Str) -> Outcome { run_with_moves(workload(lines), :off) }
fn controlled(lines: Str) -> Outcome { run_with_moves(workload(lines), :on) }

fn Outcome.finishes(self) -> List<Ticks> { @jobs.map(job => job.finished_at) }

test "a reference takes a tick, and a fault adds a read from the disk" {
  expect uncontrolled("disk 10; job a; read 0-2 0-2").jobs
    == [JobOutcome { finished_at: 36, references: 6, faults: 3, pages_used: 3 }]
}

test "evicting a dirty page adds a write" {
  outcome = uncontrolled("memory 1; disk 10; job a; write 0; read 1 2")
  expect outcome.finishes() == [43] and outcome.write_backs == 1
}

test "a page is counted as used once, however often it's read back in" {
  job = controlled("memory 2; job a; read 0 1 4294967295 0 64 1").jobs[0]
  expect job.faults == 6 and job.pages_used == 4
}

test "only the random pages that were drawn count as used" {
  expect controlled("job a; read 3 among 0-4294967295").jobs[0].pages_used == 3
}

test "the largest estimate may come from any sample, even at the last reference" {
  settings = "sample 3; window 1"
  expect controlled("{settings}; job a; read 0 1").jobs[0].largest_estimate == 0
  expect controlled("{settings}; job a; read 0 1 2 0 0 0").jobs[0].largest_estimate == 3
  expect controlled("{settings}; job a; read 0 0 0 0 1 2").jobs[0].largest_estimate == 3
}

test "a size counts as the largest estimate only if it never lapsed" {
  script = "sample 2; window 2; job a size"
  expect controlled("{script} 4; read 0 0 0").jobs[0].largest_estimate == 4
  expect controlled("{script} 4; read 0 0 0 0").jobs[0].largest_estimate == 1
  expect controlled("{script} 5; read 0 0 0 0").jobs[0].largest_estimate == 5
  expect controlled("{script} 5; read 0 0 0 0").jobs[0].measured == 1
  expect controlled("{script} 1; read 0 1 2").jobs[0].largest_estimate == 2
}

test "faults queue for the disk, and one job computes while another waits" {
  expect uncontrolled("disk 10; job a; read 0 0 0 0; job b; read 0").finishes() == [14, 21]
}

test "ready jobs take turns by the slice" {
  jobs = "job a; read 0 0 0 0 0; job b; read 0 0 0"
  expect uncontrolled("disk 1; slice 2; {jobs}").finishes() == [8, 6]
  expect uncontrolled("disk 1; slice 9; {jobs}").finishes() == [6, 8]
}

test "jobs start when they arrive, whatever their order in the script" {
  expect uncontrolled("disk 10; job a arrives 1000000000000; read 0; job b arrives 5; read 0")
      .finishes()
    == [1_000_000_000_011, 16]
}

test "a run that outlasts the clock fails" {
  last = Int.max_value()
  expect uncontrolled("disk 1; job a arrives {last - 2}; read 0").finishes() == [last]
  expect uncontrolled("job a arrives {last}; read 0") fails ClockOverflow {}
  expect uncontrolled("disk {last}; job a; read 0") fails ClockOverflow {}
}

test "jobs that each read one high page take little real memory" {
  lines = List.filled_by(100, job => "job j{job}; read 10000000").join("; ")
  outcome = tasks.isolated(limits: tasks.Limits { memory: 16 << 20 }, () => controlled(lines))
  expect outcome.finishes() == List.filled_by(100, job => 50 * job + 51)
}

test "an arrival is judged before a read that ends at its tick" {
  jobs = "memory 1; disk 10; size 1; job a; read 0; job b arrives 11; read 0"
  expect controlled(jobs).moves == [
    Move { tick: 11, job: 1, action: :hold, estimate: 1, demand: 1 },
    Move { tick: 11, job: 1, action: :start, estimate: 1, demand: 1 },
  ]
}

test "a hold prompts no review, and isn't counted as parking" {
  outcome = controlled(
    "memory 1; disk 10; stay 1; size 1; job a; read 0 0 0; "
      + "job b importance 9 arrives 2; read 0; job c arrives 5; read 0"
  )

  expect outcome.finishes() == [13, 24, 35]
  expect outcome.jobs.map(job => job.ticks_held) == [0, 11, 19]
  expect outcome.jobs.all(job => job.times_parked == 0 and job.ticks_parked == 0)
}

const two_sweeps = "job a; repeat 500; read 0-59; end; job b; repeat 500; read 0-59; end"

test "parking one of two jobs that thrash lets both finish far sooner" {
  thrashing = uncontrolled("memory 100; {two_sweeps}")
  outcome = controlled("memory 100; {two_sweeps}")
  expect thrashing.moves == []
  for job in 0..2 {
    expect outcome.jobs[job].references == 30_000
    expect outcome.jobs[job].finished_at * 10 < thrashing.jobs[job].finished_at
  }
}

test "control changes nothing when the jobs fit" {
  expect controlled("memory 120; {two_sweeps}") == uncontrolled("memory 120; {two_sweeps}")
}

test "a job that's parked pays for its dirty pages, and takes up its fault when it returns" {
  // b's second reference, at tick 22, takes the demand to 4 pages. Its dirty page is written from
  // 31 to 41, after a's read, and then its own two reads follow.
  outcome = controlled(
    "memory 3; disk 10; sample 1; review 1; job a importance 2; read 0-1; " + "job b; write 0 1 0"
  )

  expect outcome.moves == [
    Move { tick: 22, job: 1, action: :shed, estimate: 2, demand: 2 },
    Move { tick: 31, job: 1, action: :bring_back, estimate: 2, demand: 2 },
  ]

  expect outcome.write_backs == 1
  expect outcome.jobs[1] == JobOutcome {
    finished_at: 62,
    references: 3,
    faults: 3,
    pages_used: 2,
    measured: 2,
    largest_estimate: 2,
    times_parked: 1,
    ticks_parked: 9,
  }
}

test "a large, unimportant job isn't starved by small, important ones" {
  var lines = "memory 50; disk 2; stay 1000; job humble; repeat 100; read 0-49; end"
  for job in 0..8 {
    lines.add("; job vip{job} importance 5; repeat 20000; read 0-9; end")
  }

  finishes = controlled(lines).finishes()
  expect finishes[1..].all(finish => finishes[0] * 2 < finish)
}

// A job of one page arrives every 15 ticks, until `end`. Each takes at least 20, so there's always
// one running, though neither the processor nor the disk is overloaded.
fn arrivals_until(end: Ticks, references: Int, importance: Int) -> Text {
  var lines = ""
  for tick in 0..end by 15 {
    lines.add("; job at{tick} arrives {tick} importance {importance}; read {references} among 0")
  }

  lines
}

test "a job isn't starved by small jobs that keep arriving, sampled or not" {
  pages = each(10, 11)       // It fills the memory, or has to run alone.
  references = each(10, 13)  // The small jobs finish before their first sample, or after it.
  stream = arrivals_until(60_000, references, importance: each(1, 2))
  settings = "memory 10; disk 10; sample 11; review 1; stay 600"
  large = "job large; repeat 3; read 0-{pages - 1}; end"
  rival = "job rival importance 2; repeat 9; read 0-5; end"

  outcome = controlled("{settings}; {large}; {rival}{stream}")
  expect outcome.jobs[0].times_parked > 0
  expect outcome.jobs[0].finished_at < 40_000
}

test "a held job isn't starved by small jobs that keep fitting ahead of it" {
  pages = each(10, 11)  // It fills the memory, or has to run alone.
  stream = arrivals_until(60_000, references: each(10, 13), importance: each(1, 2))
  settings = "memory 10; disk 10; sample 11; review 1; stay 600; size 1"
  large = "job large arrives 1 size {pages}; repeat 3; read 0-{pages - 1}; end"

  outcome = controlled("{settings}; {large}{stream}")
  expect outcome.jobs[0].ticks_held > 0
  expect outcome.jobs[0].finished_at < 40_000
}
