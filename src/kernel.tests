import ./script

// Scripts are written on one line here, with a semicolon for each line break.
fn workload(lines: Str) -> Workload { script.parse(lines.replace(";", "\n")) }

fn uncontrolled(lines: Str) -> Outcome { run(workload(lines)) }

fn Outcome.finishes(self) -> List<Ticks> { @jobs.map(job => job.finished_at) }

test "a reference takes a tick, and a fault adds a read from the disk" {
  expect uncontrolled("disk 10; job a; read 0-2 0-2").jobs
    == [JobOutcome { finished_at: 36, references: 6, faults: 3 }]
}

test "evicting a dirty page adds a write" {
  outcome = uncontrolled("memory 1; disk 10; job a; write 0; read 1 2")
  expect outcome.finishes() == [43] and outcome.write_backs == 1
}

test "faults queue for the disk, and one job computes while another waits" {
  expect uncontrolled("disk 10; job a; read 0 0 0 0; job b; read 0").finishes() == [14, 21]
}

test "ready jobs take turns by the slice" {
  jobs = "job a; read 0 0 0 0 0; job b; read 0 0 0"
  expect uncontrolled("disk 1; slice 2; {jobs}").finishes() == [8, 6]
  expect uncontrolled("disk 1; slice 9; {jobs}").finishes() == [6, 8]
}

test "jobs start when they arrive, whatever their order in the script" {
  expect uncontrolled("disk 10; job a arrives 1000000000000; read 0; job b arrives 5; read 0")
      .finishes()
    == [1_000_000_000_011, 16]
}

test "a run that outlasts the clock fails" {
  last = Int.max_value()
  expect uncontrolled("disk 1; job a arrives {last - 2}; read 0").finishes() == [last]
  expect uncontrolled("job a arrives {last}; read 0") fails ClockOverflow {}
  expect uncontrolled("disk {last}; job a; read 0") fails ClockOverflow {}
}
