const machine = Settings { memory: 10, disk: 5 }

// It spends 10 ticks reading pages back in, and 9 computing.
const missed = JobOutcome { references: 9, faults: 8, pages_used: 6, largest_estimate: 5 }

fn is_warned_of(job: JobOutcome) -> Bool { find([job], machine) is not none }

test "a job thrashed only if reading pages back in took longer than its computing" {
  expect is_warned_of(missed)
  expect not is_warned_of(JobOutcome { ..missed, references: 10 })
  expect not is_warned_of(JobOutcome { ..missed, pages_used: 8 })
}

test "an estimate is too low only if it's below both the pages used and the memory" {
  expect not is_warned_of(JobOutcome { ..missed, largest_estimate: 6 })

  oversized = JobOutcome { references: 40, faults: 40, pages_used: 20 }
  expect is_warned_of(JobOutcome { ..oversized, largest_estimate: 9 })
  expect not is_warned_of(JobOutcome { ..oversized, largest_estimate: 10 })
}

test "the worst is the counted job with the most faults, or the earliest of equals" {
  worse = JobOutcome { ..missed, faults: 9 }
  well_estimated = JobOutcome { references: 99, faults: 99, pages_used: 6, largest_estimate: 6 }
  expect find([well_estimated, missed, worse, worse, missed], machine)
    == Warning { count: 4, worst: 2 }
}

expect find([], machine) is none
expect find([missed], Settings { disk: Int.max_value() }) == Warning { count: 1, worst: 0 }
