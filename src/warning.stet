// Finds the jobs that thrashed without the scheduler knowing how large they were.
import ./kernel { JobOutcome }
import ./pages { JobId }
import ./workload { Settings }

// How many jobs thrashed with too low an estimate, and which of them had the most faults.
pub data Warning { count: Int, worst: JobId }

// Judges the jobs of the run with control. Returns none if there's nothing to warn of.
pub fn find(jobs: [JobOutcome], settings: Settings) -> Warning? {
  var count = 0, worst: JobId? = none
  for id, job in jobs {
    if not (has_thrashed(job, settings) and is_underestimated(job, settings)) { continue }
    count += 1
    if worst is some(earlier) and jobs[earlier].faults >= job.faults { continue }
    worst = id
  }

  Warning { count, worst: try worst }
}

// Reading pages back in took longer than computing. Each page has to be read once in any case.
fn has_thrashed(job: JobOutcome, settings: Settings) -> Bool {
  (i128(job.faults) - job.pages_used) * settings.disk > job.references
}

// An estimate that fills the memory already has the job run alone, so a larger one wouldn't help.
fn is_underestimated(job: JobOutcome, settings: Settings) -> Bool {
  job.largest_estimate < min(job.pages_used, settings.memory)
}
