// Finds the jobs that thrashed without the scheduler knowing how large they were.
import ./kernel { JobOutcome }
import ./pages { JobId }
import ./workload { Settings }

// How many jobs thrashed with too low an estimate, and which of them had the most faults.
pub data Warning { count: Int, worst: JobId }

// The rule in full. It shares nothing with the code that it checks.
spec fn is_counted(job: JobOutcome, settings: Settings) -> Bool {
  (job.faults - job.pages_used) * settings.disk > job.references
    and job.largest_estimate < job.pages_used
    and job.largest_estimate < settings.memory
}

// No counted job has more faults than this one, and no earlier one has as many.
spec fn is_worst(worst: JobId, jobs: [JobOutcome], settings: Settings) -> Bool {
  worst < jobs.size and is_counted(jobs[worst], settings) and every id, job in jobs {
    if is_counted(job, settings) {
      job.faults < jobs[worst].faults or (job.faults == jobs[worst].faults and worst <= id)
    }
  }
}

// Judges the jobs of the run with control. Returns none if there's nothing to warn of.
pub fn find(jobs: [JobOutcome], settings: Settings) -> Warning? {
  claim (result is not none) == jobs.any(job => is_counted(job, settings))
  claim if result is some(found) {
    found.count == jobs.count(job => is_counted(job, settings))
      and is_worst(found.worst, jobs, settings)
  }

  // Nobody is sent to tune `sample` for a job that read each page only once, as a scan does.
  claim if result is some(found) and jobs[found.worst].references >= 0 {
    jobs[found.worst].faults > jobs[found.worst].pages_used
  }

  var count = 0, worst: JobId? = none
  for id, job in jobs {
    invariant count == jobs[..id].count(judged => is_counted(judged, settings))
    invariant if worst is some(so_far) {
      is_worst(so_far, jobs[..id], settings)
    } else {
      count == 0
    }

    if not (has_thrashed(job, settings) and is_underestimated(job, settings)) { continue }
    count += 1
    if worst is some(earlier) and jobs[earlier].faults >= job.faults { continue }
    worst = id
  }

  Warning { count, worst: try worst }
}

// Reading pages back in took longer than computing. Each page has to be read once in any case.
fn has_thrashed(job: JobOutcome, settings: Settings) -> Bool {
  (i128(job.faults) - job.pages_used) * settings.disk > job.references
}

// An estimate that fills the memory already has the job run alone, so a larger one wouldn't help.
fn is_underestimated(job: JobOutcome, settings: Settings) -> Bool {
  job.largest_estimate < min(job.pages_used, settings.memory)
}
