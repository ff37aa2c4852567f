// What's simulated: a machine, the settings of its scheduler, and the jobs.
import ./pages { Positive, Ticks }
import ./program { Step }
import ./working_set { Window }

pub data Workload { settings: Settings, jobs: List<Job> }

// The tick at which a run begins. No time before it counts.
pub fn Workload.first_arrival(self) -> Ticks { @jobs.map(job => job.arrives).min() else 0 }

pub data Settings {
  memory: Positive = 256,   // frames
  disk: Positive = 50,      // ticks to read or write one page
  slice: Positive = 100,    // references in one turn on the processor
  sample: Positive = 200,   // a job's own references between samples of its reference bits
  window: Window = 8,       // samples for which a page counts as used lately
  review: Positive = 2000,  // the fewest ticks between the reviews that samples prompt
  stay: Positive? = none,   // ticks for which a job that has returned keeps its place
  seed: Int = 1,            // for random references
  size: JobSize = 0,        // for the jobs that give none of their own
  patience: Ticks = 0,      // the wait after which a job is overdue, or 0 for no limit
}

// A job pages itself back in after each return, so a stay is wasted unless it's much longer than
// that takes. By default it lasts as long as filling the memory from the disk this many times.
const fills_per_stay = 8

pub fn Settings.minimum_stay(self) -> Positive {
  claim if @stay is some(given) { result == given }
  claim if @stay is none { result == min(8 * @memory * @disk, Int.max_value()) }

  // A stay that's too long for the clock is the same as one that lasts to its end.
  @stay else @memory.saturating_mul(@disk).saturating_mul(fills_per_stay)
}

expect Settings { memory: 1000, disk: 10 }.minimum_stay() == 80_000
expect Settings { memory: Int.max_value() }.minimum_stay() == Int.max_value()
expect Settings { stay: 5 }.minimum_stay() == 5

// 32 bits let the scheduler multiply an importance, a time and a size exactly in an i128.
pub type Importance = Int where 1 <= it < 1 << 32

// The pages that an operator says a job needs. 0 means that it has no size.
pub type JobSize = Int where 0 <= it < 1 << 32

pub data Job {
  name: Text,
  importance: Importance = 1,
  arrives: Ticks = 0,
  own_size: JobSize? = none,
  steps: List<Step> = [],
}

// A job's own size wins over the setting, even if it's 0.
pub fn Job.size(self, settings: Settings) -> JobSize { @own_size else settings.size }
