// What's simulated: a machine, the settings of its scheduler, and the jobs.
import ./pages { Positive, Ticks }
import ./program { Step }
import ./working_set { Window }

pub data Workload { settings: Settings, jobs: List<Job> }

pub data Settings {
  memory: Positive = 256,    // frames
  disk: Positive = 50,       // ticks to read or write one page
  slice: Positive = 100,     // references in one turn on the processor
  sample: Positive = 500,    // a job's own references between samples of its reference bits
  window: Window = 4,        // samples for which a page counts as used lately
  review: Positive = 2000,   // the fewest ticks between the reviews that samples prompt
  stay: Positive = 100_000,  // ticks for which a job that has returned keeps its place
  seed: Int = 1,             // for random references
}

// 32 bits let the scheduler multiply an importance, a time and a size exactly in an i128.
pub type Importance = Int where 1 <= it < 1 << 32

pub data Job { name: Text, importance: Importance = 1, arrives: Ticks = 0, steps: List<Step> = [] }
