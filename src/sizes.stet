// Combines the size that an operator gave a job with what its samples counted.
import ./pages { PageCount }
import ./workload { JobSize, Settings }

// The estimate of a job that has made this many references. Its size is a floor until its samples
// have covered a whole window, or for good if no window could have that many pages.
pub fn estimate(
  size: JobSize,
  counted: PageCount,
  references: Int,
  settings: Settings,
) -> PageCount {
  // The size lapses at sample number `window`, unless it's above `sample` × `window`.
  claim if references / settings.sample >= settings.window
      and size <= settings.sample * settings.window {
    result == counted
  } else {
    result == max(size, counted)
  }

  // An understated size never hides pages that a sample saw.
  claim result >= counted

  if counted >= size { return counted }
  window_references = i128(settings.sample) * settings.window
  has_lapsed = size <= window_references <= references
  if has_lapsed { counted } else { size }
}
