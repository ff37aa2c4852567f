// Estimates one job's working set from a byte of reference history for each page.
//
// A reference sets the top bit of its page's window, and each sample shifts the histories right. So
// a history is nonzero for `window` samples after its page was last used. Histories belong to pages
// and not to frames, so a job doesn't look smaller because its frames were stolen.
import ./pages { Page, PageCount }

// How many samples a history remembers.
pub type Window = Int where 1 <= it <= 8

pub type WorkingSet {
  histories: List<u8>,
  // The pages whose history isn't zero, so that a sample needn't scan the whole address space.
  recent: List<Page>,
  reference_bit: u8,
}

pub fn WorkingSet.new(pages: PageCount, window: Window) -> WorkingSet {
  WorkingSet {
    histories: List.filled(pages, u8(0)),
    recent: [],
    reference_bit: u8(1) << (window - 1),
  }
}

pub fn WorkingSet.record(edit self, page: Page) {
  edit history = @histories[page]
  if history == 0 { @recent.push(page) }
  history |= @reference_bit
}

// Ends an interval, and returns how many pages were used in the last `window` intervals.
pub fn WorkingSet.sample(edit self) -> PageCount {
  estimate = @recent.size
  var kept = 0
  for at in 0..estimate {
    page = @recent[at]
    aged = @histories[page] >> 1
    @histories[page] = aged
    @recent[kept] = page
    kept += Int(aged != 0)
  }

  @recent.truncate(kept)
  estimate
}
