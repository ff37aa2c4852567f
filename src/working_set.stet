// Estimates one job's working set from a byte of reference history for each page.
//
// A reference sets the top bit of its page's window, and each sample shifts the histories right. So
// a history is nonzero for `window` samples after its page was last used. Histories belong to pages
// and not to frames, so a job doesn't look smaller because its frames were stolen.
import ./pages { Page, PageCount }

// How many samples a history remembers.
pub type Window = Int where 1 <= it <= 8

pub type WorkingSet {
  histories: List<u8>,  // This reaches to the highest page that has been recorded.
  // The pages whose history isn't zero, so that a sample needn't scan the whole address space.
  recent: List<Page>,
  reference_bit: u8,
}
  claim @reference_bit != 0
  claim every method { @reference_bit == old @reference_bit }
  claim every history in @histories { bit_length(history) <= bit_length(@reference_bit) }
  // Each page that has a history is listed once, and no other is.
  claim @recent.size == @histories.count(history => history != 0)
  claim every page in @recent { page < @histories.size and @histories[page] != 0 }
  claim every page, history in @histories {
    history == 0 or any listed in @recent { listed == page }
  }
  claim every i, page in @recent {
    every j in 0..i { @recent[j] != page }
  }

// For each page, how many more samples will count it, if it isn't used again.
spec fn WorkingSet.samples_left(self) -> [Int] { @histories.map(history => bit_length(history)) }

spec fn WorkingSet.window(self) -> Int { bit_length(@reference_bit) }

table bit_length(history: u8) -> Int {
  0         => 0
  1         => 1
  2..=3     => 2
  4..=7     => 3
  8..=15    => 4
  16..=31   => 5
  32..=63   => 6
  64..=127  => 7
  128..=255 => 8
}

pub fn WorkingSet.new(window: Window) -> WorkingSet {
  claim result.window() == window
  claim result.samples_left().is_empty()

  WorkingSet { histories: [], recent: [], reference_bit: u8(1) << (window - 1) }
}

pub fn WorkingSet.record(edit self, page: Page) {
  // A reference makes its page count for a whole window, and affects no other page.
  claim every other: Size {
    (@samples_left().get(other) else 0)
      == if other == page { @window() } else { (old self).samples_left().get(other) else 0 }
  }

  @histories.grow_to(Int(page) + 1, 0)
  edit history = @histories[page]
  if history == 0 { @recent.push(page) }
  history |= @reference_bit
}

// Ends an interval, and returns how many pages were used in the last `window` intervals.
pub fn WorkingSet.sample(edit self) -> PageCount {
  // It counts the pages that have a sample left, and uses one up for each.
  claim result == (old self).samples_left().count(left => left > 0)
  claim @samples_left() == (old self).samples_left().map(left => max(left - 1, 0))

  estimate = @recent.size
  var kept = 0
  for at in 0..estimate {
    // `recent[..kept]` has the aged pages that still count, and `recent[at..]` those yet to be
    // aged.
    invariant 0 <= kept <= at
      and @recent.size == estimate
      and @histories.size == old @histories.size
    invariant every i in at..estimate { @recent[i] == (old @recent)[i] }
    invariant every other, history in @histories {
      history
        == if any i in 0..at { (old @recent)[i] == other } {
          (old @histories)[other] >> 1
        } else {
          (old @histories)[other]
        }
    }

    invariant every other, history in @histories {
      history == 0 or any i in 0..estimate { (i < kept or i >= at) and @recent[i] == other }
    }

    invariant @histories.count(history => history != 0) == kept + estimate - at
    invariant every i in 0..kept { @recent[i] < @histories.size and @histories[@recent[i]] != 0 }
    invariant every i in 0..kept {
      every j in 0..estimate {
        if j < i or j >= at { @recent[j] != @recent[i] }
      }
    }

    page = @recent[at]
    aged = @histories[page] >> 1
    @histories[page] = aged
    @recent[kept] = page
    kept += Int(aged != 0)
  }

  @recent.truncate(kept)
  estimate
}
