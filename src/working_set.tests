test "a page counts once, until its window has passed" {
  window = each(1..=8)
  var working_set = WorkingSet(window)
  working_set.record(3)
  working_set.record(3)
  for _ in 0..window { expect working_set.sample() == 1 }
  expect working_set.sample() == 0
}

type FewPages = u32 where it < 12

test "the estimate counts the different pages in the last intervals" (
  intervals: List<List<FewPages>>,
  window: Window,
) {
  var working_set = WorkingSet(window)
  for at, interval in intervals {
    for page in interval { working_set.record(page) }
    var used = Set<u32>()
    for earlier in intervals[..at + 1].last_items(window) {
      for page in earlier { used.add(page) }
    }

    expect working_set.sample() == used.size
  }
}
