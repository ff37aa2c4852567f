fn job(job: JobId, estimate: PageCount, importance: Importance = 1, since: Ticks = 0) -> Standing {
  Standing { job, importance, estimate, since }
}

test "the less important, the larger or the longer-running job leaves first" {
  expect leaves_before(job(0, 10), job(1, 10, importance: 2))
  expect leaves_before(job(0, 11), job(1, 10))
  expect leaves_before(job(0, 30, importance: 2), job(1, 10))
  expect leaves_before(job(0, 10), job(1, 10, since: 5))
  expect leaves_before(job(1, 10), job(0, 10))
}

test "the heaviest job is the last to leave" {
  expect find_heaviest([]) is none
  expect find_heaviest([job(0, 10), job(1, 5), job(2, 20)]) == 1
  expect find_heaviest([job(1, 10), job(0, 10), job(2, 10)]) == 1
}

test "the more important, the smaller or the longer-parked job returns first" {
  expect returns_before(job(1, 10, importance: 2), job(0, 10), 100)
  expect returns_before(job(1, 9), job(0, 10), 100)
  expect returns_before(job(1, 10), job(0, 10, since: 1), 100)
  expect returns_before(job(0, 10), job(1, 10), 100)
}

test "enough time out makes up for importance and size" {
  humble = job(0, 100)
  expect not returns_before(humble, job(1, 10, importance: 5, since: 489), 499)
  expect returns_before(humble, job(1, 10, importance: 5, since: 491), 501)
}

test "a lead lasts until the very tick before a heavier job overtakes" {
  (humble, heavy) = (job(1, 100), job(0, 10, importance: 5, since: 490))
  expect leads_until(humble, heavy, 490) == 500
  expect returns_before(humble, heavy, 500) and returns_before(heavy, humble, 501)
  expect leads_until(heavy, humble, 501) == Int.max_value()

  // This one would overtake only after the clock has run out.
  expect leads_until(job(0, 10, 9), job(1, 10, 10, since: 1 << 62), 1 << 62) == Int.max_value()
}

test "the largest numbers are compared exactly" {
  most = (1 << 32) - 1
  expect returns_before(job(1, 1 << 32, most), job(0, 1 << 32, most - 1), Int.max_value())
}

fn parked_for(needed: Int) -> List<JobId> {
  var by_weight = lightest_first([job(0, 10, 9), job(1, 50, 20), job(2, 5), job(3, 8)])
  chosen = choose_to_park(edit by_weight, needed).map(job => job.job)

  // The others are left for the next choice, even those that were spared.
  expect (chosen + by_weight.unordered().map(job => job.job)).sorted() == [0, 1, 2, 3]
  chosen
}

test "no more jobs are parked than it takes" {
  expect parked_for(0) == []
  expect parked_for(8) == [3]
  expect parked_for(13) == [3, 2]
  expect parked_for(14) == [1]
  expect parked_for(51) == [3, 1]
  expect parked_for(99) == [3, 2, 1, 0]
}
