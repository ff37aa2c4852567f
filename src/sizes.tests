const settings = Settings { sample: 10, window: 3 }

test "a size is a floor until the job's sample number `window`" {
  expect estimate(9, 4, references: 29, settings) == 9
  expect estimate(9, 12, references: 20, settings) == 12
  expect estimate(9, 4, references: 30, settings) == 4
}

test "a size that no sample could confirm never lapses" {
  expect estimate(30, 4, references: 30, settings) == 4
  expect estimate(31, 4, references: Int.max_value(), settings) == 31
}

expect estimate(9, 4, Int.max_value(), Settings { sample: Int.max_value() }) == 9
