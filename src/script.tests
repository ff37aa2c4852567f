const sample_script = """
  memory 64  # frames
  stay 900

  job slope arrives 7 importance 3
    repeat 2
      read 0-9 12
      write 50 among 3-4
    end
  job shade
    write 0
  """

test "a script has settings and then jobs" {
  expect parse(sample_script) == Workload {
    settings: Settings { memory: 64, stay: 900 },
    jobs: [
      Job {
        name: "slope",
        importance: 3,
        arrives: 7,
        steps: [
          :repeat(2),
          :sweep(:read, Span { first: 0, last: 9 }),
          :sweep(:read, Span { first: 12, last: 12 }),
          :scatter(:write, Span { first: 3, last: 4 }, 50),
          :end,
        ],
      },
      Job { name: "shade", steps: [:sweep(:write, Span { first: 0, last: 0 })] },
    ],
  }
}

test "each setting goes to its own field" {
  expect parse("memory 1\ndisk 2\nslice 3\nsample 4\nwindow 5\nreview 6\nstay 7\nseed -8").settings
    == Settings { memory: 1, disk: 2, slice: 3, sample: 4, window: 5, review: 6, stay: 7, seed: -8 }
}

fn sizes(script: Str) -> List<JobSize> {
  Workload { settings, jobs } = parse(script)
  jobs.map(job => job.size(settings))
}

test "a job's own size wins over the setting, even if it's 0" {
  jobs = "job a\nread 0\njob b size 0\nread 0\njob c size 4294967295\nread 0"
  expect sizes(jobs) == [0, 0, 4294967295]
  expect sizes("size 7\n{jobs}") == [7, 0, 4294967295]
}

test "a size may come anywhere in a job's heading" {
  expected = parse("job a importance 2 arrives 3 size 4\nread 0")
  expect parse("job a size 4 importance 2 arrives 3\nread 0") == expected
  expect parse("job a arrives 3 size 4 importance 2\nread 0") == expected
}

test "a script that was saved on Windows reads the same" {
  expect parse("\u{feff}" + sample_script.replace("\n", "\r\n")) == parse(sample_script)
}

fn complaint(script: Str) -> Text {
  _ = parse(script) catch e { return "{e.line}: {e.message}" }
  "accepted"
}

test "a mistake in a setting is reported with its line" {
  expect complaint("\nmemory 0") == "2: expected 1 or more, but found '0'"
  expect complaint("window 9") == "1: expected 1 to 8, but found '9'"
  expect complaint("stay long") == "1: expected a 64-bit whole number, but found 'long'"
  expect complaint("frames 9") == "1: there's no setting called 'frames'"
  expect complaint("disk") == "1: expected a setting and its value, or a job, but found 'disk'"
  expect complaint("disk 1\ndisk 2") == "2: 'disk' is already set"
}

test "a mistake in a job's heading is reported with its line" {
  expect complaint("job") == "1: a job needs a name"
  expect complaint("job a\u{1b}") == "1: a job's name can't have control characters"
  expect complaint("job a\nread 0\njob a") == "3: there's already a job called 'a'"
  expect complaint("job a importance 0") == "1: expected 1 to 4294967295, but found '0'"
  expect complaint("job a arrives -1") == "1: expected 0 or more, but found '-1'"
  expect complaint("job a arrives 1 arrives 2") == "1: 'arrives' is already set"
  expect complaint("job a b")
    == "1: expected 'size N', 'importance N' or 'arrives TICK', but found 'b'"
  expect complaint("job a\njob b\nread 0") == "1: this job makes no references"
}

test "a bad or repeated size is reported with its line" {
  size = each("size", "job a size")
  bad = each("-1", "4294967296")
  expect complaint("{size} {bad}") == "1: expected 0 to 4294967295, but found '{bad}'"
  expect complaint("{size} big") == "1: expected a 64-bit whole number, but found 'big'"
  expect complaint("size 0\nsize 0") == "2: 'size' is already set"
  expect complaint("job a size 0 size 0") == "1: 'size' is already set"
}

test "patience is 0 unless it's given, and may be any number of ticks" {
  expect parse("").settings.patience == 0
  patience = each(0, 1, Int.max_value())
  expect parse("patience {patience}").settings == Settings { patience }
}

test "a bad or repeated patience is reported with its line" {
  expect complaint("patience -1") == "1: expected 0 or more, but found '-1'"
  bad = each("soon", "9223372036854775808")
  expect complaint("patience {bad}") == "1: expected a 64-bit whole number, but found '{bad}'"
  expect complaint("patience 0\npatience 0") == "2: 'patience' is already set"
}

test "a mistake in a step is reported with its line" {
  expect complaint("job a\nrepeat 2\nread 0") == "2: this repeat has no end"
  expect complaint("job a\nread 0\nend") == "3: there's no repeat to end"
  expect complaint("job a\nrepeat 2\nend") == "3: the repeat is empty"
  expect complaint("job a\nread 0 among 1-2") == "2: expected 1 or more, but found '0'"
  expect complaint("job a\n{each("read", "memory 5")}").starts_with("2: expected 'read PAGES'")
  expect complaint("job a\nread {each("9-3", "-1", "1-", "x", "4294967296")}")
    .starts_with("2: expected a page")
}

type Printable = u8 where '!' <= it <= '~'

test "no character inside a word hides the rest of its line" (rest: List<Printable>) {
  tail = "{Char(each(u8('!')..='~'))}{rest.map(c => "{Char(c)}").join("")}"
  expect parse("job a{tail} importance 2 arrives 3 size 4\nread 5 6").jobs
    == [Job { ..parse("job a importance 2 arrives 3 size 4\nread 5 6").jobs[0], name: "a{tail}" }]

  // Anywhere else, it spoils the word.
  for line in ["memory 8", "job a size 4", "job a\nread 0-9", "job a\nrepeat 2\nread 0\nend"] {
    expect complaint("{line}{tail}x").contains("{tail}x'")
  }
}

test "a comment may follow any line, and say anything" (words: List<Printable>) {
  comment = "{each(" ", "\t")}#{words.map(c => "{Char(c)}").join("")} size 9 #"
  expect parse(sample_script.replace("\n", "{comment}\n")) == parse(sample_script)
}
