import server/scenarios
import ./reports { checked_report, four_large_jobs, looping_job }

with scenarios

test "large jobs get a warning, until the sample covers their pages" {
  expect checked_report("warning_large_jobs", four_large_jobs()).warning() == [
    "Warning: 4 of 4 jobs thrashed with too low an estimate.",
    "Worst is t0: pages used 5,000, largest estimate 1,600, faults 200,000.",
  ]

  expect checked_report("warning_cured", four_large_jobs(), "--set sample=625").warning() == []
}

test "a scan gets no warning, since it reads no page back in" {
  script = "job scan\nread 0-19999\n"
    + looping_job("a", 500, "read 0-59")
    + looping_job("b", 500, "read 0-59")
  report = checked_report("warning_scan", script)
  expect report.figure("page faults", "with control") == "20,120"  // one for each page
  expect report.warning() == []
}

test "reading back has to take longer than computing, by the disk that --set gives" {
  // It makes five references, and reads one page back in.
  script = "memory 2\ndisk 4\njob a\nread 0 1 2 4294967295 0\n"
  expect checked_report("warning_equal_times", script, "--set disk=5").warning() == []
  expect checked_report("warning_longer_reading", script, "--set disk=6").warning() == [
    "Warning: 1 of 1 jobs thrashed with too low an estimate.",
    "Worst is a: pages used 4, largest estimate 0, faults 5.",
  ]
}

test "a job whose estimate fills the memory gets no warning" {
  script = "memory 8\nsample 4\nwindow 2\n" + looping_job("a", 10, "read 0-11")
  report = checked_report("warning_full_memory", script)
  expect report.figure("page faults", "with control") == "120"  // one for each reference
  expect report.warning() == []
}

test "short jobs that thrash before their first sample get a warning" {
  script = "memory 40\n"
    + List.filled_by(4, id => looping_job("s{id} arrives {500 * id}", 5, "read 0-19")).join("")
  expect checked_report("warning_short_jobs", script).warning() == [
    "Warning: 3 of 4 jobs thrashed with too low an estimate.",
    "Worst is s2: pages used 20, largest estimate 0, faults 32.",
  ]
}

test "the warning judges the run with control, and comes last with --moves too" {
  each_page_twice = List.filled_by(22, page => "{page} {page}").join(" ")
  script = "memory 30\ndisk 10\nsample 4\nwindow 3\nreview 20\nstay 1500\n"
    + looping_job("small", 60, "read 0-9")
    + looping_job("wide", 4, "write 0-23")
    + looping_job("twice", 5, "read {each_page_twice}")
    + looping_job("late arrives 300", 8, "read 0-19")
  expect checked_report("warning_with_moves", script, "--moves").warning() == [
    "Warning: 3 of 4 jobs thrashed with too low an estimate.",
    "Worst is twice: pages used 22, largest estimate 6, faults 110.",
  ]
}

test "the warning counts a size that never lapsed as the largest estimate" {
  script = "memory 16\ndisk 10\nsample 2\nwindow 2\n"
    + looping_job("right size 8", 6, "read 0-7")
    + looping_job("low size 8", 6, "read 0-23")
    + looping_job("none", 5, "read 0-15")
  report = checked_report("warning_unlapsed_size", script, "--moves")
  expect report.figure("low", "measured") == "4"
  expect report.warning() == [
    "Warning: 2 of 3 jobs thrashed with too low an estimate.",
    "Worst is low: pages used 24, largest estimate 8, faults 144.",
  ]
}
