import server/scenarios
import ./reports { checked_report, four_large_jobs, looping_job }

with scenarios

test "a job is held until its size fits, and a later one that fits starts at once" {
  script = looping_job("dem size 200", 100, "read 0-199")
    + looping_job("slope size 100", 50, "read 0-99")
    + looping_job("thumb arrives 500 size 56", 20, "read 0-55")
  report = checked_report("sizes_held", script, "--moves")
  expect report.figure("dem", "with control") == "33,258"
  expect report.moves_of("slope") == "held at 0, started at 33,258"
  expect report.moves_of("thumb") == ""
}

test "--set size overrides the setting, but not a job's own size" {
  script = "memory 10\ndisk 2\nsize 3\n"
    + looping_job("a", 5, "read 0-5")
    + looping_job("b", 5, "read 0-5")
    + looping_job("c size 0", 5, "read 0-1")
    + looping_job("d size 5000 arrives 1000", 5, "read 0-3")
  report = checked_report("sizes_override", script, "--moves --set size=6")
  expect ["a", "b", "c", "d"].map(job => report.figure(job, "size")) == ["6", "6", "0", "5,000"]
}

test "a held job starts when an overstated size lapses" {
  script = "memory 10\ndisk 2\nsample 10\nwindow 3\nreview 1\nstay 1000\n"
    + looping_job("a size 9", 50, "read 0-3")
    + looping_job("b size 5", 10, "read 0-4")

  // By tick 38, job a has made 30 references and waited for 4 reads.
  report = checked_report("sizes_overstated", script, "--moves")
  expect report.moves_of("b") == "held at 0, started at 38"
}

test "an overload parks a job that understated its size, soon after its start" {
  script = "memory 10\ndisk 2\nsample 8\nwindow 2\nreview 1\nstay 1000\n"
    + looping_job("first size 10", 1, "read 0-3")
    + looping_job("a size 3", 10, "read 0-7")
    + looping_job("b size 3 importance 2", 10, "read 0-7")
  report = checked_report("sizes_understated", script, "--moves")
  expect report.moves_of("b") == "held at 0, started at 12, parked at 40, returned at 120"
}

test "a job that has started isn't rotated out for a stay" {
  script = "memory 10\ndisk 1\nsample 8\nwindow 2\nreview 1\nstay 50\nsize 8\n"
    + looping_job("a", 12, "read 0-7")
    + looping_job("b importance 3", 12, "read 0-7")
    + looping_job("c importance 100 arrives 30", 3, "read 0-7")
  report = checked_report("sizes_start_stay", script, "--moves")
  expect report.moves_of("b") == "held at 0, started at 24, rotated out at 80, returned at 112"
  expect report.moves_of("c") == "held at 30, started at 80"
}

test "sizes keep large jobs apart, though no sample can confirm them" {
  report = checked_report("sizes_large_jobs", four_large_jobs(), "--set size=5000")
  expect report.figure("t0", "measured") == "1,600"
  expect report.figure("page faults", "with control") == "20,000"  // one for each page
}
