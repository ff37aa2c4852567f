import server/scenarios
import ./reports { checked_report, looping_job }

with scenarios

test "a job that's parked during its last read finishes, and never returns" {
  script = "memory 3\ndisk 10\nsample 1\nreview 1\n"
    + "job a\nread 0-1\njob b importance 9\nread 0 1 0 1\n"
  report = checked_report("parking_finish", script, "--moves")
  expect report.moves_of("a") == "parked at 22"
  expect report.figure("a", "with control") == "31" and report.figure("a", "ticks out") == "9"
}

test "a job with no sample is rotated out for one that has to run alone" {
  script = "memory 4\ndisk 1\nsample 50\nwindow 1\nreview 1\nstay 1\njob quick\nread 0\n"
    + looping_job("slow", 20, "read 0")
    + "job huge importance 100 size 5\nread 0-4\n"
  report = checked_report("parking_no_sample", script, "--moves")
  expect report.moves_of("slow") == "rotated out at 2, returned at 12"
  expect report.moves_of("huge") == "held at 0, started at 2"
}
