// Where a run begins on the script's clock, and where the clock ends.
import server/scenarios
import /src/main { refusal, sitout }
import ./reports { checked_report, looping_job }

with scenarios

test "the first arrival counts as the last review" {
  script = "window 1\nsample 250\n"
    + looping_job("a size 250 arrives 1000000", 1000, "read 0-1")
    + "job b size 100 arrives 1000000\nread 0\n"
  report = checked_report("clock_first_review", script, "--moves")
  expect report.moves_of("b") == "held at 1,000,000, started at 1,002,100"
}

test "processor busy is measured from the first arrival, and later idle time counts" {
  script = looping_job("late arrives 100000900", 50, "read 0")
    + looping_job("early arrives 100000000", 150, "read 0")

  // They make 200 references in 1,000 ticks.
  expect checked_report("clock_busy", script).figure("processor busy", "with control") == "20.0%"
}

test "a run that outlasts the clock is refused" {
  too_long = refusal(1, "the run outlasts the simulated 64-bit clock")
  expect sitout("", "disk {Int.max_value()}\njob a\nread 0") == too_long
  expect sitout("", "disk 1\njob a arrives 9223372036854775806\nread 0\n") == too_long
}
