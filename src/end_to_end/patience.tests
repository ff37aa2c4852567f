import server/scenarios
import ./reports { checked_report, looping_job }

with scenarios

const small_machine = "memory 10\ndisk 1\nsample 4\nwindow 2\nstay 20\n"

test "patience caps the wait beside a far more important job" {
  script = looping_job("watch importance 1000", 500000, "read 0-9")
    + looping_job("mosaic", 1000, "read 0-249")
  report = checked_report("patience_capped", script, "--moves --set patience=200000")
  expect report.moves_of("mosaic").starts_with("parked at 40,512, returned at 240,512")
  expect report.figure("mosaic", "times parked") == "3"
  expect report.figure("mosaic", "ticks out") == "600,200"
}

test "a held job can be overdue, unless --set takes the limit away" {
  script = "{small_machine}review 1\npatience 40\n"
    + looping_job("a importance 1000 size 4", 30, "read 0-3")
    + looping_job("b size 8", 2, "read 0-7")
  expect checked_report("patience_held", script, "--moves").figure("b", "ticks held") == "40"

  unlimited = checked_report("patience_taken_away", script, "--moves --set patience=0")
  expect unlimited.figure("b", "ticks held") == "124"
}

test "overdue jobs go first at the next review, the longest wait first" {
  script = "{small_machine}review 1000\npatience 30\n"
    + looping_job("first size 8", 5, "read 0-7")
    + looping_job("vip importance 100 size 8 arrives 45", 1, "read 0-7")
    + looping_job("late importance 5 size 4 arrives 10", 2, "read 0-3")
    + looping_job("x size 3 arrives 3", 1, "read 0-2")
    + looping_job("y size 3 importance 9 arrives 3", 1, "read 0-2")
  report = checked_report("patience_order", script, "--moves")
  expect report.jobs_that("started") == ["x", "y", "late", "vip"]
}

// Job b is overdue at tick 60. From the lightest, the others are tiny, mid and top.
fn three_weights(tiny_rounds: Int) -> Text {
  "{small_machine}review 1\npatience 60\n"
    + looping_job("tiny importance 100 size 1", tiny_rounds, "read 0")
    + looping_job("mid importance 800 size 4", 20, "read 0-3")
    + looping_job("top importance 2000 size 4", 20, "read 0-3")
    + looping_job("b size 5", 2, "read 0-4")
}

test "the lightest running job makes way for an overdue one" {
  report = checked_report("patience_lightest", three_weights(60), "--moves")
  expect report.figure("tiny", "with control") == "62"
  expect report.moves_of("mid") == "rotated out at 62, returned at 84"
  expect report.moves_of("top") == ""
}

test "a light job is spared if a heavier one frees enough for the overdue" {
  report = checked_report("patience_spared", three_weights(200), "--moves")
  expect report.figure("tiny", "with control") == "204"
  expect report.moves_of("mid").starts_with("rotated out at 62")
  expect report.moves_of("tiny") == ""
}

test "an overdue job that's larger than the memory runs alone" {
  script = "{small_machine}review 1\npatience 50\n"
    + looping_job("a importance 1000 size 3", 20, "write 0-2")
    + looping_job("b importance 2000 size 3", 20, "read 0-2")
    + looping_job("huge size 12", 1, "read 0-11")
  report = checked_report("patience_alone", script, "--moves")
  expect report.moves_of("huge") == "held at 0, started at 51, rotated out at 76, returned at 128"
  for job in ["a", "b"] {
    expect report.moves_of(job)
      == "rotated out at 51, returned at 76, rotated out at 128, returned at 132"
  }
}

test "while an overdue job waits for a stay to end, a later one that would fit waits too" {
  script = "memory 10\ndisk 1\nsample 4\nwindow 2\nreview 1\nstay 100\npatience 10\n"
    + "job first size 10\nread 0-7\n"
    + looping_job("a size 6 arrives 1", 30, "read 0-5")
    + looping_job("b size 8 arrives 2", 2, "read 0-7")
    + "job small size 2 arrives 3\nread 0-1\n"
  report = checked_report("patience_behind_stay", script, "--moves")
  expect report.moves_of("a") == "held at 1, started at 15, rotated out at 117, returned at 142"
  expect report.moves_of("b") == "held at 2, started at 117"
  expect report.moves_of("small") == "held at 3, started at 117"
}
