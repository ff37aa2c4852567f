// Many jobs that are rotated often, and the real memory that this takes.
import random
import server/scenarios
import /src/main { report_within }
import ./reports { checked_report, looping_job }

// Jobs of seven importances, which each sweep the same number of pages. Job j6 has the greatest
// importance, and j7 the least.
fn crowd(jobs: Size, sweeps: Int, pages: Int) -> Text {
  List
    .filled_by(jobs, id => {
      looping_job("j{id + 1} importance {1 + (id + 1) % 7 * 100}", sweeps, "read 0-{pages - 1}")
    })
    .join("")
}

test "under a tight cap, a crowd's jobs all sit out about as long" with scenarios {
  options = "--set memory=2000 --set stay=20000 --set patience=20000"
  report = checked_report("crowd_patience", crowd(40, 100, 100), options)
  expect report.figure("j6", "ticks out") == "8,309,327"
  expect report.figure("j7", "ticks out") == "9,552,205"
}

test "with no patience, a crowd's important jobs sit out far less" with scenarios {
  report = checked_report("crowd_urgency", crowd(60, 100, 20), "--set memory=200 --set stay=200")
  expect report.figure("j6", "ticks out") == "942,861"
  expect report.figure("j7", "ticks out") == "2,877,730"
}

test "a crowd that rotates often takes little real memory" {
  set_time_limit(120s)
  _ = report_within(1 << 20, "memory 2000\nstay 20000\npatience 20000\n" + crowd(40, 500, 100))
}

// A few jobs that touch a few pages each, but go on for long, in a machine that's too small.
fn drawn_long_script(seed: Int) -> Text {
  var rng = random.new(seed), text = "seed {seed}\n"
  for name in ["memory", "slice", "sample", "window", "review", "stay"] {
    text.add("{name} {rng.between(1, 8)}\n")
  }

  text.add("disk {1 << rng.below(12)}\n")
  if rng.chance(0.5) { text.add("patience {rng.between(1, 50)}\n") }
  for id in 0..rng.between(2, 6) {
    heading = "j{id} importance {rng.between(1, 3)} size {rng.below(9)} arrives {rng.below(50)}"
    body = "read 0-{rng.below(6)}\nwrite {rng.between(1, 3)} among 0-{rng.below(6)}"
    text.add(looping_job(heading, 1000, body))
  }

  text
}

test "without --moves, real memory follows the pages touched, however long the run" (seed: Int) {
  set_time_limit(120s)
  _ = report_within(128 << 10, drawn_long_script(seed))
}
