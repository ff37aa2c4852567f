import server/scenarios
import /src/main { refusal, sitout }
import ./reports { checked_report, looping_job }

with scenarios

test "a # in a name is part of the name" {
  script = looping_job("tile#7 importance 100 arrives 5000 size 200", 1000, "read 0-199")
    + looping_job("other", 1000, "read 0-199")
  expect checked_report("hash_in_name", script).figure("tile#7", "size") == "200"
}

test "a # starts a comment only at the start of a word" {
  script = "#two tiles\nmemory 8 #frames\njob tile#7\t# size 9\nread 0-3 #4-7\n"
    + "job tile#8 #arrives 500\nread 0-1\n"
  expect checked_report("hash_comments", script).figure("page faults", "with control") == "6"
  expect sitout("", "job a\nread 0-9#sheet\n") == refusal(
    1,
    "line 2: expected a page from 0 to 4294967295, or a rising range such as 10-19, but found '0-9#sheet'",
  )
}

test "a file may have a byte-order mark and CR LF, and the last --set of a setting counts" {
  script = "\u{feff}memory 100\n"
    + looping_job("dem", 20, "  read 0-5 9\n  repeat 3\n    write 6-7\n  end")
    + looping_job("shade importance 2", 30, "  read 0-7")
  options = "night/tiles.jobs --moves --set memory=4 --set sample=10 --set memory=12"
  file = script.replace("\n", "\r\n")
  report = checked_report("script_from_windows", "", options, [("night/tiles.jobs", file)])

  // Each job fits in 12 frames, though not in 4, and both would fit in 100.
  expect report.moves_of("dem") == "parked at 2,002, returned at 2,471"
  expect report.figure("page faults", "with control") == "50"
}

test "the seed chooses the random references" {
  script = "memory 40\ndisk 5\nsample 50\n"
    + "job a\nread 2000 among 0-29\njob b\nwrite 2000 among 1000-1029\n"
  _ = checked_report("script_seed", script, "--moves --set seed=7")
  expect sitout("--set seed=7", script) != sitout("", script)
}
