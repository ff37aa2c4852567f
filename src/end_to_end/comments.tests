import server/scenarios
import /src/main { refusal, sitout }
import ./reports { checked_report, looping_job }

with scenarios

test "a # in a name is part of the name" {
  script = looping_job("tile#7 importance 100 arrives 5000 size 200", 1000, "read 0-199")
    + looping_job("other", 1000, "read 0-199")
  expect checked_report("hash_in_name", script).figure("tile#7", "size") == "200"
}

test "a # starts a comment only at the start of a word" {
  script = "#two tiles\nmemory 8 #frames\njob tile#7\t# size 9\nread 0-3 #4-7\n"
    + "job tile#8 #arrives 500\nread 0-1\n"
  expect checked_report("hash_comments", script).figure("page faults", "with control") == "6"
  expect sitout("", "job a\nread 0-9#sheet\n") == refusal(
    1,
    "line 2: expected a page from 0 to 4294967295, or a rising range such as 10-19, but found '0-9#sheet'",
  )
}
