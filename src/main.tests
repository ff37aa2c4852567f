import server/scenarios { CommandResult, run_command }

// kernel.tests works through this script's controlled run by hand.
const pair = """
  memory 3
  disk 10
  sample 1
  review 1
  job a importance 2
    read 0-1
  job b
    write 0 1 0
  job late arrives 100
    read 0
  """

fn with_tool(scene: fn()) {
  scenarios.run(main, autostart: false, files: [("pair", pair)], scene)
}

fn refusal(exit_code: u8, message: Str) -> CommandResult {
  CommandResult { exit_code, stderr: "sitout: {message}\n" }
}

const pair_report = """
  ticks to complete  without control  with control  speedup  times parked  ticks out
  a                               31            31    1.00x             0          0
  b                               42            62    0.68x             1          9
  late                            11            11    1.00x             0          0

  whole machine      without control  with control
  mean completion                 28            35
  all done at tick               111           111
  page faults                      5             6
  pages written out                0             1
  processor busy                5.4%          5.4%

  """

test "the report compares the two runs, from a file or standard input" with scenarios {
  with_tool(() => {
    expect run_command("pair") == CommandResult { stdout: pair_report }
    expect run_command("", input: pair) == CommandResult { stdout: pair_report }
  })
}

test "a script that can't be read or run is refused" with scenarios {
  with_tool(() => {
    expect run_command("x") == refusal(2, "\"x\": no such file or folder")
    expect run_command("", input: "memory 5") == refusal(1, "the script has no jobs")
    expect run_command("", input: "\njob a") == refusal(1, "line 2: this job makes no references")
    expect run_command("", input: "disk {Int.max_value()}\njob a\nread 0")
      == refusal(1, "the run outlasts the simulated 64-bit clock")

    scenarios.write_file("binary", [u8(0xff)])
    expect run_command("binary") == refusal(1, "the script isn't UTF-8")
  })
}

const pair_moves = """
  tick  job  move      its pages  running pages
    22  b    parked            2         2 of 3
    31  b    returned          2         2 of 3

  """

test "--moves lists the decisions above the report" with scenarios {
  with_tool(() => {
    expect run_command("pair --moves") == CommandResult { stdout: "{pair_moves}\n{pair_report}" }
  })
}

test "--set overrides the script" with scenarios {
  with_tool(() => {
    edited = pair.replace("memory 3", "memory 4").replace("disk 10", "disk 7")
    result = run_command("pair --moves --set memory=4 --set disk=7")
    expect result == run_command("--moves", input: edited)
    expect result.stdout.starts_with("Nobody sat out.\n")

    expect run_command("pair --set stay=0")
      == refusal(2, "--set: expected 1 or more, but found '0'")
    expect run_command("pair --set stay")
      == refusal(2, "--set: expected NAME=VALUE, but found 'stay'")
  })
}

test "--moves tells a rotation from an overload" with scenarios {
  jobs = "job a\nrepeat 4\nread 0-1\nend\njob b\nrepeat 3\nread 0-1\nend"
  moves = """
    tick  job  move         its pages  running pages
       4  b    parked               2         2 of 2
       9  a    rotated out          2         0 of 2
       9  b    returned             2         2 of 2
      15  a    returned             2         2 of 2

    """

  with_tool(() => {
    result = run_command("--moves", input: "memory 2\ndisk 1\nsample 2\nreview 1\nstay 4\n{jobs}")
    expect result.stdout.starts_with("{moves}\n")
  })
}

test "an unknown option is refused" with scenarios {
  with_tool(() => {
    expect run_command("pair --fast") == refusal(2, "unknown option --fast (see --help)")
  })
}
