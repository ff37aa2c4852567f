// The command line: its input, its options and its refusals. end_to_end/ has the other tests of the
// whole command, by subject.
import tasks
import server/scenarios { CommandResult, run_command }

with scenarios

// Runs the command on a simulated machine that has these files, with the script as its input.
pub fn sitout(arguments: Str, script: Str = "", files: [(Str, [u8])] = []) -> CommandResult {
  var result = CommandResult {}
  scenarios.run(main, autostart: false, files: files, () => {
    result = run_command(arguments, input: script)
  })

  result
}

pub fn refusal(exit_code: u8, message: Str) -> CommandResult {
  CommandResult { exit_code, stderr: "sitout: {message}\n" }
}

// Runs a script without --moves, and fails if that takes more real memory than this.
pub fn report_within(bytes: Int, text: Str) -> Text {
  options = Options { file: none, moves: false, set: [] }
  tasks.isolated(limits: tasks.Limits { memory: bytes }, () => simulate_script(text, options))
}

// kernel.tests works through this script's controlled run by hand.
const pair = """
  memory 3
  disk 10
  sample 1
  review 1
  job a importance 2
    read 0-1
  job b
    write 0 1 0
  job late arrives 100
    read 0
  """

const pair_report = """
  ticks to complete  without control  with control  speedup  times parked  ticks out
  a                               31            31    1.00x             0          0
  b                               42            62    0.68x             1          9
  late                            11            11    1.00x             0          0

  whole machine      without control  with control
  mean completion                 28            35
  all done at tick               111           111
  page faults                      5             6
  pages written out                0             1
  processor busy                5.4%          5.4%

  """

const pair_moves = """
  tick  job  move      its pages  running pages
    22  b    parked            2         2 of 3
    31  b    returned          2         2 of 3

  """

test "the report compares the two runs, from a file or standard input" {
  expect sitout("pair", files: [("pair", pair)]) == CommandResult { stdout: pair_report }
  expect sitout("", pair) == CommandResult { stdout: pair_report }
}

test "--moves lists the decisions above the report" {
  expect sitout("--moves", pair) == CommandResult { stdout: "{pair_moves}\n{pair_report}" }
}

test "--moves tells a rotation from an overload" {
  jobs = "job a\nrepeat 4\nread 0-1\nend\njob b\nrepeat 3\nread 0-1\nend"
  moves = """
    tick  job  move         its pages  running pages
       4  b    parked               2         2 of 2
       9  a    rotated out          2         0 of 2
       9  b    returned             2         2 of 2
      15  a    returned             2         2 of 2

    """

  result = sitout("--moves", "memory 2\ndisk 1\nsample 2\nreview 1\nstay 4\n{jobs}")
  expect result.stdout.starts_with("{moves}\n")
}

test "--set overrides the script" {
  edited = pair.replace("memory 3", "memory 4").replace("disk 10", "disk 7")
  result = sitout("pair --moves --set memory=4 --set disk=7", files: [("pair", pair)])
  expect result == sitout("--moves", edited)
  expect result.stdout.starts_with("Nobody sat out.\n")
}

test "the report has no columns for sizes unless some job has one" {
  opted_out = pair
    .replace("job a", "job a size 0")
    .replace("job b", "job b size 0")
    .replace("job late", "job late size 0")
  expect sitout("--set size=2", opted_out) == CommandResult { stdout: pair_report }
  expect sitout("--set size=0", "size 2\n{pair}") == CommandResult { stdout: pair_report }
}

test "--help lists patience" { expect sitout("--help").stdout.contains("patience") }

test "a script that can't be read or run is refused" {
  expect sitout("missing.jobs") == refusal(2, "\"missing.jobs\": no such file or folder")
  expect sitout("binary", files: [("binary", [u8(0xff)])]) == refusal(1, "the script isn't UTF-8")
  expect sitout("", "memory 5") == refusal(1, "the script has no jobs")
  expect sitout("", "\njob a") == refusal(1, "line 2: this job makes no references")
}

test "an unknown option is refused" {
  expect sitout("--fast", pair) == refusal(2, "unknown option --fast (see --help)")
}

test "a bad --set is refused" {
  expect sitout("--set stay=0", pair) == refusal(2, "--set: expected 1 or more, but found '0'")
  expect sitout("--set stay", pair) == refusal(2, "--set: expected NAME=VALUE, but found 'stay'")
}

test "a size that's out of range is refused" {
  expect sitout("", "job a size 4294967295\n  read 0\njob b size 4294967296\n  read 0\n")
    == refusal(1, "line 3: expected 0 to 4294967295, but found '4294967296'")
  expect sitout("--set size=-1", pair)
    == refusal(2, "--set: expected 0 to 4294967295, but found '-1'")
}

test "a bad patience is refused" {
  expect sitout("", "memory 10\npatience -1\njob a\n  read 0\n")
    == refusal(1, "line 2: expected 0 or more, but found '-1'")
  expect sitout("--set patience=soon", "job a\n  read 0\n")
    == refusal(2, "--set: expected a 64-bit whole number, but found 'soon'")
}
