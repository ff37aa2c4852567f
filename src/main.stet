// sitout [--moves] [--set NAME=VALUE]... [FILE]
//
// Exits with 1 if the script can't be run, with 2 for a wrong option or a file that can't be read,
// and with 3 if the report can't be written.
import cli
import io
import system
import ./kernel
import ./report
import ./script { Problem, ScriptError }
import ./workload { Settings }

// Runs a script of page references on a simulated kernel, with and without a scheduler that parks
// whole jobs, and compares their completion times.
data Options {
  file: cli.File?,  // the script, or else standard input
  moves: Bool,      // also list when each job was held, started, parked and brought back
  // override memory, disk, slice, sample, window, review, stay, seed, size or patience
  set: List<Text>,
}

Options is cli.Cli { file as "FILE", set as "--set NAME=VALUE" }

type NoJobs {}

fn apply_override(edit settings: Settings, assignment: Str) fails Problem {
  (name, some(value)) = assignment.cut('=')
    else fail Problem { message: "expected NAME=VALUE, but found '{assignment}'" }
  script.apply_setting(edit settings, name, value)
}

fn simulate_script(text: Str, options: Options) -> Text {
  var workload = script.parse(text)
  for assignment in options.set { apply_override(edit workload.settings, assignment) }
  if workload.jobs.is_empty() { fail NoJobs {} }

  uncontrolled = kernel.run(workload, :off, lists_moves: false)
  controlled = kernel.run(workload, :on, lists_moves: options.moves)
  comparison = report.comparison(workload, uncontrolled, controlled)
  if options.moves { report.moves(workload, controlled) + "\n" + comparison } else { comparison }
}

fn complain(exit_code: u8, message: Str) -> u8 {
  io.report(exit_code, "sitout: {system.unquoted_line(message)}")
}

fn main() -> u8 {
  options = cli.read<Options>("sitout") catch e { return cli.report(e) }
  input = io.reader_or_stdin(options.file?.path()).read_all() catch e { return complain(2, "{e}") }
  text = input.utf8() else return complain(1, "the script isn't UTF-8")
  output = simulate_script(text, options) catch e {
    return match e {
      ScriptError(error) => complain(1, "line {error.line}: {error.message}")
      Problem(problem) => complain(2, "--set: {problem.message}")
      NoJobs(_) => complain(1, "the script has no jobs")
      kernel.ClockOverflow(_) => complain(1, "the run outlasts the simulated 64-bit clock")
    }
  }

  io.with_stdout(add => add(output)) catch e { return complain(3, "output was lost: {e}") }
  0
}
