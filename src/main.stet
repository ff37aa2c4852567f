// sitout [FILE]
//
// Exits with 1 if the script can't be run, and with 2 for a wrong option or a file that can't be
// read.
import cli
import io
import system
import ./kernel
import ./report
import ./script { ScriptError }

// Runs a script of page references on a simulated kernel, with and without a scheduler that parks
// whole jobs, and compares their completion times.
data Options {
  file: cli.File?,  // the script, or else standard input
}

Options is cli.Cli { file as "FILE" }

type NoJobs {}

fn simulate_script(text: Str) -> Text {
  workload = script.parse(text)
  if workload.jobs.is_empty() { fail NoJobs {} }

  uncontrolled = kernel.run(workload, :off)
  controlled = kernel.run(workload, :on)
  report.comparison(workload, uncontrolled, controlled)
}

fn complain(exit_code: u8, message: Str) -> u8 {
  io.report(exit_code, "sitout: {system.unquoted_line(message)}")
}

fn main() -> u8 {
  options = cli.read<Options>("sitout") catch e { return cli.report(e) }
  input = io.reader_or_stdin(options.file?.path()).read_all() catch e { return complain(2, "{e}") }
  text = input.utf8() else return complain(1, "the script isn't UTF-8")
  output = simulate_script(text) catch e {
    return match e {
      ScriptError(error) => complain(1, "line {error.line}: {error.message}")
      NoJobs(_) => complain(1, "the script has no jobs")
      kernel.ClockOverflow(_) => complain(1, "the run outlasts the simulated 64-bit clock")
    }
  }

  io.with_stdout(add => add(output)) catch e { return complain(3, "output was lost: {e}") }
  0
}
