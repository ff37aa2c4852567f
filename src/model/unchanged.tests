// Changes to a drawn workload that should make no difference. These compare the real simulator with
// itself.
import /src/kernel { Outcome, run_with_moves }
import /src/report
import /src/workload { Workload }
import ./drawn { draw, with_patience }

fn patient_workload(seed: Int, has_stream: Bool = false) -> Workload {
  draw(seed, has_stream: has_stream, has_sizes: true, has_patience: true).workload
}

test "sizes never change the run without control" (seed: Int) {
  expect run_with_moves(draw(seed, has_sizes: true).workload, :off)
    == run_with_moves(draw(seed).workload, :off)
}

test "patience never changes the run without control" (seed: Int, has_stream: Bool) {
  workload = patient_workload(seed, has_stream)
  expect run_with_moves(workload, :off) == run_with_moves(with_patience(workload, 0), :off)
}

test "listing the moves changes nothing else" (seed: Int, has_stream: Bool) {
  workload = patient_workload(seed, has_stream)
  expect kernel.run(workload, :on, lists_moves: false)
    == Outcome { ..run_with_moves(workload, :on), moves: [] }
}

test "the longest patience is the same as none" (seed: Int) {
  workload = patient_workload(seed)
  expect run_with_moves(with_patience(workload, Int.max_value()), :on)
    == run_with_moves(with_patience(workload, 0), :on)
}

// The words of the whole report. Its ticks are given as if the clock had been `delay` behind.
fn report_with_delay(workload: Workload, delay: Int) -> List<List<Text>> {
  var delayed = copy workload
  for edit job in delayed.jobs { job.arrives += delay }
  controlled = run_with_moves(delayed, :on)
  text = report.moves(delayed, controlled)
    + report.comparison(delayed, run_with_moves(delayed, :off), controlled)
  text.lines().map(line => {
    var words = line.words().map(word => word.replace(",", ""))
    for at, edit word in words {
      if (at == 0 or line.starts_with("all done at tick")) and word.to_int() is some(tick) {
        word = "{tick - delay}"
      }
    }

    words
  })
}

test "delaying every arrival changes only the ticks of moves and of the last finish" (
  seed: Int,
  has_stream: Bool,
) {
  patient = patient_workload(seed, has_stream)
  workload = if seed % 2 == 0 { patient } else { with_patience(patient, 0) }
  delay = each(1, 100_000_000, Int.max_value() - 1_000_000)
  expect report_with_delay(workload, delay) == report_with_delay(workload, 0)
}
