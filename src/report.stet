// Lays out the results as text.
import unicode { Align }
import ./kernel { Outcome }
import ./decisions { Action }
import ./warning { Warning }
import ./workload { Workload }

// Compares two runs of a workload, which has at least one job, and ends with any warning.
pub fn comparison(workload: Workload, uncontrolled: Outcome, controlled: Outcome) -> Text {
  tables = job_table(workload, uncontrolled, controlled)
    + "\n"
    + totals_table(workload, uncontrolled, controlled)
  found = warning.find(controlled.jobs, workload.settings) else return tables
  tables + "\n" + warning_lines(workload, controlled, found)
}

fn job_table(workload: Workload, uncontrolled: Outcome, controlled: Outcome) -> Text {
  before = completion_times(workload, uncontrolled)
  after = completion_times(workload, controlled)
  var rows: List<List<Text>> = [
    [
      "ticks to complete", "without control", "with control", "speedup", "times parked",
      "ticks out",
    ],
  ]

  has_sizes = workload.jobs.any(job => job.size(workload.settings) > 0)
  if has_sizes { rows[0].append(["ticks held", "size", "measured"]) }

  for id, job in workload.jobs {
    outcome = controlled.jobs[id]
    var row: List<Text> = [
      job.name,
      before[id].with_commas(),
      after[id].with_commas(),
      "{(F64(before[id]) / F64(after[id])).to_fixed(2)}x",
      outcome.times_parked.with_commas(),
      outcome.ticks_parked.with_commas(),
    ]

    if has_sizes {
      row.append([
        outcome.ticks_held.with_commas(),
        job.size(workload.settings).with_commas(),
        outcome.measured.with_commas(),
      ])
    }

    rows.push(row)
  }

  labeled_numbers(rows)
}

table Total       | label: Str {
  mean_completion | "mean completion"
  last_finish     | "all done at tick"
  faults          | "page faults"
  write_backs     | "pages written out"
  processor_use   | "processor busy"
}

fn totals_table(workload: Workload, uncontrolled: Outcome, controlled: Outcome) -> Text {
  var rows: List<List<Text>> = [["whole machine", "without control", "with control"]]
  for total in Total.all {
    rows.push([total.label, total.cell(workload, uncontrolled), total.cell(workload, controlled)])
  }

  labeled_numbers(rows)
}

fn Total.cell(self, workload: Workload, outcome: Outcome) -> Text {
  last_finish = outcome.jobs.map(job => job.finished_at).max() else panic("a report has a job")
  match self {
    :mean_completion => rounded_mean(completion_times(workload, outcome)).with_commas()
    :last_finish => last_finish.with_commas()
    :faults => outcome.jobs.sum(job => job.faults).with_commas()
    :write_backs => outcome.write_backs.with_commas()
    :processor_use => {
      busy = outcome.jobs.sum(job => job.references)
      "{(100.0 * F64(busy) / F64(last_finish - workload.first_arrival())).to_fixed(1)}%"
    }
  }
}

fn warning_lines(workload: Workload, controlled: Outcome, found: Warning) -> Text {
  worst = controlled.jobs[found.worst]
  "Warning: {found.count.with_commas()} of {workload.jobs.size.with_commas()} jobs "
    + "thrashed with too low an estimate.\n"
    + "Worst is {workload.jobs[found.worst].name}: pages used {worst.pages_used.with_commas()}, "
    + "largest estimate {worst.largest_estimate.with_commas()}, "
    + "faults {worst.faults.with_commas()}.\n"
    + "Try a sample that makes sample x window about one pass over its pages.\n"
}

// Lists the scheduler's decisions in order.
pub fn moves(workload: Workload, controlled: Outcome) -> Text {
  if controlled.moves.is_empty() { return "Nobody sat out.\n" }

  var rows: List<List<Text>> = [["tick", "job", "move", "its pages", "running pages"]]
  for move in controlled.moves {
    rows.push([
      move.tick.with_commas(),
      workload.jobs[move.job].name,
      describe(move.action),
      move.estimate.with_commas(),
      "{move.demand.with_commas()} of {workload.settings.memory.with_commas()}",
    ])
  }

  unicode.format_table(rows, [:right, :left, :left, :right, :right])
}

table describe(action: Action) -> Str {
  :hold       => "held"
  :start      => "started"
  :shed       => "parked"
  :rotate_out => "rotated out"
  :bring_back => "returned"
}

fn labeled_numbers(rows: [List<Text>]) -> Text {
  alignments = List.filled_by(rows[0].size, at => if at == 0 { Align.left } else { Align.right })
  unicode.format_table(rows, alignments)
}

// Each job's ticks from its arrival to its finish.
fn completion_times(workload: Workload, outcome: Outcome) -> List<Int> {
  List.filled_by(workload.jobs.size, id => outcome.jobs[id].finished_at - workload.jobs[id].arrives)
}

fn rounded_mean(times: [Int]) -> Int {
  var total: i128 = 0
  for time in times { total += time }
  Int((total + times.size / 2) / times.size)
}

expect rounded_mean([1, 2]) == 2 and rounded_mean([1, 1, 2]) == 1
expect rounded_mean([Int.max_value(), Int.max_value()]) == Int.max_value()
