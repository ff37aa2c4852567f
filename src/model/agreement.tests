// The real simulator has to give every time, count and move that the model does.
import tasks
import /src/decisions { Action, Move }
import /src/kernel { Control, Outcome, run_with_moves }
import /src/report
import ./drawn { Drawn, draw, with_patience }
import ./model { modeled, modeled_warning }

fn agreed_outcome(drawn: Drawn, control: Control) -> Outcome {
  outcome = run_with_moves(drawn.workload, control)
  expect outcome == modeled(drawn.workload, drawn.references, control)
  outcome
}

// The lines that follow the report's tables.
fn agreed_warning(drawn: Drawn) -> List<Text> {
  workload = drawn.workload
  text = report.comparison(workload, run_with_moves(workload, :off), run_with_moves(workload, :on))
  lines = text.lines()
  last_row = lines.find_where(line => line.starts_with("processor busy")) else panic("no totals")
  warning = lines[last_row + 1..].map(line => "{line}")
  expect warning == modeled_warning(workload, drawn.references)
  warning
}

test "the kernel matches the model" (seed: Int, control: Control) {
  _ = agreed_outcome(draw(seed), control)
}

test "the kernel matches wherever the pages are, and a few references take little real memory" (
  seed: Int,
  control: Control,
) {
  Drawn { workload, references } = draw(seed, is_sparse: true)
  limits = tasks.Limits { memory: 4 << 20 }
  outcome = tasks.isolated(limits, () => run_with_moves(workload, control))
  expect outcome == modeled(workload, references, control)
}

test "the kernel matches while jobs keep arriving" (seed: Int, control: Control) {
  _ = agreed_outcome(draw(seed, has_stream: true), control)
}

test "the kernel matches when jobs have sizes" (seed: Int, has_stream: Bool) {
  _ = agreed_outcome(draw(seed, has_stream: has_stream, has_sizes: true), :on)
}

test "the kernel matches with patience" (seed: Int, has_stream: Bool) {
  _ = agreed_outcome(draw(seed, has_stream: has_stream, has_sizes: true, has_patience: true), :on)
}

test "the kernel matches in a crowd" (seed: Int) {
  set_time_limit(120s)
  _ = agreed_outcome(draw(seed, has_sizes: true, has_patience: true, has_crowd: true), :on)
}

test "the warning matches the model's" (seed: Int, is_sparse: Bool) {
  _ = agreed_warning(draw(seed, is_sparse))
}

test "the warning matches when jobs have sizes" (seed: Int) {
  _ = agreed_warning(draw(seed, has_sizes: true))
}

// The tests below take the first few hundred seeds. They show that the draws reach the cases that
// they're meant for, so that agreeing on them means something.

fn agreed_moves(draws: [Drawn]) -> List<Move> {
  draws.flat_map(drawn => agreed_outcome(drawn, :on).moves)
}

test "plain draws have no sizes, and park and return jobs often" {
  moves = agreed_moves(List.filled_by(200, seed => draw(seed)))
  expect not moves.any(move => move.action is :hold | :start)
  for action in [Action.shed, :rotate_out, :bring_back] {
    expect moves.count(move => move.action == action) > 200
  }
}

test "drawn streams often displace a job that has no sample" {
  moves = agreed_moves(List.filled_by(60, seed => draw(seed, has_stream: true)))
  expect moves.count(move => move.action is :rotate_out and move.estimate == 0) > 60
}

test "drawn sizes lead to every kind of move often" {
  moves = agreed_moves(List.filled_by(300, seed => draw(seed, has_sizes: true)))
  for action in Action.all { expect moves.count(move => move.action == action) > 200 }
}

test "drawn patience often changes the moves" {
  draws = List.filled_by(300, seed => draw(seed, has_sizes: true, has_patience: true))
  changed = draws.count(drawn => {
    agreed_outcome(drawn, :on).moves != run_with_moves(with_patience(drawn.workload, 0), :on).moves
  })

  expect changed > 100
}

test "many plain draws get a warning, and many don't" {
  draws = List.filled_by(200, seed => draw(seed))
  expect 20 < draws.count(drawn => not agreed_warning(drawn).is_empty()) < 180
}
