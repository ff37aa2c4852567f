// What the tests in this folder share. Each test compares the command's whole output with a file in
// saved/, and then picks out the figures that it's about.
import server/scenarios { CommandResult }
import /src/main { sitout }

const saved = embed "saved/"

pub type Report { text: Text }

// Runs the command, which has to succeed and print exactly saved/NAME.txt.
pub fn checked_report(
  name: Str,
  script: Str,
  options: Str = "",
  files: [(Str, [u8])] = [],
) -> Report {
  (_, contents) = saved.first_where(file => file.0 == "{name}.txt") else panic("no saved {name}")
  text = contents.utf8() else panic("a saved report is text")
  expect sitout(options, script, files) == CommandResult { stdout: text }
  Report { text }
}

// A cell of the table of jobs, or of the whole machine's.
pub fn Report.figure(self, row: Str, column: Str) -> Text {
  for rows in [@rows_of("ticks to complete"), @rows_of("whole machine")] {
    if rows.first_where(cells => cells[0] == row) is some(cells) {
      return cells[rows[0].find(column) else panic("no column is called {column}")]
    }
  }

  panic("no row is called {row}")
}

// What --moves listed for one job, such as "held at 0, started at 38".
pub fn Report.moves_of(self, job: Str) -> Text {
  moves = @rows_of("tick").filter(cells => cells[1] == job)
  moves.map(cells => "{cells[2]} at {cells[0]}").join(", ")
}

// The jobs that --moves listed with this move, in order.
pub fn Report.jobs_that(self, move: Str) -> List<Text> {
  @rows_of("tick").filter(cells => cells[2] == move).map(cells => cells[1])
}

// The warning's lines, without the advice that ends it.
pub fn Report.warning(self) -> List<Text> {
  @text.lines()
    .filter(line => line.starts_with("Warning") or line.starts_with("Worst"))
    .map(line => "{line}")
}

// The cells of the table that has this heading at its top left. It's empty if there's none.
fn Report.rows_of(self, heading: Str) -> List<List<Text>> {
  for paragraph in @text.split_text("\n\n") {
    rows = paragraph.lines().map(line => cells_of(line))
    if rows[0][0] == heading { return rows }
  }

  []
}

fn cells_of(line: Str) -> List<Text> {
  line.split_text("  ").filter(cell => not cell.is_blank()).map(cell => "{cell.trim()}")
}

pub fn looping_job(heading: Str, rounds: Int, body: Str) -> Text {
  "job {heading}\nrepeat {rounds}\n{body}\nend\n"
}

// The memory has room for two of these, and by default no sample can count their 5,000 pages.
pub fn four_large_jobs() -> Text {
  "memory 10000\n" + List.filled_by(4, id => looping_job("t{id}", 40, "read 0-4999")).join("")
}
