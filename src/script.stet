// Reads a workload from a script, whose format is in README.md.
must only panic explicitly

import ./pages { Access, Page, Positive, Ticks }
import ./program { Span, Step }
import ./working_set { Window }
import ./workload { Importance, Job, JobSize, Settings, Workload }

pub data Problem { message: Text }
pub data ScriptError { line: Int, message: Text }

pub fn parse(script: Str) -> Workload fails ScriptError {
  var parser = Parser {}
  for index, line in script.trim_prefix("\u{feff}").lines() {
    parser.read_line(index + 1, words_before_comment(line)) catch Problem(problem) {
      fail ScriptError { line: index + 1, message: problem.message }
    }
  }

  parser.close_job()
  Workload { settings: parser.settings, jobs: parser.jobs }
}

// A # starts a comment only at the start of a word.
fn words_before_comment(line: Str) -> List<Str> {
  var words = List<Str>()
  for word in line.words() {
    if word.starts_with("#") { break }
    words.push(word)
  }

  words
}

pub fn apply_setting(edit settings: Settings, name: Str, value: Str) fails Problem {
  match name {
    "memory" => settings.memory = positive(value)
    "disk" => settings.disk = positive(value)
    "slice" => settings.slice = positive(value)
    "sample" => settings.sample = positive(value)
    "window" => settings.window = Window.of(number(value)) else fail expected("1 to 8", value)
    "review" => settings.review = positive(value)
    "stay" => settings.stay = positive(value)
    "seed" => settings.seed = number(value)
    "size" => settings.size = job_size(value)
    "patience" => settings.patience = ticks(value)
    else => fail Problem { message: "there's no setting called '{name}'" }
  }
}

// The job that's being read. `open_repeats` has the line of each repeat that hasn't ended yet.
type Draft { job: Job, line: Int, open_repeats: List<Int> = [] }

type Parser {
  settings: Settings = Settings {},
  settings_given: Set<Text> = Set(),
  jobs: List<Job> = [],
  job_names: Set<Text> = Set(),
  draft: Draft? = none,
}

fn Parser.read_line(edit self, line: Int, words: [Str]) {
  keyword = words.first() else return
  if keyword == "job" {
    @close_job()
    @open_job(line, words[1..])
  } else if edit @draft is some(draft) {
    draft.read_step(line, words)
  } else {
    @read_setting(words)
  }
}

fn Parser.read_setting(edit self, words: [Str]) {
  [name, value] = words else fail expected("a setting and its value, or a job", words.join(" "))
  if @settings_given.has(name) { fail Problem { message: "'{name}' is already set" } }
  apply_setting(edit @settings, name, value)
  @settings_given.add(name)
}

fn Parser.open_job(edit self, line: Int, words: [Str]) {
  name = words.first() else fail Problem { message: "a job needs a name" }
  if name.chars.any(c => c.is_unsafe_to_print()) {
    fail Problem { message: "a job's name can't have control characters" }
  }

  if @job_names.has(name) {
    fail Problem { message: "there's already a job called '{name}'" }
  }

  @job_names.add(name)

  var job = Job { name }, given = Set<Text>()
  for pair in words[1..].chunks(2) {
    match pair {
      ["importance", value] => {
        job.importance = Importance.of(number(value)) else fail expected("1 to 4294967295", value)
      }
      ["arrives", value] => job.arrives = ticks(value)
      ["size", value] => job.own_size = job_size(value)
      else => fail expected("'size N', 'importance N' or 'arrives TICK'", pair.join(" "))
    }

    if given.has(pair[0]) { fail Problem { message: "'{pair[0]}' is already set" } }
    given.add(pair[0])
  }

  @draft = Draft { job, line }
}

fn Parser.close_job(edit self) {
  draft = @draft.take() else return
  if draft.open_repeats.last() is some(line) {
    fail ScriptError { line, message: "this repeat has no end" }
  }

  if draft.job.steps.is_empty() {
    fail ScriptError { line: draft.line, message: "this job makes no references" }
  }

  @jobs.push(draft.job)
}

fn Draft.read_step(edit self, line: Int, words: [Str]) {
  match words {
    ["read", _, ..] => @job.steps.append(references(:read, words[1..]))
    ["write", _, ..] => @job.steps.append(references(:write, words[1..]))
    ["repeat", rounds] => {
      @job.steps.push(:repeat(positive(rounds)))
      @open_repeats.push(line)
    }
    ["end"] => {
      if @open_repeats.pop() is none { fail Problem { message: "there's no repeat to end" } }
      if @job.steps.last() is some(:repeat(_)) { fail Problem { message: "the repeat is empty" } }
      @job.steps.push(:end)
    }
    else => fail expected("'read PAGES', 'write PAGES', 'repeat N' or 'end'", words.join(" "))
  }
}

// Reads "3 10-19 7" or "500 among 0-99".
fn references(access: Access, words: [Str]) -> List<Step> {
  if words is [count, "among", pages] { return [:scatter(access, span(pages), positive(count))] }
  words.map(word => Step.sweep(access, span(word)))
}

fn span(word: Str) -> Span {
  (low, high) = word.cut('-')
  if page(low) is some(first) and page(high else low) is some(last) and first <= last {
    return Span { first, last }
  }

  fail expected("a page from 0 to 4294967295, or a rising range such as 10-19", word)
}

fn page(digits: Str) -> Page? { u32.of(try digits.to_u64()) }

fn positive(word: Str) -> Positive {
  Positive.of(number(word)) else fail expected("1 or more", word)
}

fn ticks(word: Str) -> Ticks { Ticks.of(number(word)) else fail expected("0 or more", word) }

fn job_size(word: Str) -> JobSize {
  JobSize.of(number(word)) else fail expected("0 to 4294967295", word)
}

fn number(word: Str) -> Int {
  word.to_int() else fail expected("a 64-bit whole number", word)
}

fn expected(wanted: Str, found: Str) -> Problem {
  Problem { message: "expected {wanted}, but found '{found}'" }
}
