// A job's page references. They're kept as a few steps, and worked out only as the job runs.
import random
import ./pages { Access, Page, Positive, Reference }

pub data Span { first: Page, last: Page } where first <= last

pub fn Span.size(self) -> Positive { Int(@last) - @first + 1 }

pub type Step =
  | sweep(Access, Span)              // each page once, in order
  | scatter(Access, Span, Positive)  // so many pages, each drawn at random
  | repeat(Positive)                 // the steps as far as the matching end, so many times
  | end

// What's left of a sweep or a scatter.
type Burst { access: Access, span: Span, is_random: Bool, left: Int }

type Loop { body: Size, rounds_left: Int }

// A job's position in its steps, in which every repeat has to have its end.
pub type Cursor {
  steps: List<Step>,
  rng: random.Rng,
  next_step: Size = 0,
  loops: List<Loop> = [],
  burst: Burst? = none,
}

pub fn Cursor.new(take steps: List<Step>, take rng: random.Rng) -> Cursor {
  var cursor = Cursor { steps, rng }
  cursor.burst = cursor.next_burst()
  cursor
}

pub fn Cursor.is_done(self) -> Bool { @burst is none }

pub fn Cursor.next(edit self) -> Reference? {
  edit burst = try @burst
  page = if burst.is_random {
    burst.span.first + @rng.below(burst.span.size())
  } else {
    burst.span.last - (burst.left - 1)
  }

  reference = Reference { page: u32(page), access: burst.access }
  burst.left -= 1
  if burst.left == 0 { @burst = @next_burst() }
  reference
}

fn Cursor.next_burst(edit self) -> Burst? {
  loop {
    step = try @steps.get(@next_step)
    @next_step += 1
    match step {
      :sweep(access, span) => return Burst { access, span, is_random: false, left: span.size() }
      :scatter(access, span, count) => return Burst { access, span, is_random: true, left: count }
      :repeat(rounds) => @loops.push(Loop { body: @next_step, rounds_left: rounds })
      :end => {
        edit innermost = @loops.last() else panic("every end has its repeat")
        innermost.rounds_left -= 1
        if innermost.rounds_left > 0 { @next_step = innermost.body } else { @loops.pop() }
      }
    }
  }
}
