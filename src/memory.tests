import ./pages { Access }

fn reading(page: Page) -> Reference { Reference { page, access: :read } }
fn writing(page: Page) -> Reference { Reference { page, access: :write } }

test "a page faults until it's loaded, and jobs don't share pages" {
  var memory = Memory(4, 2)
  expect not memory.touch(0, reading(1))
  _ = memory.load(0, reading(1))
  expect memory.touch(0, reading(1))
  expect not memory.touch(1, reading(1))
}

test "the clock passes over a page that was used again, and steals from any job" {
  var memory = Memory(3, 2)
  for page in 0..3 { _ = memory.load(0, reading(u32(page))) }
  _ = memory.load(1, reading(0))  // This clears every used bit, and takes page 0.
  expect memory.touch(0, reading(1))
  _ = memory.load(1, reading(1))
  expect [u32(0), 1, 2].map(page => memory.touch(0, reading(page))) == [false, true, false]
}

test "only a page that was written to has to be written back" {
  var memory = Memory(1, 1)
  expect not memory.load(0, writing(0))
  expect memory.load(0, reading(1))
  expect not memory.load(0, reading(0))
  expect memory.touch(0, writing(0))
  expect memory.release(0) == 1
}

type FewJobs = Int where 0 <= it < 3
type FewPages = u32 where it < 5
type FewFrames = Int where 1 <= it <= 8
type Action = refer(FewJobs, List<(FewPages, Access)>) | release(FewJobs)

// Finds a job's resident pages as the job would, by trying each on a copy of the memory.
fn pages_that_hit(take memory: Memory, job: JobId) -> List<Page> {
  [u32(0), 1, 2, 3, 4].filter(page => memory.touch(job, reading(page)))
}

test "each frame is either free or holds exactly one resident page" (
  size: FewFrames,
  actions: List<Action>,
) {
  var memory = Memory(size, 3)
  for action in actions {
    match action {
      :refer(job, references) => for (page, access) in references {
        reference = Reference { page, access }
        if not memory.touch(job, reference) { _ = memory.load(job, reference) }
        expect pages_that_hit(memory, job).has(page)
      }
      :release(job) => {
        _ = memory.release(job)
        expect pages_that_hit(memory, job).is_empty()
      }
    }

    var accounted = copy memory.released
    for job, space in memory.spaces {
      accounted.extend(space.frames)
      held = space.frames.map(frame => memory.tenants[frame].page)
      expect held.sorted() == pages_that_hit(memory, job)
    }

    expect accounted.size == memory.tenants.size and accounted.size <= size
    for at, frame in accounted.sorted() { expect frame == at }
  }
}
