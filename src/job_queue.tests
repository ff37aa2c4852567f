type FewJobs = Int where 0 <= it < 4
type Change = push_back(FewJobs) | push_front(FewJobs) | pop_front | remove(FewJobs)

test "it matches a plain list" (changes: List<Change>) {
  var queue = JobQueue(4), plain = List<JobId>()
  for change in changes {
    match change {
      :push_back(job) => {
        queue.push_back(job)
        plain.push(job)
      }
      :push_front(job) => {
        queue.push_front(job)
        plain.insert(0, job)
      }
      :pop_front => {
        expect queue.pop_front() == plain.first()
        if not plain.is_empty() { plain.remove(0) }
      }
      :remove(job) => {
        queue.remove(job)
        plain.retain(other => other != job)
      }
    }

    expect queue.is_empty() == plain.is_empty()
  }

  for job in plain { expect queue.pop_front() == job }
  expect queue.pop_front() is none
}

test "jobs that come and go behind one that waits leave little behind" {
  var queue = JobQueue(3)
  queue.push_back(0)
  for round in 0..100 {
    queue.remove(1 + round % 2)
    queue.push_back(1 + round % 2)
    expect queue.entries.size <= 7
  }

  for job in 0..3 { expect queue.pop_front() == job }
  expect queue.is_empty()
}
