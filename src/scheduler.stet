// The medium-term scheduler, which decides who sits out. It sees estimates, and never frames.
import ./pages { JobId, PageCount, Positive, Ticks }
import ./priority { Standing }
import ./workload { Importance }

pub type Action =
  | shed        // parked because the running jobs need more than the memory
  | rotate_out  // parked to give a more urgent job its turn
  | bring_back

// A decision for the kernel to carry out. `demand` is the running jobs' pages after it.
pub data Move { tick: Ticks, job: JobId, action: Action, estimate: PageCount, demand: Int }

pub type Scheduler {
  memory: Positive,
  stay: Positive,
  running: Map<JobId, Standing> = Map(),
  parked: List<Standing> = [],
  demand: Int = 0,
}
  claim @demand == @running.values().sum(standing => standing.estimate)
  claim every job, standing in @running { standing.job == job }
  claim every method { @memory == old @memory and @stay == old @stay }

pub fn Scheduler.new(memory: Positive, stay: Positive) -> Scheduler { Scheduler { memory, stay } }

// A new job starts at once, since only running it can show how large it is.
pub fn Scheduler.admit(edit self, job: JobId, importance: Importance, now: Ticks) {
  require not @running.has(job)

  @running[job] = Standing { job, importance, since: now }
}

pub fn Scheduler.set_estimate(edit self, job: JobId, estimate: PageCount) {
  edit standing = @running[job]
  @demand += estimate - standing.estimate
  standing.estimate = estimate
}

// Forgets a job that has finished. It may have been parked while its last page was being read.
pub fn Scheduler.retire(edit self, job: JobId) {
  if @running.swap_remove(job) is some(standing) {
    @demand -= standing.estimate
  } else {
    @parked.retain(standing => standing.job != job)
  }
}

// Parks jobs until the rest fit, and then brings jobs back in order of urgency. Nobody overtakes a
// job that doesn't fit yet, or small jobs could keep a large one out.
pub fn Scheduler.review(edit self, now: Ticks) -> List<Move> {
  var moves = List<Move>()
  if @demand > @memory { @shed_load(now, edit moves) }
  while @most_urgent(now) is some(at) {
    waiter = @parked[at]
    if not @has_room_for(waiter) { @make_room_for(waiter, now, edit moves) }
    if not @has_room_for(waiter) { break }
    @bring_back(at, now, edit moves)
  }

  moves
}

fn Scheduler.shed_load(edit self, now: Ticks, edit moves: List<Move>) {
  var candidates = @running.values().filter(standing => @may_park(standing, now))

  // If every job with an estimate may go, the heaviest stays, even if it's larger than the memory.
  if candidates.sum(standing => standing.estimate) == @demand {
    heaviest = priority.find_first(candidates, (a, b) => priority.leaves_before(b, a))
    candidates.swap_remove(heaviest else panic("some job causes the overload"))
  }

  for leaver in priority.choose_to_park(candidates, @demand - @memory) {
    @park(leaver.job, :shed, now, edit moves)
  }
}

// Parks jobs that the waiter outranks, but only if that's enough to let it in.
fn Scheduler.make_room_for(edit self, waiter: Standing, now: Ticks, edit moves: List<Move>) {
  candidates = @running.values().filter(standing => {
    @may_park(standing, now) and priority.outranks(waiter, standing, now, @stay)
  })

  needed = @demand + waiter.estimate - @memory
  if candidates.size == @running.size or candidates.sum(standing => standing.estimate) >= needed {
    for leaver in priority.choose_to_park(candidates, needed) {
      @park(leaver.job, :rotate_out, now, edit moves)
    }
  }
}

fn Scheduler.may_park(self, standing: Standing, now: Ticks) -> Bool {
  standing.estimate > 0 and (not standing.has_returned or now - standing.since >= @stay)
}

fn Scheduler.has_room_for(self, waiter: Standing) -> Bool {
  @running.is_empty() or @demand + waiter.estimate <= @memory
}

// The position in `parked` of the job that's next in line.
fn Scheduler.most_urgent(self, now: Ticks) -> Size? {
  priority.find_first(@parked, (a, b) => priority.returns_before(a, b, now))
}

fn Scheduler.park(edit self, job: JobId, action: Action, now: Ticks, edit moves: List<Move>) {
  standing = @running.swap_remove(job) else panic("only a running job is parked")
  @demand -= standing.estimate
  @parked.push(Standing { ..standing, since: now })
  moves.push(Move { tick: now, job, action, estimate: standing.estimate, demand: @demand })
}

fn Scheduler.bring_back(edit self, at: Size, now: Ticks, edit moves: List<Move>) {
  Standing { job, importance, estimate, .. } = @parked.swap_remove(at)
  if @running.has(job) { panic("a parked job isn't running") }
  @running[job] = Standing { job, importance, estimate, since: now, has_returned: true }
  @demand += estimate
  moves.push(Move { tick: now, job, action: :bring_back, estimate, demand: @demand })
}
