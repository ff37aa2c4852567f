// The medium-term scheduler, which decides who sits out. It sees estimates, and never frames.
part scheduler_rules

import sorted { SortedMap }
import ./decisions { Action, Move, Place, place_after, respects_return_stays }
import ./pages { JobId, PageCount, Positive, Ticks }
import ./priority { Standing, Wait, wait_of }
import ./tournament { Tournament }
import ./workload { Importance, JobSize }

pub type Scheduler {
  pub readonly memory: Positive,
  pub readonly stay: Positive,
  pub readonly patience: Ticks,  // 0 for no limit
  pub readonly running: Map<JobId, Standing> = Map(),
  pub readonly waiting: Map<JobId, Standing> = Map(),  // the held and the parked
  demand: Int = 0,
  // The waiting jobs again, in the two orders in which they come in. The first is empty if there's
  // no patience.
  by_wait: SortedMap<Wait, ()> = SortedMap.new(),
  by_urgency: Tournament = Tournament(),
}
  claim @demand == @running.values().sum(standing => standing.estimate)
  claim every job, standing in @running { standing.job == job }
  // No job is both running and waiting.
  claim every job, standing in @waiting { standing.job == job and not @running.has(job) }
  // With patience, the order by wait has each waiting job, and no other.
  claim @by_wait.is_valid()
  claim every job, standing in @waiting {
    @patience == 0 or @by_wait.has(Wait { since: standing.since, job })
  }
  claim every entry in @by_wait.entries() { @waiting.get(entry.key.job)?.since == entry.key.since }
  // So does the tournament, with or without patience.
  claim every job: JobId { @by_urgency.jobs.get(job) == @waiting.get(job) }
  claim every method {
    @memory == old @memory and @stay == old @stay and @patience == old @patience
  }

pub fn Scheduler.new(memory: Positive, stay: Positive, patience: Ticks = 0) -> Scheduler {
  claim result.memory == memory and result.stay == stay and result.patience == patience
  claim result.running.is_empty() and result.waiting.is_empty()

  Scheduler { memory, stay, patience }
}

// Starts a new job, or else returns the move that holds it. One with no size always starts, since
// only running it can show how large it is.
pub fn Scheduler.admit(
  edit self,
  job: JobId,
  importance: Importance,
  size: JobSize,
  now: Ticks,
) -> Move? {
  require not @running.has(job) and not @waiting.has(job)

  // A job is held just when it has a size, and would neither fit nor run alone.
  claim if result is none { size == 0 or @fits_or_is_alone() }
  claim if result is some(move) {
    size > 0
      and not @running.is_empty()
      and move.demand + size > @memory
      and move.demand == @running.values().sum(standing => standing.estimate)
      and move.tick == now
      and move.job == job
      and move.action is :hold
      and move.estimate == size
  }

  claim @standing(job)
    == Standing { job, importance, since: now, estimate: size, last_move: result?.action }
  claim @place(job) == if result is none { Place.running } else { Place.held }
  claim leaves_others_alone(old self, self, job)

  standing = Standing { job, importance, since: now, estimate: size }
  if size > 0 and not @has_room_for(standing) {
    @join_line(Standing { ..standing, last_move: :hold })
    return Move { tick: now, job, action: :hold, estimate: size, demand: @demand }
  }

  @running[job] = standing
  @demand += size
  none
}

pub fn Scheduler.set_estimate(edit self, job: JobId, estimate: PageCount) {
  claim every other: JobId {
    every now: Ticks {
      @is_in_return_stay(other, now) == (old self).is_in_return_stay(other, now)
    }
  }

  claim (old @running).get(job) is some(was) and @running.get(job) == Standing { ..was, estimate }
  claim leaves_others_alone(old self, self, job)

  edit standing = @running[job]
  @demand += estimate - standing.estimate
  standing.estimate = estimate
}

// Forgets a job that has finished. It may have been parked while its last page was being read.
pub fn Scheduler.retire(edit self, job: JobId) {
  claim not @running.has(job) and not @waiting.has(job)
  claim leaves_others_alone(old self, self, job)

  if @running.swap_remove(job) is some(standing) {
    @demand -= standing.estimate
  } else {
    _ = @leave_line(job)
  }
}

// Parks jobs until the rest fit, and then lets waiting jobs in: the overdue by their waits, and the
// others by urgency. None of them overtakes one that doesn't fit yet, or small jobs could keep a
// large one out.
pub fn Scheduler.review(edit self, now: Ticks) -> List<Move> {
  // A job starts or returns only when its estimated pages fit, unless it would run alone.
  claim if result.any(move => move.action is :start | :bring_back) { @fits_or_is_alone() }

  // Each return starts a stay, and nothing happens to a job until its stay is over.
  claim returns_begin_stays(self, result, now)
  claim keeps_return_stays(old self, self, now)
  claim respects_return_stays(result, @stay)
  claim every move in result { not (old self).is_in_return_stay(move.job, now) }

  // Nobody is rotated out within a stay of being let in, even by a start.
  claim dates_entries(old self, self, now)
  claim every move in result { is_timely(move, old self, now) }

  // A wait is counted from the job's last move, so earlier waits don't count.
  claim dates_waits(old self, self, now)

  // No job is lost or made up, and each keeps its estimate and importance, wherever it goes.
  claim keeps_jobs(old self, self)

  // The machine isn't left empty while a job waits.
  claim @waiting.is_empty() or not @running.is_empty()

  // A review stops only at a job that can't come in, even if all that may make way for it did.
  claim @waiting.is_empty() or any _, waiter in @waiting { @is_kept_out(waiter, now) }

  // Importance never keeps an overdue job out. If any is left, stays alone keep out the first.
  claim every _, waiter in @waiting {
    if @is_out_too_long(waiter, now) and @has_longest_wait(waiter) { @is_kept_out(waiter, now) }
  }

  // Only a job that has waited longer, and so is overdue too, comes in ahead of an overdue one.
  claim passes_no_overdue(old self, self, result, now)
  claim lets_overdue_in_first(old self, result, now)

  // The moves say just what happened, so a kernel that carries them out agrees with the scheduler.
  claim every job: JobId {
    place_after(result, job, (old self).place(job)) == @place(job)
  }

  claim describes(result, self, now)

  var moves = List<Move>(), shortlist = Heap<Standing>()
  if @demand > @memory { @shed_load(now, edit moves) }
  while @next_in_line(now) is some(waiter) {
    invariant if moves.any(move => move.action is :start | :bring_back) { @fits_or_is_alone() }
    invariant returns_begin_stays(self, moves, now) and keeps_return_stays(old self, self, now)
    invariant every move in moves { not (old self).is_in_return_stay(move.job, now) }
    invariant keeps_jobs(old self, self) and dates_entries(old self, self, now)
    invariant every move in moves { is_timely(move, old self, now) }
    invariant holds_nobody_new(old self, self) and dates_waits(old self, self, now)
    invariant passes_no_overdue(old self, self, moves, now)
    invariant lets_overdue_in_first(old self, moves, now)
    invariant every job: JobId {
      place_after(moves, job, (old self).place(job)) == @place(job)
    }

    invariant describes(moves, self, now) and respects_return_stays(moves, @stay)

    if not @has_room_for(waiter) {
      leavers = @choose_leavers(waiter, now, edit shortlist) else break
      @rotate_out(leavers, now, edit moves)
    }

    @let_in(waiter.job, now, edit moves)
  }

  moves
}

fn Scheduler.shed_load(edit self, now: Ticks, edit moves: List<Move>) {
  claim dates_waits(old self, self, now)
  claim only_parks_fairly(old self, self, old moves, moves, now)
  claim keeps_moves_true(old self, self, old moves, moves, now)

  var candidates =
    @running.values().filter(standing => { standing.estimate > 0 and @may_shed(standing, now) })

  // If every job with an estimate may go, the heaviest stays, even if it's larger than the memory.
  if candidates.sum(standing => standing.estimate) == @demand {
    heaviest = priority.find_heaviest(candidates) else panic("some job causes the overload")
    candidates.swap_remove(heaviest)
  }

  var by_weight = priority.lightest_first(candidates)
  for leaver in priority.choose_to_park(edit by_weight, @demand - @memory) {
    invariant only_parks_fairly(old self, self, old moves, moves, now)
    invariant keeps_moves_true(old self, self, old moves, moves, now)
    invariant dates_waits(old self, self, now)

    @park(leaver.job, :shed, now, edit moves)
  }
}

// The jobs that have to be rotated out to let the waiter in, or none if it can't come in.
//
// One review may let thousands in, so it can't search the running jobs for each. `shortlist` has
// the candidates that its last search found and that haven't left. They're the lightest of the jobs
// that may be rotated out, so there's no need to search again while they make enough room.
fn Scheduler.choose_leavers(
  self,
  waiter: Standing,
  now: Ticks,
  edit shortlist: Heap<Standing>,
) -> List<Standing>? {
  // The shortlist only saves time. Whatever is on it, these hold.
  claim if result is some(leavers) {
    (every leaver in leavers {
      @running.get(leaver.job) == leaver and not @is_safe_from(leaver, waiter, now)
    })
      and (leavers.size == @running.size
        or @demand - leavers.sum(leaver => leaver.estimate) + waiter.estimate <= @memory)
  } else {
    @is_kept_out(waiter, now)
  }

  needed = @demand + waiter.estimate - @memory
  shortlisted = priority.choose_to_park(edit shortlist, needed)
  if shortlisted.sum(standing => standing.estimate) >= needed and shortlisted.all(standing => {
    @running.get(standing.job) == standing and @may_displace(waiter, standing, now)
  }) {
    return shortlisted
  }

  var candidates = @displaceable_by(waiter, now)
  if candidates.sum(standing => standing.estimate) >= needed {
    // A job with no estimate frees nothing, and each later choice would have to pass over it.
    candidates.retain(standing => standing.estimate > 0)
    prove candidates.sum(standing => standing.estimate) >= needed
  } else if candidates.size < @running.size {
    return none  // It wouldn't fit, and it couldn't run alone either.
  }

  shortlist = priority.lightest_first(candidates)
  priority.choose_to_park(edit shortlist, needed)
}

fn Scheduler.displaceable_by(self, waiter: Standing, now: Ticks) -> List<Standing> {
  claim result == @running.values().filter(standing => not @is_safe_from(standing, waiter, now))

  // `values()` would first copy every running job, though often only a few may be displaced.
  @running.filter_map((_, standing) => if @may_displace(waiter, standing, now) {
    standing
  } else {
    none
  })
}

fn Scheduler.rotate_out(edit self, leavers: [Standing], now: Ticks, edit moves: List<Move>) {
  proved require every leaver in leavers {
    @running.get(leaver.job) == leaver and not @is_in_any_stay(leaver, now)
  }

  claim @running.size == old @running.size - leavers.size
  claim @demand == old @demand - leavers.sum(standing => standing.estimate)
  claim only_parks_fairly(old self, self, old moves, moves, now)
  claim keeps_moves_true(old self, self, old moves, moves, now)
  claim dates_waits(old self, self, now) and keeps_all_stays(old self, self, now)

  for at, leaver in leavers {
    invariant @running.size == old @running.size - at
    invariant @demand == old @demand - leavers[..at].sum(standing => standing.estimate)
    invariant only_parks_fairly(old self, self, old moves, moves, now)
    invariant keeps_moves_true(old self, self, old moves, moves, now)
    invariant dates_waits(old self, self, now) and keeps_all_stays(old self, self, now)

    @park(leaver.job, :rotate_out, now, edit moves)
  }
}

// A waiter may displace the jobs that it outranks, or any if it's overdue. Even an overdue job
// can't cut a stay short.
fn Scheduler.may_displace(self, waiter: Standing, standing: Standing, now: Ticks) -> Bool {
  @may_rotate_out(standing, now)
    and (@is_overdue(waiter, now) or priority.outranks(waiter, standing, now, @stay))
}

// A start is no shelter from an overload, so understating a size doesn't buy a safe place.
fn Scheduler.may_shed(self, standing: Standing, now: Ticks) -> Bool {
  standing.last_move != :bring_back or now - standing.since >= @stay
}

fn Scheduler.may_rotate_out(self, standing: Standing, now: Ticks) -> Bool {
  standing.last_move is not some(:start | :bring_back) or now - standing.since >= @stay
}

fn Scheduler.has_room_for(self, waiter: Standing) -> Bool {
  @running.is_empty() or @demand + waiter.estimate <= @memory
}

fn Scheduler.is_overdue(self, waiter: Standing, now: Ticks) -> Bool {
  @patience > 0 and now - waiter.since >= @patience
}

fn Scheduler.next_in_line(edit self, now: Ticks) -> Standing? {
  @longest_overdue(now) else @most_urgent(now)
}

fn Scheduler.longest_overdue(self, now: Ticks) -> Standing? {
  claim if result is some(waiter) {
    @waiting.get(waiter.job) == waiter
      and @is_out_too_long(waiter, now)
      and @has_longest_wait(waiter)
  } else {
    every _, waiter in @waiting { not @is_out_too_long(waiter, now) }
  }

  longest = try @by_wait.first()?.key
  waiter = try @waiting.get(longest.job)
  if @is_overdue(waiter, now) { waiter } else { none }
}

fn Scheduler.most_urgent(edit self, now: Ticks) -> Standing? {
  claim identical(self, Scheduler { ..old self, by_urgency: @by_urgency })
  claim if result is some(waiter) {
    @waiting.get(waiter.job) == waiter
  } else {
    @waiting.is_empty()
  }

  // So that claim doesn't rest on a check that's made as it runs. Only `leads_until`, which relies
  // on time never going back, and the depth of the bracket are left out.
  claim never panics except ["deep recursion", priority.leads_until]

  job = try @by_urgency.most_urgent(now)
  @waiting.get(job)
}

fn Scheduler.join_line(edit self, waiter: Standing) {
  proved require not @running.has(waiter.job) and not @waiting.has(waiter.job)

  @waiting[waiter.job] = waiter
  if @patience > 0 { _ = @by_wait.put(wait_of(waiter), ()) }
  @by_urgency.add(waiter)
}

fn Scheduler.leave_line(edit self, job: JobId) -> Standing? {
  waiter = try @waiting.swap_remove(job)
  _ = @by_wait.remove(wait_of(waiter))
  @by_urgency.remove(waiter)
  waiter
}

fn Scheduler.park(edit self, job: JobId, action: Action, now: Ticks, edit moves: List<Move>) {
  standing = @running.swap_remove(job) else panic("only a running job is parked")
  @demand -= standing.estimate
  @join_line(Standing { ..standing, since: now, last_move: action })
  moves.push(Move { tick: now, job, action, estimate: standing.estimate, demand: @demand })
}

// Starts a held job, or brings back a parked one.
fn Scheduler.let_in(edit self, job: JobId, now: Ticks, edit moves: List<Move>) {
  proved require @waiting.has(job)

  standing = @leave_line(job) else panic("only a waiting job is let in")
  action: Action = if standing.last_move == :hold { :start } else { :bring_back }
  @running[job] = Standing { ..standing, since: now, last_move: action }
  @demand += standing.estimate
  moves.push(Move { tick: now, job, action, estimate: standing.estimate, demand: @demand })
}
