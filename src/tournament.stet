// Finds the most urgent waiting job without a search.
//
// Urgencies grow at different rates, so no sorted order of the jobs lasts. This is a kinetic
// tournament, whose bracket has a leaf for each team of like jobs.
import ./bracket { Bracket }
import ./pages { JobId, PageCount, Ticks }
import ./priority { Standing, Wait, wait_of }
import ./workload { Importance }

// Jobs of one importance and estimate never overtake one another, so only the first of them plays.
type Team { importance: Importance, estimate: PageCount }
type Teams = Map<Team, Heap<Wait>>

pub type Tournament {
  // The jobs that were added and not removed, for the claims.
  pub readonly jobs: ProofOnly<SpecMap<JobId, Standing>> = proof_only(SpecMap()),
  teams: Teams = Map(),
  bracket: Bracket = Bracket(),  // Its leaves are in the order of the teams.
}
  // Each job is in its own team, once, and the teams have no other members.
  claim every job: JobId {
    if @jobs.get(job) is some(waiter) {
      waiter.job == job
        and @teams.get(team_of(waiter)) is some(members)
        and members.items().has(wait_of(waiter))
    }
  }
  claim every team, members in @teams {
    every wait: Wait {
      members.items().count_of(wait) == Int(belongs_to(team, wait, @jobs))
    }
  }
  // Each team's leaf has one of its members, and the other leaves are empty.
  claim every leaf: Size {
    if @bracket.entrant(leaf) is some(entrant) {
      leaf < @teams.size and belongs_to(@teams.entry_list()[leaf].key, wait_of(entrant), @jobs)
    } else {
      leaf >= @teams.size
    }
  }

spec fn belongs_to(team: Team, wait: Wait, jobs: SpecMap<JobId, Standing>) -> Bool {
  jobs.get(wait.job) is some(waiter) and waiter.since == wait.since and team_of(waiter) == team
}

pub fn Tournament.new() -> Tournament {
  claim every job: JobId { not result.jobs.has(job) }

  Tournament {}
}

pub fn Tournament.add(edit self, waiter: Standing) {
  proved require not @jobs.has(waiter.job)
  claim @jobs == (old @jobs).with_entry(waiter.job, waiter)
  claim never panics

  @jobs = proof_only(@jobs.with_entry(waiter.job, waiter))
  at = @teams.position_or_insert(team_of(waiter), Heap())
  edit members = @teams.value_at(at)
  members.push(wait_of(waiter), is_longer)
  if members.peek() == wait_of(waiter) { @bracket.set(at, first_member(@teams, at)) }
}

pub fn Tournament.remove(edit self, waiter: Standing) {
  proved require @jobs.get(waiter.job) == waiter
  claim @jobs == (old @jobs).without(waiter.job)
  claim never panics

  @jobs = proof_only(@jobs.without(waiter.job))
  at = @teams.position(team_of(waiter)) else panic("a waiting job has a team")
  edit members = @teams.value_at(at)
  if members.peek() == wait_of(waiter) {
    members.pop(is_longer)
  } else {
    // Only a job that finishes while it's parked leaves from behind another.
    members.retain(wait => wait.job != waiter.job, is_longer)
  }

  // No other team's leaf had this job.
  prove every leaf: Size {
    if @bracket.entrant(leaf) is some(entrant) and leaf != at { entrant.job != waiter.job }
  }

  if members.is_empty() {
    @teams.swap_remove(team_of(waiter))
    @bracket.set(@teams.size, none)
  }

  @bracket.set(at, first_member(@teams, at))
}

// `now` can't be earlier than it was at the last call, or than any job's `since`.
pub fn Tournament.most_urgent(edit self, now: Ticks) -> JobId? {
  claim @jobs == old @jobs
  claim if result is some(job) {
    @jobs.has(job)
  } else {
    every job: JobId { not @jobs.has(job) }
  }

  @bracket.winner(now)?.job
}

fn team_of(waiter: Standing) -> Team {
  Team { importance: waiter.importance, estimate: waiter.estimate }
}

fn is_longer(a: Wait, b: Wait) -> Bool { a < b }

fn first_member(teams: Teams, position: Size) -> Standing? {
  claim if result is some(first) {
    position < teams.size
      and teams.entry_list()[position].key == team_of(first)
      and teams.entry_list()[position].value.items().has(wait_of(first))
  } else {
    position >= teams.size or teams.entry_list()[position].value.is_empty()
  }

  if position >= teams.size { return none }
  Team { importance, estimate } = teams.key_at(position)
  Wait { since, job } = try teams.value_at(position).peek()
  Standing { job, importance, since, estimate }
}
