// Finds the most urgent waiting job without a search.
//
// Urgencies grow at different rates, so no sorted order of the jobs lasts. This is a kinetic
// tournament, whose bracket has a leaf for each team of like jobs.
import ./bracket { Bracket }
import ./pages { JobId, PageCount, Ticks }
import ./priority { Standing, Wait, wait_of }
import ./workload { Importance }

// Jobs of one importance and estimate never overtake one another, so only the first of them plays.
type Team { importance: Importance, estimate: PageCount }
type Teams = Map<Team, Heap<Wait>>

pub type Tournament {
  teams: Teams = Map(),
  bracket: Bracket = Bracket(),  // Its leaves are in the order of the teams.
}

pub fn Tournament.new() -> Tournament { Tournament {} }

pub fn Tournament.add(edit self, waiter: Standing) {
  at = @teams.position_or_insert(team_of(waiter), Heap())
  edit members = @teams.value_at(at)
  members.push(wait_of(waiter), is_longer)
  if members.peek() == wait_of(waiter) { @bracket.set(at, first_member(@teams, at)) }
}

pub fn Tournament.remove(edit self, waiter: Standing) {
  at = @teams.position(team_of(waiter)) else panic("a waiting job has a team")
  edit members = @teams.value_at(at)
  if members.peek() == wait_of(waiter) {
    members.pop(is_longer)
  } else {
    // Only a job that finishes while it's parked leaves from behind another.
    members.retain(wait => wait.job != waiter.job, is_longer)
  }

  if members.is_empty() {
    @teams.swap_remove(team_of(waiter))
    @bracket.set(@teams.size, none)
  }

  @bracket.set(at, first_member(@teams, at))
}

// `now` can't be earlier than it was at the last call, or than any job's `since`.
pub fn Tournament.most_urgent(edit self, now: Ticks) -> JobId? { @bracket.winner(now)?.job }

fn team_of(waiter: Standing) -> Team {
  Team { importance: waiter.importance, estimate: waiter.estimate }
}

fn is_longer(a: Wait, b: Wait) -> Bool { a < b }

fn first_member(teams: Teams, position: Size) -> Standing? {
  if position >= teams.size { return none }
  Team { importance, estimate } = teams.key_at(position)
  Wait { since, job } = try teams.value_at(position).peek()
  Standing { job, importance, since, estimate }
}
