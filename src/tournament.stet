// Finds the most urgent waiting job without a search.
//
// Urgencies grow at different rates, so no sorted order of the jobs lasts. This is a kinetic
// tournament: a binary tree with a leaf for each team of like jobs, in which each node has the most
// urgent job below it, and knows how long that's sure to stay so. A match is replayed only after
// that, or after a leaf below it has changed.
import ./pages { JobId, PageCount, Ticks }
import ./priority { Standing, Wait, wait_of }
import ./workload { Importance }

// The winner is right as far as tick `until`.
type Node { winner: Standing? = none, until: Int = Int.max_value() }

const out_of_date = -1

// Jobs of one importance and estimate never overtake one another, so only the first of them plays.
type Team { importance: Importance, estimate: PageCount }

pub type Tournament {
  teams: Map<Team, Heap<Wait>> = Map(),
  // The root is node 1, and the children of node n are 2n and 2n + 1. The last half are the leaves,
  // in the order of the teams.
  nodes: List<Node> = [Node {}, Node {}],
}

pub fn Tournament.new() -> Tournament { Tournament {} }

pub fn Tournament.add(edit self, waiter: Standing) {
  at = @teams.position_or_insert(team_of(waiter), Heap())
  if at == @nodes.size / 2 { @double() }
  edit members = @teams.value_at(at)
  members.push(wait_of(waiter), is_longer)
  if members.peek() == wait_of(waiter) { @update_leaf(at) }
}

pub fn Tournament.remove(edit self, waiter: Standing) {
  at = @teams.position(team_of(waiter)) else panic("a waiting job has a team")
  edit members = @teams.value_at(at)
  if members.peek() == wait_of(waiter) {
    members.pop(is_longer)
  } else {
    // Only a job that finishes while it's parked leaves from behind another.
    members.retain(wait => wait.job != waiter.job, is_longer)
  }

  if members.is_empty() {
    @teams.swap_remove(team_of(waiter))
    @update_leaf(@teams.size)
  }

  @update_leaf(at)
}

fn team_of(waiter: Standing) -> Team {
  Team { importance: waiter.importance, estimate: waiter.estimate }
}

fn is_longer(a: Wait, b: Wait) -> Bool { a < b }

// `now` can't be earlier than it was at the last call, or than any job's `since`.
pub fn Tournament.most_urgent(edit self, now: Ticks) -> JobId? {
  if @nodes[1].until < now { @replay(1, now) }
  @nodes[1].winner?.job
}

fn Tournament.double(edit self) {
  leaves = @nodes.size / 2
  var nodes = List.filled(2 * leaves, Node { until: out_of_date })
  nodes.extend(@nodes[leaves..])
  nodes.grow_by(leaves, Node {})
  @nodes = nodes
}

fn Tournament.first_member(self, position: Size) -> Standing? {
  if position >= @teams.size { return none }
  Team { importance, estimate } = @teams.key_at(position)
  Wait { since, job } = @teams.value_at(position).peek() else panic("no team is empty")
  Standing { job, importance, since, estimate }
}

fn Tournament.update_leaf(edit self, position: Size) {
  var at = @nodes.size / 2 + position
  @nodes[at].winner = @first_member(position)

  // If a node is out of date already, so are all above it.
  while at > 1 and @nodes[at / 2].until != out_of_date {
    at /= 2
    @nodes[at].until = out_of_date
  }
}

fn Tournament.replay(edit self, at: Size, now: Ticks) {
  for child in 2 * at..2 * at + 2 {
    if @nodes[child].until < now { @replay(child, now) }
  }

  @nodes[at] = play(@nodes[2 * at], @nodes[2 * at + 1], now)
}

fn play(left: Node, right: Node, now: Ticks) -> Node {
  until = min(left.until, right.until)
  a = left.winner else return Node { winner: right.winner, until }
  b = right.winner else return Node { winner: a, until }
  (winner, loser) = if priority.returns_before(a, b, now) { (a, b) } else { (b, a) }
  Node { winner, until: min(until, priority.leads_until(winner, loser, now)) }
}
