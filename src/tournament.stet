// Finds the most urgent waiting job without a search.
//
// Urgencies grow at different rates, so no sorted order of the jobs lasts. This is a kinetic
// tournament: a binary tree with a leaf for each job, in which each node has the most urgent job
// below it, and knows how long that's sure to stay so. A match is replayed only after that, or
// after a job below it has come or gone.
import ./pages { JobId, Ticks }
import ./priority { Standing }

// The winner is right as far as tick `until`.
type Node { winner: Standing? = none, until: Int = Int.max_value() }

const out_of_date = -1

// The root is node 1, the children of node n are 2n and 2n + 1, and the second half are the leaves.
pub type Tournament { nodes: List<Node> = [Node {}, Node {}] }

pub fn Tournament.new() -> Tournament { Tournament {} }

pub fn Tournament.add(edit self, waiter: Standing) {
  while waiter.job >= @nodes.size / 2 { @double() }
  @set_leaf(waiter.job, waiter)
}

pub fn Tournament.remove(edit self, job: JobId) { @set_leaf(job, none) }

// `now` can't be earlier than it was at the last call, or than any job's `since`.
pub fn Tournament.most_urgent(edit self, now: Ticks) -> JobId? {
  if @nodes[1].until < now { @replay(1, now) }
  @nodes[1].winner?.job
}

fn Tournament.double(edit self) {
  leaves = @nodes.size / 2
  var nodes = List.filled(2 * leaves, Node { until: out_of_date })
  nodes.extend(@nodes[leaves..])
  nodes.grow_by(leaves, Node {})
  @nodes = nodes
}

fn Tournament.set_leaf(edit self, job: JobId, winner: Standing?) {
  var at = @nodes.size / 2 + job
  @nodes[at].winner = winner

  // If a node is out of date already, so are all above it.
  while at > 1 and @nodes[at / 2].until != out_of_date {
    at /= 2
    @nodes[at].until = out_of_date
  }
}

fn Tournament.replay(edit self, at: Size, now: Ticks) {
  for child in 2 * at..2 * at + 2 {
    if @nodes[child].until < now { @replay(child, now) }
  }

  @nodes[at] = play(@nodes[2 * at], @nodes[2 * at + 1], now)
}

fn play(left: Node, right: Node, now: Ticks) -> Node {
  until = min(left.until, right.until)
  a = left.winner else return Node { winner: right.winner, until }
  b = right.winner else return Node { winner: a, until }
  (winner, loser) = if priority.returns_before(a, b, now) { (a, b) } else { (b, a) }
  Node { winner, until: min(until, priority.leads_until(winner, loser, now)) }
}
