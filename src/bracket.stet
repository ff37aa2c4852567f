// The tournament's tree. Each leaf has an entrant or is empty. Each other node has the most urgent
// entrant below it, and knows how long that's sure to stay so. A match is replayed only after that,
// or after a leaf below it has changed.
import ./pages { Ticks }
import ./priority { Standing }

const out_of_date = -1

type LastTick = Int where it >= out_of_date

// The winner is right as far as tick `until`.
type Node { winner: Standing? = none, until: LastTick = Int.max_value() }

// The root is node 1, and the children of node n are 2n and 2n + 1. The last half are the leaves.
pub type Bracket { nodes: List<Node> = [Node {}, Node {}] }
  claim has_lasting_leaves(@nodes)
  claim every at in 1..@nodes.size / 2 { follows_children(@nodes, at) }

pub fn Bracket.new() -> Bracket {
  claim every leaf: Size { result.entrant(leaf) is none }

  Bracket {}
}

pub fn Bracket.set(edit self, leaf: Size, entrant: Standing?) {
  claim every other: Size {
    @entrant(other) == if other == leaf { entrant } else { (old self).entrant(other) }
  }

  while leaf >= @nodes.size / 2 { @double() }

  var at = @nodes.size / 2 + leaf
  @nodes[at].winner = entrant
  spec changed = @nodes

  // If a node is out of date already, so are all above it.
  while at > 1 and @nodes[at / 2].until != out_of_date {
    invariant 1 <= at < @nodes.size and has_same_leaves(changed, @nodes)
    invariant every node in 1..@nodes.size / 2 { node == at / 2 or follows_children(@nodes, node) }

    at /= 2
    @nodes[at].until = out_of_date
  }
}

fn Bracket.double(edit self) {
  claim every leaf: Size { @entrant(leaf) == (old self).entrant(leaf) }

  leaves = @nodes.size / 2
  var nodes = List.filled(2 * leaves, Node { until: out_of_date })
  nodes.extend(@nodes[leaves..])
  nodes.grow_by(leaves, Node {})
  @nodes = nodes
}

// `now` can't be earlier than it was at the last call, or than any entrant's `since`.
pub fn Bracket.winner(edit self, now: Ticks) -> Standing? {
  claim every leaf: Size { @entrant(leaf) == (old self).entrant(leaf) }
  claim if result is none {
    every leaf: Size { @entrant(leaf) is none }
  } else {
    any leaf: Size { @entrant(leaf) == result }
  }

  if @nodes[1].until < now { replay(edit @nodes, 1, now) }
  proof winner_is_an_entrant(self, 1)
  prove every at in 1..@nodes.size {
    @nodes[at].winner is none or @nodes[1].winner is not none
  } by {
    reaches_root(self, at)
  }

  @nodes[1].winner
}

// Brings a node up to date. Its winner may change, so its parent has to be replayed next.
fn replay(edit nodes: [Node], at: Size, now: Ticks) {
  proved require has_lasting_leaves(nodes) and 1 <= at < nodes.size / 2
  claim has_same_leaves(old nodes, nodes)
  claim nodes[at].until != out_of_date and follows_children(nodes, at)
  claim upsets_only(old nodes, nodes, at / 2)

  for child in 2 * at..2 * at + 2 {
    invariant has_same_leaves(old nodes, nodes) and upsets_only(old nodes, nodes, at)
    invariant every done in 2 * at..child { nodes[done].until != out_of_date }

    if nodes[child].until < now { replay(edit nodes, child, now) }
  }

  nodes[at] = play(nodes[2 * at], nodes[2 * at + 1], now)
}

fn play(left: Node, right: Node, now: Ticks) -> Node {
  claim is_won_by_either(result, left, right)
  claim result.until != out_of_date or left.until == out_of_date or right.until == out_of_date

  until = min(left.until, right.until)
  a = left.winner else return Node { winner: right.winner, until }
  b = right.winner else return Node { winner: a, until }
  (winner, loser) = if priority.returns_before(a, b, now) { (a, b) } else { (b, a) }
  Node { winner, until: min(until, priority.leads_until(winner, loser, now)) }
}

// The terms of the claims above, and two lemmas.

pub spec fn Bracket.entrant(self, leaf: Size) -> Standing? {
  if leaf < @nodes.size / 2 { @nodes[@nodes.size / 2 + leaf].winner } else { none }
}

spec fn has_lasting_leaves(nodes: [Node]) -> Bool {
  nodes.size >= 2
    and nodes.size % 2 == 0
    and every at in nodes.size / 2..nodes.size { nodes[at].until == Int.max_value() }
}

spec fn has_same_leaves(before: [Node], after: [Node]) -> Bool {
  after.size == before.size and every at in before.size / 2..before.size { after[at] == before[at] }
}

spec fn is_won_by_either(node: Node, left: Node, right: Node) -> Bool {
  if node.winner is none {
    left.winner is none and right.winner is none
  } else {
    node.winner == left.winner or node.winner == right.winner
  }
}

// Unless a node is out of date, neither child is, and one of them has its winner.
spec fn follows_children(nodes: [Node], at: Int) -> Bool {
  0 <= at < nodes.size / 2
    and (nodes[at].until == out_of_date
      or (nodes[2 * at].until != out_of_date
        and nodes[2 * at + 1].until != out_of_date
        and is_won_by_either(nodes[at], nodes[2 * at], nodes[2 * at + 1])))
}

// No node has gone out of date, and only this one may have stopped following its children.
spec fn upsets_only(before: [Node], after: [Node], upset: Int) -> Bool {
  after.size == before.size
    and (every at in 1..before.size {
      before[at].until == out_of_date or after[at].until != out_of_date
    })
    and every at in 1..before.size / 2 {
      at == upset or not follows_children(before, at) or follows_children(after, at)
    }
}

// What an up-to-date node has came from a leaf.
proof fn winner_is_an_entrant(bracket: Bracket, at: Int) {
  require 1 <= at < bracket.nodes.size and bracket.nodes[at].until != out_of_date
  claim any leaf: Size { bracket.entrant(leaf) == bracket.nodes[at].winner }
  decreases bracket.nodes.size - at

  if at < bracket.nodes.size / 2 {
    winner_is_an_entrant(bracket, 2 * at)
    winner_is_an_entrant(bracket, 2 * at + 1)
  }
}

// If the root is up to date, so is every node, and the root has a winner if any does.
proof fn reaches_root(bracket: Bracket, at: Int) {
  require 1 <= at < bracket.nodes.size and bracket.nodes[1].until != out_of_date
  claim bracket.nodes[at].until != out_of_date
  claim bracket.nodes[at].winner is none or bracket.nodes[1].winner is not none

  if at > 1 { reaches_root(bracket, at / 2) }
}
