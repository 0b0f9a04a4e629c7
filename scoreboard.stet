// A row of scores that can be filled in one at a time, raised or lowered in runs from the left, and
// asked for the highest. Each change takes logarithmic time.

pub data Best { score: Int, slot: Size }

// `added` is the total of the additions whose last slot is under this node. `best` is the highest
// score under it, leaving out the additions that reach further right.
data Node { added: Int = 0, best: Best? = none }

// A binary tree with its root at 1, and the children of n at 2n and 2n + 1. Its second half is
// leaves.
pub type Scoreboard { nodes: List<Node> }

// Every slot starts out empty.
pub fn Scoreboard.new(slots: Size) -> Scoreboard {
  var leaves = 1
  while leaves < slots { leaves *= 2 }
  Scoreboard { nodes: List.filled(2 * leaves, Node {}) }
}

// Gives an empty slot its score. No addition may have reached that slot yet.
pub fn Scoreboard.fill(edit self, slot: Size, score: Int) {
  @set_leaf(slot, Node { best: Best { score, slot } })
}

// Adds to the scores of the slots from 0 through `last`.
pub fn Scoreboard.add_through(edit self, last: Size, change: Int) {
  leaf = @nodes[@nodes.size / 2 + last]
  @set_leaf(last, Node { added: leaf.added + change, best: raised(leaf.best, change) })
}

// The highest score, and the leftmost slot that has it. It's none until a slot is filled.
pub fn Scoreboard.best(self) -> Best? { @nodes[1].best }

fn Scoreboard.set_leaf(edit self, slot: Size, leaf: Node) {
  var at = @nodes.size / 2 + slot
  @nodes[at] = leaf
  while at > 1 {
    at /= 2
    (left, right) = (@nodes[2 * at], @nodes[2 * at + 1])
    best = higher(raised(left.best, right.added), right.best)
    @nodes[at] = Node { added: left.added + right.added, best }
  }
}

fn raised(best: Best?, change: Int) -> Best? {
  best.map(b => Best { ..b, score: b.score + change })
}

fn higher(left: Best?, right: Best?) -> Best? {
  a = left else return right
  if right is some(b) and b.score > a.score { b } else { a }
}
