// A row of scores that can be filled in one at a time, raised or lowered in runs from the left, and
// asked for the highest. Each change takes logarithmic time.

part proofs/scoreboard

import ./terms/rules { fits_int }

pub data Best { score: Int, slot: Size }

// `added` is the total of the additions whose last slot is under this node. `best` is the highest
// score under it, leaving out the additions that reach further right.
data Node { added: Int = 0, best: Best? = none }

// A binary tree with its root at 1, and the children of n at 2n and 2n + 1. Its second half is
// leaves.
pub type Scoreboard { nodes: List<Node> }
  claim is_shaped(@nodes) and is_in_range(leaves_of(@nodes))
  claim every n in 1..@nodes.size / 2 { is_joined(@nodes, n) }

pub spec fn Scoreboard.slots(self) -> Int { @nodes.size / 2 }

pub spec fn Scoreboard.is_filled(self, slot: Int) -> Bool {
  leaves_of(@nodes).get(slot) is some(leaf) and leaf.best is not none
}

// The score that a slot was filled with.
pub spec fn Scoreboard.base(self, slot: Int) -> Int {
  if leaves_of(@nodes).get(slot) is some(leaf) { base_of(leaf) } else { 0 }
}

// The total of the additions that have reached a slot.
pub spec fn Scoreboard.added(self, slot: Int) -> Int { added_from(leaves_of(@nodes), slot) }

pub spec fn Scoreboard.score(self, slot: Int) -> Int { @base(slot) + @added(slot) }

// A node holds just some of the additions, so an addition has to leave those for every run of slots
// fitting in an Int, with or without the base of the run's first slot.
pub spec fn Scoreboard.has_room(self, last: Int, change: Int) -> Bool {
  every end in 0..=@slots() {
    every first in 0..end {
      added = @added(first) - @added(end) + if first <= last < end { change } else { 0 }
      fits_int(added) and fits_int(@base(first) + added)
    }
  }
}

// Every slot starts out empty.
pub fn Scoreboard.new(slots: Size) -> Scoreboard {
  claim result.slots() >= slots
  claim every i in 0..=result.slots() { not result.is_filled(i) and result.added(i) == 0 }

  var leaves = 1
  while leaves < slots { leaves *= 2 }

  Scoreboard { nodes: List.filled(2 * leaves, Node {}) }
}

// Gives an empty slot its score. No addition may have reached that slot yet.
pub fn Scoreboard.fill(edit self, slot: Size, score: Int) {
  proved require slot < @slots() and every i in slot..=@slots() { @added(i) == 0 }

  claim @slots() == (old self).slots() and @is_filled(slot) and @base(slot) == score
  claim every i in 0..=@slots() { @added(i) == (old self).added(i) }
  claim every i in 0..=@slots() {
    i == slot or (@is_filled(i) == (old self).is_filled(i) and @base(i) == (old self).base(i))
  }

  proof one_more_leaf(leaves_of(@nodes), slot)
  proof leaf_replaced(leaves_of(@nodes), slot, Node { best: Best { score, slot } })
  @set_leaf(slot, Node { best: Best { score, slot } })
}

// Adds to the scores of the slots from 0 through `last`.
pub fn Scoreboard.add_through(edit self, last: Size, change: Int) {
  proved require last < @slots() and @has_room(last, change)

  claim @slots() == (old self).slots()
  claim every i in 0..=@slots() {
    @added(i) == (old self).added(i) + if i <= last { change } else { 0 }
  }

  claim every i in 0..=@slots() {
    @is_filled(i) == (old self).is_filled(i) and @base(i) == (old self).base(i)
  }

  leaf = @nodes[@nodes.size / 2 + last]
  proof one_more_leaf(leaves_of(@nodes), last)
  changed = Node { added: leaf.added + change, best: raised(leaf.best, change) }
  proof leaf_replaced(leaves_of(@nodes), last, changed)
  @set_leaf(last, changed)
}

// The highest score, and the leftmost slot that has it. It's none until a slot is filled.
pub fn Scoreboard.best(self) -> Best? {
  claim if result is some(best) { @is_filled(best.slot) and best.score == @score(best.slot) }
  claim every i in 0..@slots() {
    if @is_filled(i) { result is some(best) and @score(i) <= best.score }
  }

  proof row_spans_all(@nodes.size / 2, 1)
  proof sums_up_its_leaves(@nodes, 1)
  @nodes[1].best
}

fn Scoreboard.set_leaf(edit self, slot: Size, leaf: Node) {
  proved require slot < @slots() and if leaf.best is some(own) { own.slot == slot }
  proved require is_in_range(leaves_of(@nodes).with_item_at(slot, leaf))

  spec before = leaves_of(old @nodes)
  claim @nodes.size == old @nodes.size and leaves_of(@nodes) == before.with_item_at(slot, leaf)
  claim every i in 0..=@slots() {
    @added(i) == (old self).added(i) + if i <= slot { leaf.added - before[slot].added } else { 0 }
  } by {
    leaf_replaced(before, slot, leaf)
  }

  var at = @nodes.size / 2 + slot
  @nodes[at] = leaf
  while at > 1 {
    invariant @nodes.size == old @nodes.size and 1 <= at < @nodes.size and is_shaped(@nodes)
    invariant leaves_of(@nodes) == before.with_item_at(slot, leaf)
    invariant every n in 1..@nodes.size / 2 { n == at / 2 or is_joined(@nodes, n) }

    at /= 2
    proof children_fit(@nodes, at)
    (left, right) = (@nodes[2 * at], @nodes[2 * at + 1])
    best = higher(raised(left.best, right.added), right.best)
    @nodes[at] = Node { added: left.added + right.added, best }
  }
}

fn raised(best: Best?, change: Int) -> Best? {
  proved require if best is some(b) { fits_int(b.score + change) }

  best.map(b => Best { ..b, score: b.score + change })
}

fn higher(left: Best?, right: Best?) -> Best? {
  a = left else return right
  if right is some(b) and b.score > a.score { b } else { a }
}
