// Shows that if each node is joined from its two children, then it sums up all the leaves under it.

part of scoreboard

spec fn is_power_of_two(n: Int) -> Bool {
  claim if result { n >= 1 }

  n == 1 or (n > 1 and n % 2 == 0 and is_power_of_two(n / 2))
}

spec fn leaves_of(nodes: [Node]) -> [Node] { nodes[nodes.size / 2..] }

spec fn is_shaped(nodes: [Node]) -> Bool {
  nodes.size % 2 == 0 and is_power_of_two(nodes.size / 2) and every slot, leaf in leaves_of(nodes) {
    if leaf.best is some(own) { own.slot == slot }
  }
}

spec fn is_joined(nodes: [Node], n: Int) -> Bool {
  require 1 <= n < nodes.size / 2

  joins(nodes[n], nodes[2 * n], nodes[2 * n + 1])
}

spec fn joins(node: Node, left: Node, right: Node) -> Bool {
  if node.added != left.added + right.added { return false }
  a = left.best else return node.best == right.best
  if right.best is some(b) and b.score > a.score + right.added { return node.best == right.best }
  node.best is some(best) and best.slot == a.slot and best.score == a.score + right.added
}

spec fn added_from(leaves: [Node], slot: Int) -> Int {
  opaque

  if 0 <= slot <= leaves.size { leaves[slot..].sum(leaf => leaf.added) } else { 0 }
}

proof fn one_more_leaf(leaves: [Node], slot: Int) {
  require 0 <= slot < leaves.size

  claim added_from(leaves, slot) == leaves[slot].added + added_from(leaves, slot + 1)
}

proof fn leaf_replaced(leaves: [Node], slot: Int, leaf: Node) {
  require 0 <= slot < leaves.size

  claim every i in 0..=leaves.size {
    added_from(leaves.with_item_at(slot, leaf), i)
      == added_from(leaves, i) + if i <= slot { leaf.added - leaves[slot].added } else { 0 }
  }
}

// The slots under node n run from `first_under` until just before `end_under`.
spec fn first_under(slots: Int, n: Int) -> Int {
  require n >= 1
  decreases max(slots - n, 0)

  if n >= slots { n - slots } else { first_under(slots, 2 * n) }
}

spec fn end_under(slots: Int, n: Int) -> Int {
  require n >= 1
  decreases max(slots - n, 0)

  if n >= slots { n - slots + 1 } else { end_under(slots, 2 * n + 1) }
}

// Each row of the tree begins at a power of two.
proof fn neighbors_touch(slots: Int, n: Int) {
  require is_power_of_two(slots), n >= 1, not is_power_of_two(n + 1)
  decreases max(slots - n, 0)

  claim end_under(slots, n) == first_under(slots, n + 1)

  if n < slots { neighbors_touch(slots, 2 * n + 1) }
}

proof fn powers_double(a: Int, b: Int) {
  require is_power_of_two(a), is_power_of_two(b), a < b

  claim 2 * a <= b

  if a > 1 { powers_double(a / 2, b / 2) }
}

// The row that begins at node n is above every slot.
proof fn row_spans_all(slots: Int, n: Int) {
  require is_power_of_two(slots), is_power_of_two(n), n <= slots
  decreases slots - n

  claim first_under(slots, n) == 0 and end_under(slots, 2 * n - 1) == slots

  if n < slots {
    powers_double(n, slots)
    row_spans_all(slots, 2 * n)
  }
}

// Whether the node has the additions and the highest score of the slots in `first..end`.
spec fn sums_up(node: Node, leaves: [Node], first: Int, end: Int) -> Bool {
  beyond = added_from(leaves, end)
  0 <= first < end <= leaves.size
    and node.added == added_from(leaves, first) - beyond
    and (if node.best is some(best) {
      first <= best.slot < end
        and leaves[best.slot].best is some(own)
        and best.score + beyond == own.score + added_from(leaves, best.slot + 1)
    })
    and every slot in first..end {
      if leaves[slot].best is some(own) {
        node.best is some(best) and best.score + beyond >= own.score + added_from(leaves, slot + 1)
      }
    }
}

proof fn sums_up_its_leaves(nodes: [Node], n: Int) {
  spec slots = nodes.size / 2

  require is_shaped(nodes), 1 <= n < nodes.size, every m in n..slots { is_joined(nodes, m) }
  decreases nodes.size - n

  claim sums_up(nodes[n], leaves_of(nodes), first_under(slots, n), end_under(slots, n))

  if n < slots {
    sums_up_its_leaves(nodes, 2 * n)
    sums_up_its_leaves(nodes, 2 * n + 1)
    neighbors_touch(slots, 2 * n)
  }
}

spec fn base_of(leaf: Node) -> Int {
  if leaf.best is some(own) { own.score - leaf.added } else { 0 }
}

// Whether a node that sums up any run of these leaves would have numbers that fit in an Int.
spec fn is_in_range(leaves: [Node]) -> Bool {
  every end in 0..=leaves.size {
    every first in 0..end {
      added = added_from(leaves, first) - added_from(leaves, end)
      fits_int(added) and fits_int(base_of(leaves[first]) + added)
    }
  }
}

proof fn children_fit(nodes: [Node], n: Int) {
  spec slots = nodes.size / 2

  require is_shaped(nodes), is_in_range(leaves_of(nodes))
  require 1 <= n < slots, every m in n + 1..slots { is_joined(nodes, m) }

  claim fits_int(nodes[2 * n].added + nodes[2 * n + 1].added)
  claim if nodes[2 * n].best is some(best) { fits_int(best.score + nodes[2 * n + 1].added) }

  sums_up_its_leaves(nodes, 2 * n)
  sums_up_its_leaves(nodes, 2 * n + 1)
  neighbors_touch(slots, 2 * n)
  if nodes[2 * n].best is some(best) { one_more_leaf(leaves_of(nodes), best.slot) }
}
