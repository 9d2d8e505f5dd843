// A pairing as the searches see it: a list for each side that gives each node's partner.

import graph as directed
import ./reach { has_targets_below }

// The partner of a node that has none.
pub const unpaired: u32 = 0xffff_ffff

// The partner of each left node, and of each right node.
pub data Partners { left: List<u32>, right: List<u32> }

// Every node starts unpaired.
pub fn Partners.new(left_count: Size, right_count: Size) -> Partners {
  Partners { left: List.filled(left_count, unpaired), right: List.filled(right_count, unpaired) }
}

// The same partners, with the two sides swapped.
pub fn Partners.mirrored(self) -> Partners { Partners { left: @right, right: @left } }

// Puts back each earlier pair whose two nodes are both unpaired.
pub inline fn Partners.restore(edit self, before: Partners) {
  require before.right.size == @right.size, @right.size <= u32.max_value()
  require before.right.all(left => left == unpaired or left < @left.size)

  for right, left in before.right {
    if left == unpaired or @right[right] != unpaired or @left[left] != unpaired { continue }
    @left[left] = u32(right)
    @right[right] = left
  }
}

// Each partner and each edge's target is a node that exists. A development build tests this at
// each `require`, so a function that's called for each round or node has a `proved require`.
pub fn Partners.fit(self, edges: directed.Graph) -> Bool {
  max(@left.size, @right.size) <= edges.node_count
    and has_targets_below(edges, @right.size)
    and @left.all(partner => partner == unpaired or partner < @right.size)
    and @right.all(partner => partner == unpaired or partner < @left.size)
}
