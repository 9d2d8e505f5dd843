// Who outranks whom, and the check that a pairing keeps the right nodes.

part of bipartite

fn Graph.priorities(self, side: Side, given: [Int]?) -> List<Int> fails BadPriorities {
  claim if succeeds { result.size == @near_count(side) }

  priorities = given else return List.filled(@near_count(side), 0)
  if priorities.size != @near_count(side) { fail BadPriorities { side } }
  priorities
}

// Whether `node` outranks `other`, or is that same node. It's false if either doesn't exist.
fn is_as_high(priorities: [Int], node: Int, other: Int) -> Bool {
  priorities.get(node) is some(priority)
    and priorities.get(other) is some(other_priority)
    and (priority > other_priority or (priority == other_priority and node <= other))
}

// Checks that no unpaired node of this side could take the place of one that it outranks. An
// unpaired node is its own rival, the rivals only get higher along an alternating path, and no node
// is below its rival. This side is the left one of `partners`.
fn Graph.check_rivals(
  self,
  side: Side,
  priorities: [Int],
  partners: Partners,
  rivals: [u32],
) -> Bool {
  require partners.left.size == @near_count(side), partners.right.size == @far_count(side)

  if rivals.size != partners.left.size { return false }
  for node, rival in rivals {
    if partners.left[node] == unpaired and rival != node { return false }
    if rival != nobody and not is_as_high(priorities, node, rival) { return false }
  }

  @links.all(link => {
    rival = rivals[link.near(side)]
    holder = partners.right[link.far(side)]
    rival == nobody or (rivals.get(holder) is some(next) and is_as_high(priorities, next, rival))
  })
}

// Either there's no list, or it has one priority for each node.
pub spec fn has_one_each(priorities: [Int]?, count: Int) -> Bool {
  if priorities is some(given) { given.size == count } else { true }
}
