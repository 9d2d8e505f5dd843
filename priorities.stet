// Who outranks whom, and the check that a pairing keeps the right nodes.

part of bipartite

fn Graph.priorities(self, side: Side, given: [Int]?) -> List<Int> fails BadPriorities {
  claim if succeeds { result.size == @near_count(side) }

  priorities = given else return List.filled(@near_count(side), 0)
  if priorities.size != @near_count(side) { fail BadPriorities { side } }
  priorities
}

// Whether `node` outranks `other`, or is that same node. It's false if the list lacks either.
fn is_as_high(priorities: [Int]?, node: Int, other: Int) -> Bool {
  given = priorities else return node <= other
  given.get(node) is some(priority)
    and given.get(other) is some(other_priority)
    and (priority > other_priority or (priority == other_priority and node <= other))
}

// Checks that no unpaired node of this side could take the place of one that it outranks. An
// unpaired node is its own rival, the rivals only get higher along an alternating path, and no node
// is below its rival. This side is the left one of `partners`.
fn Graph.check_rivals(
  self,
  side: Side,
  priorities: [Int]?,
  partners: Partners,
  rivals: [u32],
) -> Bool {
  require partners.left.size == @near_count(side), partners.right.size == @far_count(side)
  claim if result { @are_rivals(side, priorities, partners, rivals) }

  if rivals.size != partners.left.size { return false }
  for node, rival in rivals {
    if partners.left[node] == unpaired and rival != node { return false }
    if rival != nobody and not is_as_high(priorities, node, rival) { return false }
  }

  @links.all(link => {
    rival = rivals[link.near(side)]
    holder = partners.right[link.far(side)]
    rival == nobody
      or (rivals.get(holder) is some(next)
        and next != nobody
        and is_as_high(priorities, next, rival))
  })
}

// Either there's no list, or it has one priority for each node.
pub spec fn has_one_each(priorities: [Int]?, count: Int) -> Bool {
  if priorities is some(given) { given.size == count } else { true }
}

// With no list, the priorities are all equal.
pub spec fn priority_of(priorities: [Int]?, node: Int) -> Int {
  if priorities is some(given) and 0 <= node < given.size { given[node] } else { 0 }
}

// The higher priority outranks the lower, and in a tie, the lower number does.
pub spec fn outranks(priorities: [Int]?, node: Int, other: Int) -> Bool {
  difference = priority_of(priorities, node) - priority_of(priorities, other)
  if difference == 0 { node < other } else { difference > 0 }
}

// A node of this side is kept exactly if some pairing has room for it.
pub spec fn Graph.keeps_by_rank(self, side: Side, priorities: [Int]?, kept: [Link]) -> Bool {
  every node in 0..@near_count(side) {
    is_paired(kept, side, node)
      == any other: List<Link> { @makes_room(side, priorities, kept, node, other) }
  }
}

// `other` is a pairing that has this node, and all the kept ones that outrank it.
pub spec fn Graph.makes_room(
  self,
  side: Side,
  priorities: [Int]?,
  kept: [Link],
  node: Int,
  other: [Link],
) -> Bool {
  @is_pairing(other) and is_paired(other, side, node) and every pair in kept {
    if outranks(priorities, pair.end(side), node) { is_paired(other, side, pair.end(side)) }
  }
}

pub spec fn is_paired(pairs: [Link], side: Side, node: Int) -> Bool {
  any pair in pairs { pair.end(side) == node }
}

spec fn Graph.are_rivals(
  self,
  side: Side,
  priorities: [Int]?,
  partners: Partners,
  rivals: [u32],
) -> Bool {
  rivals.size == @near_count(side)
    and partners.left.size == @near_count(side)
    and partners.right.size == @far_count(side)
    and (every node, rival in rivals {
      (partners.left[node] != unpaired or rival == node)
        and (rival == nobody or not outranks(priorities, rival, node))
    })
    and every link in @links {
      rival = rivals[link.end(side)]
      holder = partners.right[link.end(side.other())]
      rival == nobody
        or (holder < rivals.size
          and rivals[holder] != nobody
          and not outranks(priorities, rival, rivals[holder]))
    }
}

// These are the partners that the pairs give, with this side as the left one.
spec fn Graph.has_partners(self, side: Side, pairs: [Link], partners: Partners) -> Bool {
  partners.left.size == @near_count(side)
    and partners.right.size == @far_count(side)
    and (every pair in pairs {
      0 <= pair.end(side) < partners.left.size
        and 0 <= pair.end(side.other()) < partners.right.size
        and partners.left[pair.end(side)] == pair.end(side.other())
        and partners.right[pair.end(side.other())] == pair.end(side)
    })
    and (every node, partner in partners.left {
      partner == unpaired or is_paired(pairs, side, node)
    })
    and every node, partner in partners.right {
      partner == unpaired or is_paired(pairs, side.other(), node)
    }
}
