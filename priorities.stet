// Who outranks whom, and which nodes a pairing should therefore keep.

part of bipartite

// This side's list doesn't have exactly one priority for each node.
pub data BadPriorities { side: Side }

BadPriorities is Shown {
  fn text(self) -> Text {
    "the {@side.name} side needs exactly one priority for each node"
  }
}

// A side that has no list has its priorities all equal.
data Priorities { left: [Int]?, right: [Int]? }

// If both lists are wrong, the left one is named.
fn Graph.checked_priorities(self, left: [Int]?, right: [Int]?) -> Priorities fails BadPriorities {
  claim if succeeds { @has_priorities(result) }

  if not are_priorities_for(left, @left_count) { fail BadPriorities { side: :left } }
  if not are_priorities_for(right, @right_count) { fail BadPriorities { side: :right } }
  Priorities { left, right }
}

fn Graph.has_priorities(self, priorities: Priorities) -> Bool {
  are_priorities_for(priorities.left, @left_count)
    and are_priorities_for(priorities.right, @right_count)
}

// Turns a largest pairing into one that favors the higher nodes of each side. The thresholds are
// the nodes' rivals, and still have to be checked.
fn Graph.favoring(
  self,
  priorities: Priorities,
  ties: Ties,
  largest: Pairing,
  back_edges: directed.Graph,
) -> (Pairing, Thresholds) {
  require @has_priorities(priorities), @has_room_in(largest.partners)
  require back_edges.node_count == @edges.node_count, has_targets_below(back_edges, @left_count)
  claim @has_room_in(result.0.partners)
  claim @is_largest(result.0.pairs) and are_in_order(result.0.pairs) and result.0.dropped.is_empty()
  claim result.0.cover == largest.cover and result.0.cover.size() == result.0.pairs.size
  claim result.1.ties == ties

  // Each search only changes the pairs of its own unbalanced part, so neither undoes the other.
  for_left = spencer_mayr.search(@edges, priorities.left, ties, largest.partners)
  for_right = spencer_mayr.search(back_edges, priorities.right, ties, for_left.partners.mirrored())

  pairing = @checked_pairing(pairs_of(for_right.partners.right), largest.cover)
    else panic("the settled pairing fails its check")
  proof equal_cover_shows_largest(self, pairing.pairs, pairing.cover)
  (pairing, Thresholds { ties, left: for_left.rivals, right: for_right.rivals })
}

// Either there's no list, or it has one priority for each node.
pub spec fn has_one_each(priorities: [Int]?, count: Int) -> Bool {
  if priorities is some(given) { given.size == count } else { true }
}

// With no list, the priorities are all equal.
pub spec fn priority_of(priorities: [Int]?, node: Int) -> Int {
  if priorities is some(given) and 0 <= node < given.size { given[node] } else { 0 }
}

// The higher priority outranks the lower, and in a tie, the lower number does.
pub spec fn outranks(priorities: [Int]?, node: Int, other: Int) -> Bool {
  difference = priority_of(priorities, node) - priority_of(priorities, other)
  if difference == 0 { node < other } else { difference > 0 }
}

// A node of this side is kept exactly if some pairing has room for it.
pub spec fn Graph.keeps_by_rank(self, side: Side, priorities: [Int]?, kept: [Link]) -> Bool {
  every node in 0..@near_count(side) {
    is_paired(kept, side, node)
      == any other: List<Link> { @makes_room(side, priorities, kept, node, other) }
  }
}

// `other` is a pairing that has this node, and all the kept ones that outrank it.
pub spec fn Graph.makes_room(
  self,
  side: Side,
  priorities: [Int]?,
  kept: [Link],
  node: Int,
  other: [Link],
) -> Bool {
  @is_pairing(other) and is_paired(other, side, node) and every pair in kept {
    if outranks(priorities, pair.end(side), node) { is_paired(other, side, pair.end(side)) }
  }
}

// Nobody is left out in favor of someone with a lower priority: no pairing does better on either
// side.
pub spec fn Graph.favors_priorities(
  self,
  left_priorities: [Int]?,
  right_priorities: [Int]?,
  pairs: [Link],
) -> Bool {
  @favors_side(:left, left_priorities, pairs) and @favors_side(:right, right_priorities, pairs)
}

pub spec fn Graph.favors_side(self, side: Side, priorities: [Int]?, pairs: [Link]) -> Bool {
  every other: List<Link> {
    if @is_pairing(other) { does_as_well(side, priorities, pairs, other) }
  }
}

// `other` is a largest pairing, and does as well as `pairs` by the priorities of each side.
pub spec fn Graph.is_as_good(
  self,
  left_priorities: [Int]?,
  right_priorities: [Int]?,
  other: [Link],
  pairs: [Link],
) -> Bool {
  @is_largest(other)
    and does_as_well(:left, left_priorities, other, pairs)
    and does_as_well(:right, right_priorities, other, pairs)
}

// At or above any priority, `other` has at least as many nodes of this side as `pairs` has.
pub spec fn does_as_well(side: Side, priorities: [Int]?, other: [Link], pairs: [Link]) -> Bool {
  every least: Int {
    count_from(side, priorities, least, other) >= count_from(side, priorities, least, pairs)
  }
}

// How many of the paired nodes of this side have at least this priority.
pub spec fn count_from(side: Side, priorities: [Int]?, least: Int, pairs: [Link]) -> Int {
  pairs.count(pair => priority_of(priorities, pair.end(side)) >= least)
}
