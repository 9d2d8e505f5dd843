// Settles the shortages by priority.

part of bipartite

pub type Settlement {
  // A largest pairing, of exactly the nodes that are kept.
  pub readonly pairing: Pairing,

  pub readonly left_out: Nodes,

  // The blocks of the graph that remains without the left-out nodes, in dependency order. Those
  // from the oversupplied part come first, and those from the undersupplied part last.
  pub readonly steps: List<Block>,

  levels: Levels,
  left_reasons: Reasons,
  right_reasons: Reasons,
}
  claim @levels.fits(@pairing.pairs) and @levels.has_blocks_for(@pairing.pairs)
  claim are_blocks_of(@pairing.pairs, @levels, @steps)

// Decides who is left out. Each side's nodes are taken from the highest priority down, and in a tie
// from the lowest number up. A node is kept if it can be paired along with those already kept.
//
// Priorities are listed by node number, and a side that has no list has them all equal. This takes
// O((nodes + links × sqrt(nodes)) × log(nodes)) time at worst.
pub fn Graph.settle(
  self,
  left_priorities: [Int]? = none,
  right_priorities: [Int]? = none,
) -> Settlement fails BadPriorities {
  claim terminates
  claim if not has_one_each(left_priorities, @left_count) {
    fails BadPriorities { side: :left }
  } else if not has_one_each(right_priorities, @right_count) {
    fails BadPriorities { side: :right }
  } else {
    succeeds
  }

  // Priorities never cost a pair.
  claim if succeeds {
    @is_sound(result.pairing) and result.pairing.dropped.is_empty()
  }

  claim if succeeds {
    @keeps_by_rank(:left, left_priorities, result.pairing.pairs)
      and @keeps_by_rank(:right, right_priorities, result.pairing.pairs)
  }

  claim if succeeds {
    @favors_priorities(left_priorities, right_priorities, result.pairing.pairs)
  }

  claim if succeeds { @is_explained(left_priorities, right_priorities, result) }

  // `is_explained` lets a node tie with the others in its reason. Here it ranks last.
  claim if succeeds {
    every left in 0..@left_count {
      if result.reason_for_left(left) is some(reason) {
        @is_reason(left_priorities, result.pairing.pairs, left, reason)
      }
    }
  }

  claim if succeeds {
    every right in 0..@right_count {
      if result.reason_for_right(right) is some(reason) {
        @is_reason(right_priorities, result.pairing.pairs, right, reason)
      }
    }
  }

  priorities = @checked_priorities(left_priorities, right_priorities)
  back_edges = @back_edges()
  largest = @largest_pairing()
  (pairing, thresholds) = @favoring(priorities, :by_number, largest, back_edges)
  @settlement(pairing, priorities, thresholds, largest, back_edges)
}

// Checks that the pairing favors the higher nodes, and explains it. The steps of the balanced part
// are put in the order that `largest` gives its blocks.
fn Graph.settlement(
  self,
  take pairing: Pairing,
  priorities: Priorities,
  thresholds: Thresholds,
  largest: Pairing,
  take back_edges: directed.Graph,
) -> Settlement {
  require @has_room_in(pairing.partners), @has_room_in(largest.partners)
  require back_edges.node_count == @edges.node_count, has_targets_below(back_edges, @left_count)
  proved require @is_largest(pairing.pairs), are_in_order(pairing.pairs), @is_largest(largest.pairs)
  proved require @has_edges(:right, back_edges)
  claim identical(result.pairing, old pairing)
  claim @favors_priorities(priorities.left, priorities.right, result.pairing.pairs)
  claim @is_explained(priorities.left, priorities.right, result)
  claim if thresholds.ties == :by_number {
    @keeps_by_rank(:left, priorities.left, result.pairing.pairs)
      and @keeps_by_rank(:right, priorities.right, result.pairing.pairs)
  }

  claim @gives_true_reasons(
    priorities.left, thresholds.ties, result.pairing.pairs, result.left_reasons,
  )
  claim @gives_true_reasons(
    priorities.right, thresholds.ties, result.pairing.pairs, result.right_reasons,
  )

  left_reasons = @checked_reasons(
    :left, priorities.left, thresholds.ties, pairing, @edges, thresholds.left,
  ) else panic("the choice of who is left out fails its check")
  right_reasons = @checked_reasons(
    :right, priorities.right, thresholds.ties, pairing, back_edges, thresholds.right,
  ) else panic("the choice of who is left out fails its check")

  left_out = Nodes {
    left: positions_of(unpaired, pairing.partners.left),
    right: positions_of(unpaired, pairing.partners.right),
  }

  places = @find_levels(largest)
  (steps, levels) = @steps(pairing, places)
  proof parts_follow_from_places(self, largest.pairs, places, pairing.pairs, steps)
  Settlement { pairing, left_out, steps, levels, left_reasons, right_reasons }
}

// Why this left node is left out, or none if it's kept. That's the smallest group, made of the node
// and kept ones, that has fewer neighbors than members. Its other members are those that could give
// up their place to it. They all outrank the node, or with agreed pairs, have at least its
// priority.
//
// This takes time that goes with the members and their links.
pub fn Settlement.reason_for_left(self, left: Int) -> Shortage? {
  require 0 <= left < @left_reasons.partners.left.size

  @left_reasons.find(left)
}

// The same, for a right node.
pub fn Settlement.reason_for_right(self, right: Int) -> Shortage? {
  require 0 <= right < @right_reasons.partners.left.size

  @right_reasons.find(right)
}

// The position of the step that has this left node, or none if it's left out.
pub fn Settlement.step_of_left(self, left: Int) -> Int? {
  require 0 <= left < @levels.left.size
  claim (result is not none) == pairs_left(@pairing.pairs, left)
  claim if result is some(at) { 0 <= at < @steps.size }
  claim every at, step in @steps { pairs_left(step.pairs, left) == (result == at) }

  if @levels.place(@levels.left[left]) is :block(at) { at } else { none }
}

// The same, for a right node.
pub fn Settlement.step_of_right(self, right: Int) -> Int? {
  require 0 <= right < @levels.right.size
  claim (result is not none) == pairs_right(@pairing.pairs, right)
  claim if result is some(at) { 0 <= at < @steps.size }
  claim every at, step in @steps { pairs_right(step.pairs, right) == (result == at) }

  if @levels.place(@levels.right[right]) is :block(at) { at } else { none }
}

// The left-out nodes, the reasons, the steps and the lookups all go by the settlement's pairs.
pub spec fn Graph.is_explained(
  self,
  left_priorities: [Int]?,
  right_priorities: [Int]?,
  settlement: Settlement,
) -> Bool {
  kept = settlement.pairing.pairs
  @are_unpaired(kept, settlement.left_out)
    and @can_look_up(settlement)
    and (every left in 0..@left_count {
      if settlement.reason_for_left(left) returns answer {
        @is_answer(:left, left_priorities, kept, left, answer)
      }
    })
    and (every right in 0..@right_count {
      if settlement.reason_for_right(right) returns answer {
        @is_answer(:right, right_priorities, kept, right, answer)
      }
    })
    and (any rest: Graph { @leaves(kept, rest) and rest.has_blocks(settlement.steps) })
    and @has_parts_in_order(settlement.steps)
    and (every step in settlement.steps {
      every pair in step.pairs { kept.has(pair) }
    })
    and (every left in 0..@left_count {
      (settlement.step_of_left(left) is not none) == pairs_left(kept, left)
    })
    and every right in 0..@right_count {
      (settlement.step_of_right(right) is not none) == pairs_right(kept, right)
    }
}

// These are exactly the nodes that are in none of the pairs, in ascending order.
pub spec fn Graph.are_unpaired(self, pairs: [Link], nodes: Nodes) -> Bool {
  is_ascending(nodes.left)
    and is_ascending(nodes.right)
    and (every left: Int {
      nodes.left.has(left) == (0 <= left < @left_count and not pairs_left(pairs, left))
    })
    and every right: Int {
      nodes.right.has(right) == (0 <= right < @right_count and not pairs_right(pairs, right))
    }
}

// Every node of the graph can be asked for its reason and its step.
spec fn Graph.can_look_up(self, settlement: Settlement) -> Bool {
  settlement.levels.left.size == @left_count == settlement.left_reasons.partners.left.size
    and settlement.levels.right.size == @right_count == settlement.right_reasons.partners.left.size
}
