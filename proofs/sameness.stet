// Why two graphs that have the same links are settled alike.

part of bipartite

proof fn same_pairings(graph: Graph, twin: Graph) {
  require graph.has_same_links(twin)
  claim every pairs: List<Link> { graph.is_pairing(pairs) == twin.is_pairing(pairs) }
  claim every pairs: List<Link> { graph.is_largest(pairs) == twin.is_largest(pairs) }
  claim every link: Link { graph.can_use(link) == twin.can_use(link) }
}

proof fn same_ascending(some_nodes: [Int], others: [Int]) {
  require is_ascending(some_nodes), is_ascending(others)
  require every node in some_nodes { others.has(node) }
  require every node in others { some_nodes.has(node) }
  claim some_nodes == others
}

// Whether a node is kept depends only on which of the higher ones are.
proof fn same_node_is_kept(
  graph: Graph,
  twin: Graph,
  side: Side,
  priorities: [Int]?,
  kept: [Link],
  twin_kept: [Link],
  node: Int,
) {
  require graph.has_same_links(twin), graph.is_pairing(kept), twin.is_pairing(twin_kept)
  require graph.keeps_by_rank(side, priorities, kept),
    twin.keeps_by_rank(side, priorities, twin_kept)
  require 0 <= node < graph.near_count(side)
  require every other in 0..graph.near_count(side) {
    priority_of(priorities, other) <= Int.max_value()
  }

  decreases (Int.max_value() - priority_of(priorities, node), node)
  claim is_paired(kept, side, node) == is_paired(twin_kept, side, node)

  prove every higher in 0..graph.near_count(side) {
    if outranks(priorities, higher, node) {
      is_paired(kept, side, higher) == is_paired(twin_kept, side, higher)
    }
  } by {
    same_node_is_kept(graph, twin, side, priorities, kept, twin_kept, higher)
  }

  prove every other: List<Link> {
    graph.makes_room(side, priorities, kept, node, other)
      == twin.makes_room(side, priorities, twin_kept, node, other)
  }
}

proof fn same_nodes_are_kept(
  graph: Graph,
  twin: Graph,
  side: Side,
  priorities: [Int]?,
  kept: [Link],
  twin_kept: [Link],
) {
  require graph.has_same_links(twin), graph.is_pairing(kept), twin.is_pairing(twin_kept)
  require graph.keeps_by_rank(side, priorities, kept),
    twin.keeps_by_rank(side, priorities, twin_kept)
  require every other in 0..graph.near_count(side) {
    priority_of(priorities, other) <= Int.max_value()
  }

  claim keep_same_nodes(side, kept, twin_kept)

  prove every node in 0..graph.near_count(side) {
    is_paired(kept, side, node) == is_paired(twin_kept, side, node)
  } by {
    same_node_is_kept(graph, twin, side, priorities, kept, twin_kept, node)
  }
}

spec fn keep_same_nodes(side: Side, kept: [Link], twin_kept: [Link]) -> Bool {
  (every pair in kept { is_paired(twin_kept, side, pair.end(side)) })
    and every pair in twin_kept { is_paired(kept, side, pair.end(side)) }
}

// Each of the two reasons is a short group in the other's graph, and so holds all of the other.
proof fn same_reason(
  graph: Graph,
  twin: Graph,
  kept: [Link],
  twin_kept: [Link],
  node: Int,
  reason: Shortage,
  twin_reason: Shortage,
) {
  require graph.has_same_links(twin),
    reason.side == twin_reason.side,
    keep_same_nodes(reason.side, kept, twin_kept)
  require graph.is_smallest_short_group(kept, node, reason),
    twin.is_smallest_short_group(twin_kept, node, twin_reason)
  claim reason == twin_reason

  same_ascending(reason.members, twin_reason.members)
  same_ascending(reason.neighbors, twin_reason.neighbors)
}

// A block's nodes are always paired among themselves, so a block that meets them is among them.
proof fn block_is_within(graph: Graph, twin: Graph, block: Block, twin_block: Block, left: Int) {
  require graph.has_same_links(twin), graph.is_block(block), twin.is_block(twin_block)
  require every pair in block.pairs { graph.can_use(pair) }
  require pairs_left(block.pairs, left), pairs_left(twin_block.pairs, left)
  claim every pair in block.pairs { has_both_ends(twin_block.pairs, pair) }

  same_pairings(graph, twin)
  group = Nodes {
    left: twin_block.pairs.map(pair => pair.left),
    right: twin_block.pairs.map(pair => pair.right),
  }

  // The proof needs a long search without these steps, and may then fail in a user's project.
  prove every node: Int {
    group.left.has(node) == pairs_left(twin_block.pairs, node)
      and group.right.has(node) == pairs_right(twin_block.pairs, node)
  }

  // The twin's block is kept together in this graph too.
  prove graph.keeps_together(group)

  // It has one left node of the block, and so has them all.
  prove every pair in block.pairs { group.left.has(pair.left) }
}

proof fn same_steps(
  graph: Graph,
  twin: Graph,
  settled: Settlement,
  twin_settled: Settlement,
  rest: Graph,
  twin_rest: Graph,
) {
  spec kept = settled.pairing.pairs
  spec twin_kept = twin_settled.pairing.pairs

  require graph.has_same_links(twin), graph.is_largest(kept)
  require keep_same_nodes(:left, kept, twin_kept), keep_same_nodes(:right, kept, twin_kept)
  require graph.leaves(kept, rest), rest.has_blocks(settled.steps)
  require twin.leaves(twin_kept, twin_rest), twin_rest.has_blocks(twin_settled.steps)

  claim are_steps_within(settled.steps, twin_settled.steps)

  prove rest.has_same_links(twin_rest)
  largest_in_rest(graph, kept, rest)
  prove every step in settled.steps {
    any twin_step in twin_settled.steps {
      every pair in step.pairs { has_both_ends(twin_step.pairs, pair) }
    }
  } by {
    left = step.pairs[0].left
    prove pairs_left(twin_kept, left)
    block_is_within(
      rest,
      twin_rest,
      step,
      twin_settled.steps[twin_settled.levels.left[left] - 1],
      left,
    )
  }
}

proof fn same_nodes_are_explained_alike(
  graph: Graph,
  twin: Graph,
  left_priorities: [Int]?,
  right_priorities: [Int]?,
  settled: Settlement,
  twin_settled: Settlement,
) {
  spec kept = settled.pairing.pairs
  spec twin_kept = twin_settled.pairing.pairs

  require graph.has_same_links(twin), graph.is_largest(kept)
  require keep_same_nodes(:left, kept, twin_kept), keep_same_nodes(:right, kept, twin_kept)
  require graph.is_explained(left_priorities, right_priorities, settled)
  require twin.is_explained(left_priorities, right_priorities, twin_settled)

  claim graph.are_alike(settled, twin_settled)

  same_ascending(settled.left_out.left, twin_settled.left_out.left)
  prove every left in 0..graph.left_count {
    settled.reason_for_left(left) == twin_settled.reason_for_left(left)
  } by {
    if settled.reason_for_left(left) is some(reason)
        and twin_settled.reason_for_left(left) is some(twin_reason) {
      same_reason(graph, twin, kept, twin_kept, left, reason, twin_reason)
    }
  }

  same_ascending(settled.left_out.right, twin_settled.left_out.right)
  prove every right in 0..graph.right_count {
    settled.reason_for_right(right) == twin_settled.reason_for_right(right)
  } by {
    if settled.reason_for_right(right) is some(reason)
        and twin_settled.reason_for_right(right) is some(twin_reason) {
      same_reason(graph, twin, kept, twin_kept, right, reason, twin_reason)
    }
  }

  prove every rest: Graph {
    every twin_rest: Graph {
      if graph.leaves(kept, rest)
          and rest.has_blocks(settled.steps)
          and twin.leaves(twin_kept, twin_rest)
          and twin_rest.has_blocks(twin_settled.steps) {
        are_steps_within(settled.steps, twin_settled.steps)
      }
    }
  } by {
    same_steps(graph, twin, settled, twin_settled, rest, twin_rest)
  }
}

// Neither can have the lowest node that the other lacks.
proof fn first_both_ways(side: Side, kept: [Link], twin_kept: [Link]) {
  require comes_first(side, kept, twin_kept), comes_first(side, twin_kept, kept)
  require every pair in kept { pair.end(side) >= 0 }
  require every pair in twin_kept { pair.end(side) >= 0 }
  claim keep_same_nodes(side, kept, twin_kept)

  prove every pair in kept { is_paired(twin_kept, side, pair.end(side)) } by {
    node_is_in_both(side, kept, twin_kept, pair)
  }

  // The two can trade places.
  prove every pair in twin_kept { is_paired(kept, side, pair.end(side)) } by {
    // This is the same lemma, the other way round.
    node_is_in_both(side, twin_kept, kept, pair)
  }
}

proof fn node_is_in_both(side: Side, kept: [Link], twin_kept: [Link], pair: Link) {
  require comes_first(side, kept, twin_kept), comes_first(side, twin_kept, kept), kept.has(pair)
  require every each in kept { each.end(side) >= 0 }
  require every each in twin_kept { each.end(side) >= 0 }
  decreases pair.end(side)
  claim is_paired(twin_kept, side, pair.end(side))

  prove every lower in twin_kept {
    if lower.end(side) < pair.end(side) { is_paired(kept, side, lower.end(side)) }
  } by {
    node_is_in_both(side, twin_kept, kept, lower)
  }
}
