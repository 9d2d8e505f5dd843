// Why the graph that remains has a block for every pair.

part of bipartite

proof fn largest_in_rest(graph: Graph, pairs: List<Link>, rest: Graph) {
  require graph.is_largest(pairs), graph.leaves(pairs, rest)
  claim rest.is_largest(pairs)
}

// Only the paired nodes still have links, so a pairing that's as large has to use them all.
proof fn rest_is_used_up(graph: Graph, pairs: List<Link>, rest: Graph, other: List<Link>) {
  require graph.leaves(pairs, rest), rest.is_largest(pairs), rest.is_largest(other)
  claim every pair in pairs {
    pairs_left(other, pair.left) and pairs_right(other, pair.right)
  }

  pigeonhole(other, pair => pair.left, pairs.map(pair => pair.left))
  pigeonhole(other, pair => pair.right, pairs.map(pair => pair.right))
}

proof fn pairs_are_in_blocks(graph: Graph, pairs: List<Link>, rest: Graph, levels: Levels) {
  require graph.leaves(pairs, rest), rest.is_largest(pairs)
  require rest.are_levels(pairs, levels), rest.can_spare_ends(levels)
  claim levels.has_blocks_for(pairs)

  prove every other: List<Link> {
    if rest.is_largest(other) {
      every pair in pairs {
        pairs_left(other, pair.left) and pairs_right(other, pair.right)
      }
    }
  } by {
    rest_is_used_up(graph, pairs, rest, other)
  }
}

proof fn parts_follow_from_places(
  graph: Graph,
  largest: List<Link>,
  places: Levels,
  pairs: List<Link>,
  steps: [Block],
) {
  require graph.is_largest(largest), graph.are_levels(largest, places), graph.can_spare_ends(places)
  require graph.is_largest(pairs), are_in_order_of(places, steps)
  require every step in steps {
    every pair in step.pairs { pairs.has(pair) }
  }

  claim graph.has_parts_in_order(steps)

  every_largest_follows_levels(graph, largest, places)
}
