// Why ranks that fit one largest pairing fit them all, and so tell each link's usage.

part of bipartite

// Cut the ranks in two. The left nodes at or above the cut and the right nodes below it touch every
// link, as none leads up. They're one node from each pair, so they make a smallest cover.
spec fn cover_at(pairs: [Link], ranks: Ranks, cut: Int) -> [Int] {
  pairs.map(pair => key_at(pair, ranks, cut))
}

spec fn key_at(pair: Link, ranks: Ranks, cut: Int) -> Int {
  if ranks.left.get(pair.left) is some(rank) and rank >= cut {
    left_key(pair.left)
  } else {
    right_key(pair.right)
  }
}

// All of those nodes are paired, so none is missed by taking them from the pairs.
proof fn cut_is_cover(graph: Graph, pairs: [Link], ranks: Ranks, cut: Int) {
  require graph.is_ranking(pairs, ranks), 0 < cut <= ranks.last
  claim every left, rank in ranks.left {
    if rank >= cut { cover_at(pairs, ranks, cut).has(left_key(left)) }
  }

  claim every right, rank in ranks.right {
    if rank < cut { cover_at(pairs, ranks, cut).has(right_key(right)) }
  }

  claim keys_cover(graph, cover_at(pairs, ranks, cut))
}

// So another pairing that's as large has all of those nodes, and no pair that crosses the cut.
proof fn follows_cut(graph: Graph, pairs: [Link], ranks: Ranks, other: [Link], cut: Int) {
  require graph.is_ranking(pairs, ranks), graph.is_pairing(other), other.size >= pairs.size
  require 0 < cut <= ranks.last
  claim every left, rank in ranks.left {
    if rank >= cut { pairs_left(other, left) }
  }

  claim every right, rank in ranks.right {
    if rank < cut { pairs_right(other, right) }
  }

  claim every pair in other { not (ranks.right[pair.right] < cut <= ranks.left[pair.left]) }

  // The cut gives a cover that's no larger than the other pairing.
  cut_is_cover(graph, pairs, ranks, cut)
  tight_cover(graph, other, cover_at(pairs, ranks, cut))
}

// That holds at every cut, so the other pairing's pairs are level too.
proof fn follows_ranks(graph: Graph, pairs: List<Link>, ranks: Ranks, other: List<Link>) {
  require graph.is_ranking(pairs, ranks), graph.is_pairing(pairs), ranks.last > 0
  claim if graph.is_largest(other) { graph.is_ranking(other, ranks) }

  if not graph.is_largest(other) { return }
  follows_cut(graph, pairs, ranks, other, 1)
  follows_cut(graph, pairs, ranks, other, ranks.last)
  prove every pair in other { is_level(pair, ranks) } by {
    if ranks.left[pair.left] > 0 {
      follows_cut(graph, pairs, ranks, other, ranks.left[pair.left])
    }
  }
}

proof fn every_largest_follows_ranks(graph: Graph, pairs: List<Link>, ranks: Ranks) {
  require graph.is_ranking(pairs, ranks), graph.is_pairing(pairs), ranks.last > 0
  claim every other: List<Link> {
    if graph.is_largest(other) { graph.is_ranking(other, ranks) }
  } by {
    follows_ranks(graph, pairs, ranks, other)
  }
}

// An unusable link isn't level. A forced one is the only level link that its left node has.
proof fn usage_is_right(
  graph: Graph,
  pairs: List<Link>,
  ranks: Ranks,
  blocks: [Block],
  link: Link,
) {
  require graph.is_ranking(pairs, ranks), graph.is_largest(pairs), graph.links.has(link)
  require graph.can_spare_ends(ranks),
    graph.can_use_level_links(ranks),
    graph.has_whole_blocks(ranks)
  require are_blocks_of(pairs, ranks, blocks)
  claim graph.has_usage(link, usage_of(link, ranks, blocks))

  every_largest_follows_ranks(graph, pairs, ranks)

  // The two nodes of a link that can't be avoided are a group by themselves, and so a whole block.
  if not graph.can_avoid(link) {
    group = Nodes { left: [link.left], right: [link.right] }
    prove graph.keeps_together(group)
    prove pairs.has(link) and 0 < ranks.left[link.left] < ranks.last
    block = blocks[ranks.left[link.left] - 1]
    prove every pair in block.pairs { pair.left == link.left }
    pigeonhole(block.pairs, pair => pair.left, [link.left])
  }
}

// Only the nodes at the two ends can be left out, and their neighbors are the rest of those ranks.
proof fn parts_are_exact(graph: Graph, pairs: List<Link>, ranks: Ranks, first: Nodes, last: Nodes) {
  require graph.is_ranking(pairs, ranks), graph.is_pairing(pairs), graph.can_spare_ends(ranks)
  require ranks.lists_rank(first, 0), ranks.lists_rank(last, ranks.last)
  claim graph.is_unbalanced(:left, first.left, first.right)
  claim graph.is_unbalanced(:right, last.right, last.left)
  claim graph.uses_up(:left, first.left, first.right), graph.uses_up(:right, last.right, last.left)

  every_largest_follows_ranks(graph, pairs, ranks)
}
