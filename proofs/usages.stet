// Why levels that fit one largest pairing fit them all, and so tell each link's usage.

part of bipartite

// Cut the levels in two. The left nodes at or above the cut and the right nodes below it touch
// every link, as none leads up. They're one node from each pair, so they make a smallest cover.
spec fn cover_at(pairs: [Link], levels: Levels, cut: Int) -> [Int] {
  pairs.map(pair => key_at(pair, levels, cut))
}

spec fn key_at(pair: Link, levels: Levels, cut: Int) -> Int {
  if levels.left.get(pair.left) is some(level) and level >= cut {
    left_key(pair.left)
  } else {
    right_key(pair.right)
  }
}

// All of those nodes are paired, so none is missed by taking them from the pairs.
proof fn cut_is_cover(graph: Graph, pairs: [Link], levels: Levels, cut: Int) {
  require graph.are_levels(pairs, levels), 0 < cut <= levels.last
  claim every left, level in levels.left {
    if level >= cut { cover_at(pairs, levels, cut).has(left_key(left)) }
  }

  claim every right, level in levels.right {
    if level < cut { cover_at(pairs, levels, cut).has(right_key(right)) }
  }

  claim keys_cover(graph, cover_at(pairs, levels, cut))
}

// So another pairing that's as large has all of those nodes, and no pair that crosses the cut.
proof fn follows_cut(graph: Graph, pairs: [Link], levels: Levels, other: [Link], cut: Int) {
  require graph.are_levels(pairs, levels), graph.is_pairing(other), other.size >= pairs.size
  require 0 < cut <= levels.last
  claim every left, level in levels.left {
    if level >= cut { pairs_left(other, left) }
  }

  claim every right, level in levels.right {
    if level < cut { pairs_right(other, right) }
  }

  claim every pair in other {
    not (levels.right[pair.right] < cut <= levels.left[pair.left])
  }

  // The cut gives a cover that's no larger than the other pairing.
  cut_is_cover(graph, pairs, levels, cut)
  tight_cover(graph, other, cover_at(pairs, levels, cut))
}

// That holds at every cut, so the other pairing's pairs are level too.
proof fn follows_levels(graph: Graph, pairs: List<Link>, levels: Levels, other: List<Link>) {
  require graph.are_levels(pairs, levels), graph.is_pairing(pairs), levels.last > 0
  claim if graph.is_largest(other) { graph.are_levels(other, levels) }

  if not graph.is_largest(other) { return }
  follows_cut(graph, pairs, levels, other, 1)
  follows_cut(graph, pairs, levels, other, levels.last)
  prove every pair in other { is_level(pair, levels) } by {
    if levels.left[pair.left] > 0 {
      follows_cut(graph, pairs, levels, other, levels.left[pair.left])
    }
  }
}

proof fn every_largest_follows_levels(graph: Graph, pairs: List<Link>, levels: Levels) {
  require graph.are_levels(pairs, levels), graph.is_pairing(pairs), levels.last > 0
  claim every other: List<Link> {
    if graph.is_largest(other) { graph.are_levels(other, levels) }
  } by {
    follows_levels(graph, pairs, levels, other)
  }
}

// An unusable link isn't level. A forced one is the only level link that its left node has.
proof fn usage_is_right(
  graph: Graph,
  pairs: List<Link>,
  levels: Levels,
  blocks: [Block],
  link: Link,
) {
  require graph.are_levels(pairs, levels), graph.is_largest(pairs), graph.links.has(link)
  require graph.can_spare_ends(levels),
    graph.can_use_level_links(levels),
    graph.has_whole_blocks(levels)
  require are_blocks_of(pairs, levels, blocks)
  claim graph.has_usage(link, usage_of(link, levels, blocks))

  every_largest_follows_levels(graph, pairs, levels)

  // The two nodes of a link that can't be avoided are a group by themselves, and so a whole block.
  if not graph.can_avoid(link) {
    group = Nodes { left: [link.left], right: [link.right] }
    prove graph.keeps_together(group)
    prove pairs.has(link) and 0 < levels.left[link.left] < levels.last
    block = blocks[levels.left[link.left] - 1]
    prove every pair in block.pairs { pair.left == link.left }
    pigeonhole(block.pairs, pair => pair.left, [link.left])
  }
}

// Only the nodes at the two ends can be left out, and their neighbors are the rest of those levels.
proof fn parts_are_exact(
  graph: Graph,
  pairs: List<Link>,
  levels: Levels,
  first: Nodes,
  last: Nodes,
) {
  require graph.are_levels(pairs, levels), graph.is_pairing(pairs), graph.can_spare_ends(levels)
  require levels.lists_level(first, 0), levels.lists_level(last, levels.last)
  claim graph.is_unbalanced(:left, first.left, first.right)
  claim graph.is_unbalanced(:right, last.right, last.left)
  claim graph.uses_up(:left, first.left, first.right), graph.uses_up(:right, last.right, last.left)

  every_largest_follows_levels(graph, pairs, levels)
}
