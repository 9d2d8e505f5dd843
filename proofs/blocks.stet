// Why the blocks that are read off the levels are the right ones.

part of bipartite

// A block has exactly the nodes of its level.
proof fn block_has_its_level(pairs: [Link], levels: Levels, blocks: [Block], at: Int) {
  require levels.fits(pairs), are_blocks_of(pairs, levels, blocks), 0 <= at < blocks.size
  claim every left, level in levels.left { pairs_left(blocks[at].pairs, left) == (level == at + 1) }
  claim every right, level in levels.right {
    pairs_right(blocks[at].pairs, right) == (level == at + 1)
  }
}

proof fn needs_follow_from_levels(graph: Graph, pairs: [Link], levels: Levels, blocks: [Block]) {
  require graph.are_levels(pairs, levels), are_blocks_of(pairs, levels, blocks)
  require every at, block in blocks {
    is_ascending(block.needs) and are_needs_of(graph.links, levels, at, block.needs)
  }

  claim graph.is_in_dependency_order(blocks) and graph.has_exact_needs(blocks)
}

proof fn block_is_right(graph: Graph, pairs: List<Link>, levels: Levels, blocks: [Block], at: Int) {
  require graph.are_levels(pairs, levels),
    graph.is_pairing(pairs),
    are_blocks_of(pairs, levels, blocks)
  require levels.has_no_gap(), graph.has_whole_blocks(levels), 0 <= at < blocks.size
  claim graph.is_block(blocks[at])

  every_largest_follows_levels(graph, pairs, levels)
  block_has_its_level(pairs, levels, blocks, at)
}
