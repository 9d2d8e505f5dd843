// Why the blocks that are read off the ranks are the right ones.

part of bipartite

// A block has exactly the nodes of its rank.
proof fn block_has_its_rank(pairs: [Link], ranks: Ranks, blocks: [Block], at: Int) {
  require ranks.fits(pairs), are_blocks_of(pairs, ranks, blocks), 0 <= at < blocks.size
  claim every left, rank in ranks.left { pairs_left(blocks[at].pairs, left) == (rank == at + 1) }
  claim every right, rank in ranks.right {
    pairs_right(blocks[at].pairs, right) == (rank == at + 1)
  }
}

proof fn needs_follow_from_ranks(graph: Graph, pairs: [Link], ranks: Ranks, blocks: [Block]) {
  require graph.is_ranking(pairs, ranks), are_blocks_of(pairs, ranks, blocks)
  require every at, block in blocks {
    is_ascending(block.needs) and are_needs_of(graph.links, ranks, at, block.needs)
  }

  claim graph.is_in_dependency_order(blocks) and graph.has_exact_needs(blocks)
}

proof fn block_is_right(graph: Graph, pairs: List<Link>, ranks: Ranks, blocks: [Block], at: Int) {
  require graph.is_ranking(pairs, ranks),
    graph.is_pairing(pairs),
    are_blocks_of(pairs, ranks, blocks)
  require ranks.has_no_gap(), graph.has_whole_blocks(ranks), 0 <= at < blocks.size
  claim graph.is_block(blocks[at])

  every_largest_follows_ranks(graph, pairs, ranks)
  block_has_its_rank(pairs, ranks, blocks, at)
}
