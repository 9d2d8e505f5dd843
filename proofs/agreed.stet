// Why prices limit how many agreed pairs any largest pairing has, and why a settlement's steps suit
// any pairing of its nodes.

part of bipartite

spec fn price_at(prices: [i32], node: Int) -> Int {
  if 0 <= node < prices.size { prices[node] } else { 0 }
}

// If no unpaired node of a side has a negative price, the paired ones cost no more than all of
// them.
proof fn paired_cost_no_more(prices: [i32], pairs: [Link], side: Side) {
  require pairs.all_distinct(pair => pair.end(side))
  require every pair in pairs { 0 <= pair.end(side) < prices.size }
  require every node, price in prices { price >= 0 or is_paired(pairs, side, node) }
  decreases pairs.size
  claim pairs.sum(pair => price_at(prices, pair.end(side))) <= prices.sum(price => Int(price))

  last = pairs.last() else return
  others = pairs[..pairs.size - 1]
  rest = prices.with_item_at(last.end(side), 0)
  paired_cost_no_more(rest, others, side)
}

proof fn prices_pay_for_pairs(prices: Prices, given: [(Int, Int)], pairs: [Link]) {
  require every pair in pairs {
    price_at(prices.left, pair.left) + price_at(prices.right, pair.right)
      >= if is_agreed(given, pair) { 1 } else { 0 }
  }

  decreases pairs.size
  claim agreed_count(given, pairs)
    <= pairs.sum(pair => price_at(prices.left, pair.end(:left)))
      + pairs.sum(pair => price_at(prices.right, pair.end(:right)))

  if pairs.size > 0 { prices_pay_for_pairs(prices, given, pairs[..pairs.size - 1]) }
}

proof fn prices_show_most_kept(
  graph: Graph,
  largest: List<Link>,
  ranks: Ranks,
  agreement: Agreement,
  pairs: List<Link>,
  prices: Prices,
) {
  spec agreed = agreement.partners.left

  require graph.is_largest(largest), graph.is_ranking(largest, ranks), graph.is_pairing(pairs)
  require graph.are_prices(ranks, agreed, prices)
  require pairs.count(pair => is_partner(agreed, pair)) == total_of(prices)

  claim graph.keeps_most(agreement.given, pairs)

  prove every link in graph.links { is_partner(agreed, link) == is_agreed(agreement.given, link) }
  prove every other: List<Link> {
    if graph.is_largest(other) { agreed_count(agreement.given, other) <= total_of(prices) }
  } by {
    follows_ranks(graph, largest, ranks, other)
    paired_cost_no_more(prices.left, other, :left)
    paired_cost_no_more(prices.right, other, :right)
    prices_pay_for_pairs(prices, agreement.given, other)
  }
}

// The largest pairings of the graph that remains are just the pairings of the kept nodes.
proof fn rest_keeps_most(
  graph: Graph,
  kept: List<Link>,
  rest: Graph,
  agreed: [(Int, Int)],
  pairs: List<Link>,
) {
  require graph.is_largest(kept), graph.leaves(kept, rest), rest.is_largest(kept)
  require rest.is_largest(pairs), rest.keeps_most(agreed, pairs)
  claim graph.is_largest(pairs) and have_same_nodes(pairs, kept)
  claim graph.keeps_most_for_its_nodes(agreed, pairs)

  rest_is_used_up(graph, kept, rest, pairs)
  prove every other: List<Link> {
    if graph.is_pairing(other) and have_same_nodes(other, pairs) { rest.is_largest(other) }
  }
}

proof fn same_nodes_keep_by_rank(
  graph: Graph,
  side: Side,
  priorities: [Int]?,
  kept: [Link],
  pairs: [Link],
) {
  require graph.keeps_by_rank(side, priorities, kept), have_same_nodes(pairs, kept)
  claim graph.keeps_by_rank(side, priorities, pairs)

  prove keep_same_nodes(side, kept, pairs)
  prove every node in 0..graph.near_count(side) {
    every other: List<Link> {
      graph.makes_room(side, priorities, kept, node, other)
        == graph.makes_room(side, priorities, pairs, node, other)
    }
  }
}

// A step is a block, so a pairing of the kept nodes has no pair that leaves one.
proof fn pairs_stay_in_steps(graph: Graph, settled: Settlement, rest: Graph, pairs: List<Link>) {
  spec kept = settled.pairing.pairs

  require graph.leaves(kept, rest), rest.is_largest(pairs), have_same_nodes(pairs, kept)
  require any twin: Graph { graph.leaves(kept, twin) and twin.has_blocks(settled.steps) }

  claim settled.ranks.fits(pairs) and settled.ranks.has_blocks_for(pairs)

  prove every twin: Graph {
    if graph.leaves(kept, twin) and twin.has_blocks(settled.steps) {
      every pair in pairs { is_level(pair, settled.ranks) }
    }
  } by {
    same_pairings(rest, twin)
    prove every pair in pairs { is_level(pair, settled.ranks) } by {
      prove twin.can_use(pair)
      at = settled.ranks.left[pair.left] - 1
      block_has_its_rank(kept, settled.ranks, settled.steps, at)
      prove twin.is_block(settled.steps[at])
    }
  }
}

proof fn steps_hold_new_pairs(settled: Settlement, pairing: Pairing, steps: [Block]) {
  spec ranks = settled.ranks

  require have_same_nodes(pairing.pairs, settled.pairing.pairs)
  require ranks.fits(pairing.pairs), ranks.has_blocks_for(pairing.pairs)
  require steps.size == settled.steps.size
  require every at, step in steps { step.is_paired_by(settled.steps[at], pairing.partners.left) }

  claim are_blocks_of(pairing.pairs, ranks, steps)
  claim every at, step in steps { have_same_nodes(step.pairs, settled.steps[at].pairs) }

  prove every at, step in steps {
    every pair in step.pairs { pairing.pairs.has(pair) and ranks.left[pair.left] == at + 1 }
  }

  prove are_blocks_of(pairing.pairs, ranks, steps)
  prove every at, step in steps { have_same_nodes(step.pairs, settled.steps[at].pairs) } by {
    block_has_its_rank(pairing.pairs, ranks, steps, at)
  }
}

// A pairing that has as many agreed pairs as one that has them all, has them all too.
proof fn as_many_are_all(graph: Graph, agreed: [(Int, Int)], pairs: [Link], other: [Link]) {
  require graph.is_pairing(pairs), graph.is_pairing(other), graph.has_agreed_links(agreed, other)
  require agreed_count(agreed, other) <= agreed_count(agreed, pairs)
  claim graph.has_agreed_links(agreed, pairs)

  pigeonhole(
    pairs.filter(pair => is_agreed(agreed, pair)),
    pair => pair,
    other.filter(pair => is_agreed(agreed, pair)),
  )
}

proof fn own_pairs_are_most(
  graph: Graph,
  pairs: [Link],
  agreed: [(Int, Int)],
  again: [Link],
  dropped: [Link],
) {
  require graph.is_largest(pairs), agreed == pairs.map(pair => (pair.left, pair.right))
  require graph.is_pairing(again),
    again.size == pairs.size,
    are_in_order(pairs),
    are_in_order(again)
  require agreed_count(agreed, pairs) <= agreed_count(agreed, again),
    are_dropped(agreed, again, dropped)
  claim again == pairs and dropped.size == 0

  as_many_are_all(graph, agreed, again, pairs)
  same_ascending(pairs.map(pair => pair.left), again.map(pair => pair.left))
}
