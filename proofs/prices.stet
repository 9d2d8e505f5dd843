// Why prices limit how many agreed pairs any largest pairing has.

part of bipartite

// If no unpaired node of a side has a negative price, the paired ones cost no more than all of
// them, and only cost as much if they include every node whose price is above 0.
proof fn paired_cost_no_more(prices: [i32], pairs: [Link], side: Side) {
  require pairs.all_distinct(pair => pair.end(side))
  require every pair in pairs { 0 <= pair.end(side) < prices.size }
  require every node, price in prices { price >= 0 or is_paired(pairs, side, node) }
  decreases pairs.size
  claim pairs.sum(pair => price_at(prices, pair.end(side))) <= prices.sum(price => Int(price))
  claim if pairs.sum(pair => price_at(prices, pair.end(side))) == prices.sum(price => Int(price)) {
    every node, price in prices { price <= 0 or is_paired(pairs, side, node) }
  }

  last = pairs.last() else return
  others = pairs[..pairs.size - 1]
  rest = prices.with_item_at(last.end(side), 0)
  paired_cost_no_more(rest, others, side)
}

proof fn prices_pay_for_pairs(prices: Prices, given: [(Int, Int)], pairs: [Link]) {
  require every pair in pairs {
    price_at(prices.left, pair.left) + price_at(prices.right, pair.right)
      >= if is_agreed(given, pair) { 1 } else { 0 }
  }

  decreases pairs.size

  spec cost = pairs.sum(pair => price_at(prices.left, pair.end(:left)))
    + pairs.sum(pair => price_at(prices.right, pair.end(:right)))
  claim agreed_count(given, pairs) <= cost
  claim if agreed_count(given, pairs) == cost {
    every pair in pairs {
      price_at(prices.left, pair.left) + price_at(prices.right, pair.right)
        == if is_agreed(given, pair) { 1 } else { 0 }
    }
  }

  if pairs.size > 0 { prices_pay_for_pairs(prices, given, pairs[..pairs.size - 1]) }
}

proof fn prices_show_most_kept(
  graph: Graph,
  largest: List<Link>,
  levels: Levels,
  essential: Essential,
  agreement: Agreement,
  pairs: List<Link>,
  prices: Prices,
) {
  spec agreed = agreement.partners.left

  require graph.is_largest(largest), graph.are_levels(largest, levels), graph.is_pairing(pairs)
  require graph.are_prices(levels, essential, agreed, prices)
  require pairs.count(pair => is_partner(agreed, pair)) == total_of(prices)

  claim graph.is_best_choice(essential, agreement, prices, pairs)

  prove every link in graph.links { is_partner(agreed, link) == is_agreed(agreement.given, link) }
  prove agreed_count(agreement.given, pairs) == total_of(prices)
  prove every other: List<Link> {
    if graph.is_choice(essential, other) {
      agreed_count(agreement.given, other) < total_of(prices)
        or (agreed_count(agreement.given, other) == total_of(prices)
          and meets_prices(agreed, prices, other))
    }
  } by {
    follows_levels(graph, largest, levels, other)
    paired_cost_no_more(prices.left, other, :left)
    paired_cost_no_more(prices.right, other, :right)
    prices_pay_for_pairs(prices, agreement.given, other)
  }
}
