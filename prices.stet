// Rearranges a pairing to have the most agreed pairs. The search only proposes one, along with a
// price for each node, and nothing is returned until `check_prices` has confirmed it.

part of bipartite

// Turns a largest pairing into one that has the most agreed pairs, of those that pair all the
// essential nodes. The cover suits them all, and the prices show that none has more.
fn Graph.rearranged(
  self,
  largest: Pairing,
  agreement: Agreement,
  essential: Essential,
) -> (Pairing, Prices) {
  require @has_room_in(largest.partners), @has_room_in(agreement.partners)
  require essential.left.size == @left_count, essential.right.size == @right_count
  proved require @is_largest(largest.pairs)
  claim @has_room_in(result.0.partners)
  claim result.1.left.size == @left_count and result.1.right.size == @right_count
  claim @is_largest(result.0.pairs) and are_in_order(result.0.pairs)
  claim result.0.cover == largest.cover and result.0.cover.size() == result.0.pairs.size
  claim @is_best_choice(essential, agreement, result.1, result.0.pairs)

  levels = @find_levels(largest)
  agreed = agreement.partners
  for_left =
    hungarian.search(@usable_edges(:left, levels), agreed.left, essential.left, largest.partners)
  for_right = hungarian.search(
    @usable_edges(:right, levels),
    agreed.right,
    essential.right,
    for_left.partners.mirrored(),
  )

  pairing = @checked_pairing(pairs_of(for_right.partners.right), largest.cover)
    else panic("the rearranged pairing fails its check")

  prices = Prices {
    left: List.filled_by(@left_count, left => match levels.chooser(levels.left[left]) {
      :left => for_left.prices.left[left]
      :right => for_right.prices.right[left]
    }),
    right: List.filled_by(@right_count, right => match levels.chooser(levels.right[right]) {
      :left => for_left.prices.right[right]
      :right => for_right.prices.left[right]
    }),
  }

  if not @check_prices(levels, essential, agreed.left, pairing.pairs, prices) {
    panic("the choice of agreed pairs fails its check")
  }

  proof equal_cover_shows_largest(self, pairing.pairs, pairing.cover)
  proof prices_show_most_kept(
    self, largest.pairs, levels, essential, agreement, pairing.pairs, prices,
  )
  (pairing, prices)
}

// The side that the search starts from at this level. Every largest pairing pairs all of the other.
fn Levels.chooser(self, level: u32) -> Side {
  if level == @last { :right } else { :left }
}

// The links that some largest pairing has, at the levels where this side chooses, as edges from it.
fn Graph.usable_edges(self, side: Side, levels: Levels) -> directed.Graph {
  require levels.left.size == @left_count, levels.right.size == @right_count
  claim result.node_count == @edges.node_count and has_targets_below(result, @far_count(side))

  var usable = List<(Int, Int)>()
  for link in @links {
    level = levels.left[link.left]
    if level == levels.right[link.right] and levels.chooser(level) == side {
      usable.push((link.near(side), link.far(side)))
    }
  }

  edges_of(usable, @near_count(side), @far_count(side)) else panic("the links were checked")
}

// Checks that no largest pairing of the essential nodes has more agreed pairs. No usable link has a
// negative slack, and no node that can be left out has a negative price. So no such pairing has
// more agreed pairs than all the prices add up to.
fn Graph.check_prices(
  self,
  levels: Levels,
  essential: Essential,
  agreed: [u32],
  pairs: [Link],
  prices: Prices,
) -> Bool {
  require essential.left.size == @left_count, essential.right.size == @right_count
  require levels.left.size == @left_count, levels.right.size == @right_count
  require prices.left.size == @left_count, prices.right.size == @right_count
  require agreed.size == @left_count, are_within(pairs, @left_count, @right_count)
  claim if result { @are_prices(levels, essential, agreed, prices) }
  claim if result {
    pairs.count(pair => is_partner(agreed, pair)) == total_of(prices)
  }

  for left, price in prices.left {
    if price < 0 and levels.left[left] == 0 and not essential.left[left] { return false }
  }

  for right, price in prices.right {
    if price < 0 and levels.right[right] == levels.last and not essential.right[right] {
      return false
    }
  }

  for link in @links {
    is_usable = levels.left[link.left] == levels.right[link.right]
    if is_usable and slack_of(link, agreed, prices) < 0 { return false }
  }

  total = prices.left.sum(price => Int(price)) + prices.right.sum(price => Int(price))
  pairs.count(pair => agreed[pair.left] == pair.right) == total
}

// What the link's two prices add up to, less 1 if it's agreed.
fn slack_of(link: Link, agreed: [u32], prices: Prices) -> Int {
  require 0 <= link.left < prices.left.size, 0 <= link.right < prices.right.size
  require agreed.size == prices.left.size

  worth = if agreed[link.left] == link.right { 1 } else { 0 }
  Int(prices.left[link.left]) + prices.right[link.right] - worth
}

// No choice has more agreed pairs than these, and one that has as many meets the prices.
spec fn Graph.is_best_choice(
  self,
  essential: Essential,
  agreement: Agreement,
  prices: Prices,
  pairs: [Link],
) -> Bool {
  every other: List<Link> {
    if @is_choice(essential, other) {
      agreed_count(agreement.given, other) < agreed_count(agreement.given, pairs)
        or (agreed_count(agreement.given, other) == agreed_count(agreement.given, pairs)
          and meets_prices(agreement.partners.left, prices, other))
    }
  }
}

// No pair has any slack, and every node whose price is above 0 is paired.
spec fn meets_prices(agreed: [u32], prices: Prices, pairs: [Link]) -> Bool {
  (every pair in pairs {
    price_at(prices.left, pair.left) + price_at(prices.right, pair.right)
      == if is_partner(agreed, pair) { 1 } else { 0 }
  })
    and (every left, price in prices.left { price <= 0 or is_paired(pairs, :left, left) })
    and every right, price in prices.right { price <= 0 or is_paired(pairs, :right, right) }
}

spec fn Graph.are_prices(
  self,
  levels: Levels,
  essential: Essential,
  agreed: [u32],
  prices: Prices,
) -> Bool {
  prices.left.size == levels.left.size == essential.left.size
    and prices.right.size == levels.right.size == essential.right.size
    and (every left, price in prices.left {
      price >= 0 or levels.left[left] != 0 or essential.left[left]
    })
    and (every right, price in prices.right {
      price >= 0 or levels.right[right] != levels.last or essential.right[right]
    })
    and every link in @links {
      if is_level(link, levels) {
        prices.left[link.left] + prices.right[link.right]
          >= if is_partner(agreed, link) { 1 } else { 0 }
      }
    }
}

spec fn is_partner(partners: [u32], link: Link) -> Bool {
  0 <= link.left < partners.size and partners[link.left] == link.right
}

spec fn total_of(prices: Prices) -> Int {
  prices.left.sum(price => Int(price)) + prices.right.sum(price => Int(price))
}

spec fn price_at(prices: [i32], node: Int) -> Int {
  if 0 <= node < prices.size { prices[node] } else { 0 }
}
