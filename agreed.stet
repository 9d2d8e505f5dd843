// Keeps the pairs that are already agreed, as far as the other rules allow.

part of bipartite

// The agreed pair at this position names a node that doesn't exist, or shares a node with an
// earlier, different pair.
pub data BadAgreedPair { position: Int }

BadAgreedPair is Shown {
  fn text(self) -> Text {
    "agreed pair {@position} names a node that doesn't exist, or that an earlier pair has"
  }
}

// A list of agreed pairs that has been accepted, without its repeats.
type Agreement { pairs: List<Link>, partners: Partners }

// A largest pairing that has as many of the agreed pairs as any does. Each is written as (left,
// right). One is dropped if it isn't a link, or if keeping it would cost a pair.
pub fn Graph.largest_pairing_keeping(self, agreed: [(Int, Int)]) -> Pairing fails BadAgreedPair {
  agreement = @agreement(agreed)
  largest = @largest_pairing()
  if agreed.is_empty() { largest } else { @rearranged(largest, agreement) }
}

// Leaves out the same nodes as `settle`, for the same reasons, and has the same steps. But it pairs
// the kept nodes so as to have as many of the agreed pairs as it can. One is dropped if it isn't a
// link, if one of its nodes is left out, or if keeping it would cost a pair.
pub fn Graph.settle_keeping(
  self,
  agreed: [(Int, Int)],
  left_priorities: [Int]? = none,
  right_priorities: [Int]? = none,
) -> Settlement fails BadPriorities | BadAgreedPair {
  // Bad priorities are refused first, and a bad list before any search.
  _ = @priorities(:left, left_priorities)
  _ = @priorities(:right, right_priorities)
  agreement = @agreement(agreed)
  settled = @settle(left_priorities, right_priorities)
  if agreed.is_empty() { return settled }

  pairing = @without_unpaired(settled.pairing).rearranged(settled.pairing, agreement)
  steps = settled.steps.map(step => step.paired_by(pairing.partners.left))
  Settlement { ..settled, pairing, steps }
}

// The same block, with these partners for its left nodes.
fn Block.paired_by(self, partners: [u32]) -> Block {
  pairs = @pairs.map(pair => Link {
    left: pair.left,
    right: partners.get(pair.left) else panic("a step's nodes exist"),
  })

  Block { pairs, needs: @needs }
}

fn Graph.agreement(self, agreed: [(Int, Int)]) -> Agreement fails BadAgreedPair {
  claim if succeeds { @has_room_in(result.partners) }
  claim if succeeds { are_within(result.pairs, @left_count, @right_count) }

  var pairs = List<Link>()
  var partners = Partners {
    left: List.filled(@left_count, unpaired),
    right: List.filled(@right_count, unpaired),
  }

  for position, (left, right) in agreed {
    if not (0 <= left < @left_count and 0 <= right < @right_count) {
      fail BadAgreedPair { position }
    }

    if partners.left[left] == right { continue }
    if partners.left[left] != unpaired or partners.right[right] != unpaired {
      fail BadAgreedPair { position }
    }

    partners.left[left] = u32(right)
    partners.right[right] = u32(left)
    pairs.push(Link { left, right })
  }

  Agreement { pairs, partners }
}

// Turns a largest pairing into one that has the most agreed pairs. The cover suits them all.
fn Graph.rearranged(self, largest: Pairing, agreement: Agreement) -> Pairing {
  require @has_room_in(largest.partners), @has_room_in(agreement.partners)
  require are_within(agreement.pairs, @left_count, @right_count)
  proved require @is_largest(largest.pairs)
  claim @has_room_in(result.partners)

  ranks = @rank_nodes(largest)
  agreed = agreement.partners
  for_left = hungarian.search(@usable_edges(:left, ranks), agreed.left, largest.partners)
  for_right =
    hungarian.search(@usable_edges(:right, ranks), agreed.right, mirrored(for_left.partners))

  pairing = @checked_pairing(pairs_of(for_right.partners.right), largest.cover)
    else panic("the rearranged pairing fails its check")

  prices = Prices {
    left: List.filled_by(@left_count, left => match ranks.chooser(ranks.left[left]) {
      :left => for_left.prices.left[left]
      :right => for_right.prices.right[left]
    }),
    right: List.filled_by(@right_count, right => match ranks.chooser(ranks.right[right]) {
      :left => for_left.prices.right[right]
      :right => for_right.prices.left[right]
    }),
  }

  if not @check_prices(ranks, agreed.left, pairing.pairs, prices) {
    panic("the choice of agreed pairs fails its check")
  }

  dropped = agreement.pairs.filter(pair => pairing.partners.left[pair.left] != pair.right)
  Pairing { ..pairing, dropped }
}

// The side that the search starts from at this rank. Every largest pairing pairs all of the other.
fn Ranks.chooser(self, rank: u32) -> Side {
  if rank == @last { :right } else { :left }
}

// The links that some largest pairing has, at the ranks where this side chooses, as edges from it.
fn Graph.usable_edges(self, side: Side, ranks: Ranks) -> directed.Graph {
  require ranks.left.size == @left_count, ranks.right.size == @right_count
  claim result.node_count == @edges.node_count and has_targets_below(result, @far_count(side))

  var usable = List<(Int, Int)>()
  for link in @links {
    rank = ranks.left[link.left]
    if rank == ranks.right[link.right] and ranks.chooser(rank) == side {
      usable.push((link.near(side), link.far(side)))
    }
  }

  edges_of(usable, @near_count(side), @far_count(side)) else panic("the links were checked")
}

// Checks that no largest pairing has more agreed pairs. The two prices of a usable link pay for it,
// at 1 if it's agreed and otherwise 0, and no node that can be left out has a negative price. So no
// largest pairing has more agreed pairs than all the prices add up to.
fn Graph.check_prices(self, ranks: Ranks, agreed: [u32], pairs: [Link], prices: Prices) -> Bool {
  require ranks.left.size == @left_count, ranks.right.size == @right_count
  require prices.left.size == @left_count, prices.right.size == @right_count
  require agreed.size == @left_count, are_within(pairs, @left_count, @right_count)

  for left, price in prices.left {
    if price < 0 and ranks.left[left] == 0 { return false }
  }

  for right, price in prices.right {
    if price < 0 and ranks.right[right] == ranks.last { return false }
  }

  for Link { left, right } in @links {
    worth = if agreed[left] == right { 1 } else { 0 }
    is_usable = ranks.left[left] == ranks.right[right]
    if is_usable and Int(prices.left[left]) + prices.right[right] < worth { return false }
  }

  total = prices.left.sum(price => Int(price)) + prices.right.sum(price => Int(price))
  pairs.count(pair => agreed[pair.left] == pair.right) == total
}
