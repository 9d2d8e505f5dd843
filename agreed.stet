// Keeps the pairs that are already agreed, as far as the other rules allow.

part of bipartite

// The agreed pair at this position names a node that doesn't exist, or shares a node with an
// earlier, different pair.
pub data BadAgreedPair { position: Int }

BadAgreedPair is Shown {
  fn text(self) -> Text {
    "agreed pair {@position} names a node that doesn't exist, or that an earlier pair has"
  }
}

// A list of agreed pairs that has been accepted. `pairs` has the same ones, without repeats.
type Agreement { given: [(Int, Int)], pairs: List<Link>, partners: Partners }
  claim are_dropped(@given, [], @pairs) and are_partners_in(@pairs, @partners)

// A flag for each node, which is set if the node has to be paired.
data Needed { left: List<Bool>, right: List<Bool> }

// A largest pairing that has as many of the agreed pairs as any does. Each is written as (left,
// right). One is dropped if it isn't a link, or if keeping it would cost a pair.
pub fn Graph.largest_pairing_keeping(self, agreed: [(Int, Int)]) -> Pairing fails BadAgreedPair {
  claim terminates
  claim succeeds == @accepts(agreed)
  claim if fails BadAgreedPair { position } { @refuses_at(agreed, position) }

  // Agreed pairs never cost a pair.
  claim if succeeds { @is_largest(result.pairs) and @is_cover(result.cover) }
  claim if succeeds {
    result.cover.size() == result.pairs.size and are_in_order(result.pairs)
  }

  claim if succeeds {
    is_ascending(result.cover.left) and is_ascending(result.cover.right)
  }

  claim if succeeds {
    @has_room_in(result.partners) and @has_every_partner_in(result)
  }

  claim if succeeds { are_dropped(agreed, result.pairs, result.dropped) }
  claim if succeeds { @keeps_most(agreed, result.pairs) }
  claim if agreed.is_empty() { succeeds and identical(result, @largest_pairing()) }

  agreement = @agreement(agreed)
  largest = @largest_pairing()
  if agreed.is_empty() { largest } else { @rearranged(largest, agreement) }
}

// Leaves out the same nodes as `settle`, for the same reasons, and has the same steps. But it pairs
// the kept nodes so as to have as many of the agreed pairs as it can. One is dropped if it isn't a
// link, if one of its nodes is left out, or if keeping it would cost a pair.
pub fn Graph.settle_keeping(
  self,
  agreed: [(Int, Int)],
  left_priorities: [Int]? = none,
  right_priorities: [Int]? = none,
) -> Settlement fails BadPriorities | BadAgreedPair {
  claim terminates
  claim if not has_one_each(left_priorities, @left_count) {
    fails BadPriorities { side: :left }
  } else if not has_one_each(right_priorities, @right_count) {
    fails BadPriorities { side: :right }
  } else if not @accepts(agreed) {
    fails BadAgreedPair { position } and @refuses_at(agreed, position)
  } else {
    succeeds
  }

  // Agreed pairs never cost a pair, and change nothing else that `settle` gives.
  claim if succeeds {
    @is_largest(result.pairing.pairs) and are_in_order(result.pairing.pairs)
  }

  claim if succeeds { @keeps_by_rank(:left, left_priorities, result.pairing.pairs) }
  claim if succeeds {
    @keeps_by_rank(:right, right_priorities, result.pairing.pairs)
  }

  claim if succeeds {
    @has_room_in(result.pairing.partners) and @has_every_partner_in(result.pairing)
  }

  claim if succeeds {
    @settle(left_priorities, right_priorities) returns plain and differ_only_in_pairs(result, plain)
  }

  claim if succeeds and agreed.is_empty() {
    @settle(left_priorities, right_priorities) returns plain and identical(result, plain)
  }

  claim if succeeds {
    are_dropped(agreed, result.pairing.pairs, result.pairing.dropped)
  }

  claim if succeeds { @keeps_most_for_its_nodes(agreed, result.pairing.pairs) }

  // An agreed pair is only dropped for a larger pairing, a higher priority or other agreed pairs.
  claim if succeeds {
    @keeps_most_for_its_priorities(agreed, left_priorities, right_priorities, result.pairing.pairs)
  }

  // Bad priorities are refused first, and a bad list before any search.
  _ = @priorities(:left, left_priorities)
  _ = @priorities(:right, right_priorities)
  agreement = @agreement(agreed)
  settled = @settle(left_priorities, right_priorities)
  if agreed.is_empty() { return settled }

  rest = @without_unpaired(settled.pairing)

  // The pairs all remain, so they're a largest pairing there too.
  proof largest_in_rest(self, settled.pairing.pairs, rest)
  pairing = rest.rearranged(settled.pairing, agreement)
  steps = settled.steps.map(step => step.paired_by(pairing.partners.left))
  proof rest_keeps_most(self, settled.pairing.pairs, rest, agreed, pairing.pairs)
  proof same_nodes_keep_by_rank(self, :left, left_priorities, settled.pairing.pairs, pairing.pairs)

  // The right side is the mirror image.
  proof same_nodes_keep_by_rank(
    self, :right, right_priorities, settled.pairing.pairs, pairing.pairs,
  )
  proof pairs_stay_in_steps(self, settled, rest, pairing.pairs)
  proof steps_hold_new_pairs(settled, pairing, steps)
  Settlement { ..settled, pairing, steps }
}

// The same block, with these partners for its left nodes.
fn Block.paired_by(self, partners: [u32]) -> Block {
  claim result.is_paired_by(self, partners)

  pairs = @pairs.map(pair => Link {
    left: pair.left,
    right: partners.get(pair.left) else panic("a step's nodes exist"),
  })

  Block { pairs, needs: @needs }
}

fn Graph.agreement(self, agreed: [(Int, Int)]) -> Agreement fails BadAgreedPair {
  claim succeeds == @accepts(agreed)
  claim if fails BadAgreedPair { position } { @refuses_at(agreed, position) }
  claim if succeeds { result.given == agreed }
  claim if succeeds { @has_room_in(result.partners) }
  claim if succeeds { are_within(result.pairs, @left_count, @right_count) }

  var pairs = List<Link>()
  var partners = Partners {
    left: List.filled(@left_count, unpaired),
    right: List.filled(@right_count, unpaired),
  }

  for position, (left, right) in agreed {
    invariant @has_room_in(partners) and are_partners_in(pairs, partners)
    invariant @accepts(agreed[..position]) and are_dropped(agreed[..position], [], pairs)

    if not (0 <= left < @left_count and 0 <= right < @right_count) {
      fail BadAgreedPair { position }
    }

    if partners.left[left] == right { continue }
    if partners.left[left] != unpaired or partners.right[right] != unpaired {
      fail BadAgreedPair { position }
    }

    partners.left[left] = u32(right)
    partners.right[right] = u32(left)
    pairs.push(Link { left, right })
  }

  Agreement { given: agreed, pairs, partners }
}

// Turns a largest pairing into one that has the most agreed pairs. The cover suits them all.
fn Graph.rearranged(self, largest: Pairing, agreement: Agreement) -> Pairing {
  require @has_room_in(largest.partners), @has_room_in(agreement.partners)
  require are_within(agreement.pairs, @left_count, @right_count)
  proved require @is_largest(largest.pairs)
  claim @has_room_in(result.partners)
  claim @is_largest(result.pairs) and are_in_order(result.pairs)
  claim result.cover == largest.cover and result.cover.size() == result.pairs.size
  claim are_dropped(agreement.given, result.pairs, result.dropped)
  claim @keeps_most(agreement.given, result.pairs)

  ranks = @rank_nodes(largest)
  agreed = agreement.partners
  needed = Needed { left: List.filled(@left_count, false), right: List.filled(@right_count, false) }
  for_left =
    hungarian.search(@usable_edges(:left, ranks), agreed.left, needed.left, largest.partners)
  for_right = hungarian.search(
    @usable_edges(:right, ranks),
    agreed.right,
    needed.right,
    for_left.partners.mirrored(),
  )

  pairing = @checked_pairing(pairs_of(for_right.partners.right), largest.cover)
    else panic("the rearranged pairing fails its check")

  prices = Prices {
    left: List.filled_by(@left_count, left => match ranks.chooser(ranks.left[left]) {
      :left => for_left.prices.left[left]
      :right => for_right.prices.right[left]
    }),
    right: List.filled_by(@right_count, right => match ranks.chooser(ranks.right[right]) {
      :left => for_left.prices.right[right]
      :right => for_right.prices.left[right]
    }),
  }

  if not @check_prices(ranks, agreed.left, pairing.pairs, prices) {
    panic("the choice of agreed pairs fails its check")
  }

  proof equal_cover_shows_largest(self, pairing.pairs, pairing.cover)
  proof prices_show_most_kept(self, largest.pairs, ranks, agreement, pairing.pairs, prices)

  dropped = agreement.pairs.filter(pair => pairing.partners.left[pair.left] != pair.right)
  Pairing { ..pairing, dropped }
}

// The side that the search starts from at this rank. Every largest pairing pairs all of the other.
fn Ranks.chooser(self, rank: u32) -> Side {
  if rank == @last { :right } else { :left }
}

// The links that some largest pairing has, at the ranks where this side chooses, as edges from it.
fn Graph.usable_edges(self, side: Side, ranks: Ranks) -> directed.Graph {
  require ranks.left.size == @left_count, ranks.right.size == @right_count
  claim result.node_count == @edges.node_count and has_targets_below(result, @far_count(side))

  var usable = List<(Int, Int)>()
  for link in @links {
    rank = ranks.left[link.left]
    if rank == ranks.right[link.right] and ranks.chooser(rank) == side {
      usable.push((link.near(side), link.far(side)))
    }
  }

  edges_of(usable, @near_count(side), @far_count(side)) else panic("the links were checked")
}

// Checks that no largest pairing has more agreed pairs. The two prices of a usable link pay for it,
// at 1 if it's agreed and otherwise 0, and no node that can be left out has a negative price. So no
// largest pairing has more agreed pairs than all the prices add up to.
fn Graph.check_prices(self, ranks: Ranks, agreed: [u32], pairs: [Link], prices: Prices) -> Bool {
  require ranks.left.size == @left_count, ranks.right.size == @right_count
  require prices.left.size == @left_count, prices.right.size == @right_count
  require agreed.size == @left_count, are_within(pairs, @left_count, @right_count)
  claim if result { @are_prices(ranks, agreed, prices) }
  claim if result {
    pairs.count(pair => is_partner(agreed, pair)) == total_of(prices)
  }

  for left, price in prices.left {
    if price < 0 and ranks.left[left] == 0 { return false }
  }

  for right, price in prices.right {
    if price < 0 and ranks.right[right] == ranks.last { return false }
  }

  for Link { left, right } in @links {
    worth = if agreed[left] == right { 1 } else { 0 }
    is_usable = ranks.left[left] == ranks.right[right]
    if is_usable and Int(prices.left[left]) + prices.right[right] < worth { return false }
  }

  total = prices.left.sum(price => Int(price)) + prices.right.sum(price => Int(price))
  pairs.count(pair => agreed[pair.left] == pair.right) == total
}

// Each pair names nodes that exist, and shares neither with an earlier, different pair.
pub spec fn Graph.accepts(self, agreed: [(Int, Int)]) -> Bool {
  every later, pair in agreed {
    0 <= pair.0 < @left_count
      and 0 <= pair.1 < @right_count
      and every at in 0..later { (agreed[at].0 == pair.0) == (agreed[at].1 == pair.1) }
  }
}

// The pair at this position is the first that's wrong.
pub spec fn Graph.refuses_at(self, agreed: [(Int, Int)], position: Int) -> Bool {
  0 <= position < agreed.size
    and @accepts(agreed[..position])
    and not @accepts(agreed[..position + 1])
}

pub spec fn is_agreed(agreed: [(Int, Int)], link: Link) -> Bool {
  any pair in agreed { pair.0 == link.left and pair.1 == link.right }
}

// These are exactly the agreed pairs that aren't among `pairs`, in order of their first positions.
pub spec fn are_dropped(agreed: [(Int, Int)], pairs: [Link], dropped: [Link]) -> Bool {
  (every link in dropped { is_agreed(agreed, link) and not pairs.has(link) })
    and (every pair in agreed {
      link = Link { left: pair.0, right: pair.1 }
      pairs.has(link) or dropped.has(link)
    })
    and every later in 0..dropped.size {
      every at in 0..later { is_given_before(agreed, dropped[at], dropped[later]) }
    }
}

// The list has `link` before it first has `other`.
pub spec fn is_given_before(agreed: [(Int, Int)], link: Link, other: Link) -> Bool {
  any at in 0..agreed.size {
    agreed[at] == (link.left, link.right)
      and every earlier in 0..=at { agreed[earlier] != (other.left, other.right) }
  }
}

pub spec fn agreed_count(agreed: [(Int, Int)], pairs: [Link]) -> Int {
  pairs.count(pair => is_agreed(agreed, pair))
}

// No largest pairing has more of the agreed pairs.
pub spec fn Graph.keeps_most(self, agreed: [(Int, Int)], pairs: [Link]) -> Bool {
  every other: List<Link> {
    if @is_largest(other) { agreed_count(agreed, other) <= agreed_count(agreed, pairs) }
  }
}

// No pairing that's as good by size and priorities has more of the agreed pairs.
pub spec fn Graph.keeps_most_for_its_priorities(
  self,
  agreed: [(Int, Int)],
  left_priorities: [Int]?,
  right_priorities: [Int]?,
  pairs: [Link],
) -> Bool {
  every other: List<Link> {
    if @is_as_good(left_priorities, right_priorities, other, pairs) {
      agreed_count(agreed, other) <= agreed_count(agreed, pairs)
    }
  }
}

// No other pairing of the same nodes has more of the agreed pairs.
pub spec fn Graph.keeps_most_for_its_nodes(self, agreed: [(Int, Int)], pairs: [Link]) -> Bool {
  every other: List<Link> {
    if @is_pairing(other) and have_same_nodes(other, pairs) {
      agreed_count(agreed, other) <= agreed_count(agreed, pairs)
    }
  }
}

pub spec fn have_same_nodes(pairs: [Link], others: [Link]) -> Bool {
  pairs.size == others.size
    and (every pair in pairs { has_both_ends(others, pair) })
    and every pair in others { has_both_ends(pairs, pair) }
}

// The two have the same cover, leave out the same nodes for the same reasons, and have the same
// nodes and needs in each step. The first one's steps hold its own pairs.
pub spec fn differ_only_in_pairs(settlement: Settlement, plain: Settlement) -> Bool {
  have_same_nodes(settlement.pairing.pairs, plain.pairing.pairs)
    and settlement.pairing.cover == plain.pairing.cover
    and settlement.left_out == plain.left_out
    and identical(settlement.left_reasons, plain.left_reasons)
    and identical(settlement.right_reasons, plain.right_reasons)
    and identical(settlement.ranks, plain.ranks)
    and settlement.steps.size == plain.steps.size
    and every at, step in settlement.steps {
      step.needs == plain.steps[at].needs
        and have_same_nodes(step.pairs, plain.steps[at].pairs)
        and are_in_order(step.pairs)
        and every pair in step.pairs { settlement.pairing.pairs.has(pair) }
    }
}

spec fn Block.is_paired_by(self, before: Block, partners: [u32]) -> Bool {
  @needs == before.needs and @pairs.size == before.pairs.size and every at, pair in @pairs {
    pair.left == before.pairs[at].left and is_partner(partners, pair)
  }
}

spec fn is_partner(partners: [u32], link: Link) -> Bool {
  0 <= link.left < partners.size and partners[link.left] == link.right
}

spec fn total_of(prices: Prices) -> Int {
  prices.left.sum(price => Int(price)) + prices.right.sum(price => Int(price))
}

spec fn Graph.are_prices(self, ranks: Ranks, agreed: [u32], prices: Prices) -> Bool {
  prices.left.size == ranks.left.size
    and prices.right.size == ranks.right.size
    and (every left, price in prices.left { price >= 0 or ranks.left[left] != 0 })
    and (every right, price in prices.right { price >= 0 or ranks.right[right] != ranks.last })
    and every link in @links {
      if is_level(link, ranks) {
        prices.left[link.left] + prices.right[link.right]
          >= if is_partner(agreed, link) { 1 } else { 0 }
      }
    }
}

// If a largest pairing has every agreed pair that's still a link, then so does the answer.
pub proof fn agreed_links_stay(graph: Graph, agreed: [(Int, Int)], other: List<Link>) {
  require graph.is_largest(other), graph.has_agreed_links(agreed, other)
  claim if graph.largest_pairing_keeping(agreed) returns pairing {
    graph.has_agreed_links(agreed, pairing.pairs)
  }

  if graph.largest_pairing_keeping(agreed) returns pairing {
    as_many_are_all(graph, agreed, pairing.pairs, other)
  }
}

// An answer's own pairs are never refused as agreed pairs.
pub proof fn own_pairs_are_accepted(graph: Graph, twin: Graph, pairs: [Link]) {
  require graph.has_same_links(twin), graph.is_pairing(pairs)
  claim twin.accepts(pairs.map(pair => (pair.left, pair.right)))
}

// They come back unchanged, whatever the order of the links.
pub proof fn own_pairs_come_back(
  graph: Graph,
  twin: Graph,
  pairs: List<Link>,
  agreed: [(Int, Int)],
  again: Pairing,
) {
  require graph.has_same_links(twin), agreed == pairs.map(pair => (pair.left, pair.right))

  // Each answer claims this of its pairs.
  require graph.is_largest(pairs), are_in_order(pairs)
  require twin.largest_pairing_keeping(agreed) returns second and identical(second, again)
  claim again.pairs == pairs and again.dropped.is_empty()

  own_pairs_are_most(twin, pairs, agreed, again.pairs, again.dropped)
}

// So do a settlement's, if the priorities are the same.
pub proof fn settled_pairs_come_back(
  graph: Graph,
  twin: Graph,
  left_priorities: [Int]?,
  right_priorities: [Int]?,
  pairs: List<Link>,
  agreed: [(Int, Int)],
  again: Settlement,
) {
  require graph.has_same_links(twin), agreed == pairs.map(pair => (pair.left, pair.right))

  // Each settlement claims this of its pairs.
  require graph.is_largest(pairs), are_in_order(pairs)
  require graph.keeps_by_rank(:left, left_priorities, pairs),
    graph.keeps_by_rank(:right, right_priorities, pairs)
  require twin.settle_keeping(agreed, left_priorities, right_priorities) returns second
    and identical(second, again)
  claim again.pairing.pairs == pairs and again.pairing.dropped.is_empty()

  same_pairings(graph, twin)
  same_nodes_are_kept(graph, twin, :left, left_priorities, pairs, again.pairing.pairs)
  same_nodes_are_kept(graph, twin, :right, right_priorities, pairs, again.pairing.pairs)
  prove have_same_nodes(pairs, again.pairing.pairs)
  own_pairs_are_most(twin, pairs, agreed, again.pairing.pairs, again.pairing.dropped)
}

// The pairs include every agreed pair that's a link.
pub spec fn Graph.has_agreed_links(self, agreed: [(Int, Int)], pairs: [Link]) -> Bool {
  every link in @links {
    if is_agreed(agreed, link) { pairs.has(link) }
  }
}
