// Keeps the pairs that are already agreed, as far as the other rules allow.

part of bipartite

// A largest pairing that has as many of the agreed pairs as any does. Each is written as (left,
// right). One is dropped if it isn't a link, or if keeping it would cost a pair.
pub fn Graph.largest_pairing_keeping(self, agreed: [(Int, Int)]) -> Pairing fails BadAgreedPair {
  claim terminates
  claim succeeds == @accepts(agreed)
  claim if fails BadAgreedPair { position } { @refuses_at(agreed, position) }

  // Agreed pairs never cost a pair.
  claim if succeeds { @is_largest(result.pairs) and @is_cover(result.cover) }
  claim if succeeds {
    result.cover.size() == result.pairs.size and are_in_order(result.pairs)
  }

  claim if succeeds {
    is_ascending(result.cover.left) and is_ascending(result.cover.right)
  }

  claim if succeeds {
    @has_room_in(result.partners) and @has_every_partner_in(result)
  }

  claim if succeeds { are_dropped(agreed, result.pairs, result.dropped) }
  claim if succeeds { @keeps_most(agreed, result.pairs) }
  claim if agreed.is_empty() { succeeds and identical(result, @largest_pairing()) }

  agreement = @agreement(agreed)
  largest = @largest_pairing()
  if agreed.is_empty() { return largest }

  needed = Needed { left: List.filled(@left_count, false), right: List.filled(@right_count, false) }
  (pairing, _) = @rearranged(largest, agreement, needed)
  pairing.with_dropped(agreement)
}

// Settles the shortages, and keeps as many nodes of each priority as `settle` does. But it breaks
// ties so as to have the most agreed pairs, and only then by the node numbers. A pair is dropped if
// it isn't a link, or for a larger pairing, a higher priority or other agreed pairs.
pub fn Graph.settle_keeping(
  self,
  agreed: [(Int, Int)],
  left_priorities: [Int]? = none,
  right_priorities: [Int]? = none,
) -> Settlement fails BadPriorities | BadAgreedPair {
  claim terminates
  claim if not has_one_each(left_priorities, @left_count) {
    fails BadPriorities { side: :left }
  } else if not has_one_each(right_priorities, @right_count) {
    fails BadPriorities { side: :right }
  } else if not @accepts(agreed) {
    fails BadAgreedPair { position } and @refuses_at(agreed, position)
  } else {
    succeeds
  }

  // Agreed pairs never cost a pair.
  claim if succeeds {
    @is_largest(result.pairing.pairs) and are_in_order(result.pairing.pairs)
  }

  claim if succeeds {
    cover = result.pairing.cover
    @is_cover(cover)
      and cover.size() == result.pairing.pairs.size
      and is_ascending(cover.left)
      and is_ascending(cover.right)
  }

  claim if succeeds {
    @has_room_in(result.pairing.partners) and @has_every_partner_in(result.pairing)
  }

  claim if succeeds and @settle(left_priorities, right_priorities) returns plain {
    result.pairing.cover == plain.pairing.cover
  }

  // Nor do they outrank a priority.
  claim if succeeds {
    @favors_priorities(left_priorities, right_priorities, result.pairing.pairs)
  }

  // An agreed pair is only dropped for a larger pairing, a higher priority or other agreed pairs.
  claim if succeeds {
    are_dropped(agreed, result.pairing.pairs, result.pairing.dropped)
  }

  claim if succeeds {
    @keeps_most_for_its_priorities(agreed, left_priorities, right_priorities, result.pairing.pairs)
  }

  // The node numbers come last.
  claim if succeeds and not agreed.is_empty() {
    @keeps_lowest_numbers(agreed, left_priorities, right_priorities, result.pairing.pairs)
  }

  claim if succeeds { @is_explained(left_priorities, right_priorities, result) }
  claim if succeeds and agreed.is_empty() {
    @settle(left_priorities, right_priorities) returns plain and identical(result, plain)
  }

  // Bad priorities are refused first, and a bad list before any search.
  lefts = @priorities(:left, left_priorities)
  rights = @priorities(:right, right_priorities)
  agreement = @agreement(agreed)
  if agreed.is_empty() { return @settle(left_priorities, right_priorities) }

  back_edges = @back_edges()
  largest = @largest_pairing()
  (favored, rivals) = @favoring(lefts, rights, :unbroken, largest, back_edges)
  as_good = @as_good_as(left_priorities, right_priorities, favored, rivals)
  prove @is_as_good(left_priorities, right_priorities, favored.pairs, favored.pairs)
  (rearranged, prices) = as_good.graph.rearranged(favored, agreement, as_good.needed)
  best = as_good.at_prices(agreement.partners.left, prices)
  chosen = best.lowest_numbered(rearranged)
  if agreement.count_in(chosen.pairs) != agreement.count_in(rearranged.pairs) {
    panic("the choice among ties loses an agreed pair")
  }

  // The same rivals suit every pairing that's as good.
  pairing = chosen.with_dropped(agreement)
  proof equal_cover_shows_largest(self, pairing.pairs, pairing.cover)
  settlement =
    @settlement(left_priorities, right_priorities, :unbroken, pairing, rivals, largest, back_edges)
  spec pairs = settlement.pairing.pairs
  prove every other: List<Link> {
    if @is_as_good(left_priorities, right_priorities, other, pairs) { as_good.has(other) }
  } by {
    prove @is_as_good(left_priorities, right_priorities, other, favored.pairs)
  }

  prove @is_as_good(left_priorities, right_priorities, pairs, pairs)
  prove best.has(pairs)
  settlement
}

// No largest pairing has more of the agreed pairs.
pub spec fn Graph.keeps_most(self, agreed: [(Int, Int)], pairs: [Link]) -> Bool {
  every other: List<Link> {
    if @is_largest(other) { agreed_count(agreed, other) <= agreed_count(agreed, pairs) }
  }
}

// No pairing that's as good by size and priorities has more of the agreed pairs.
pub spec fn Graph.keeps_most_for_its_priorities(
  self,
  agreed: [(Int, Int)],
  left_priorities: [Int]?,
  right_priorities: [Int]?,
  pairs: [Link],
) -> Bool {
  every other: List<Link> {
    if @is_as_good(left_priorities, right_priorities, other, pairs) {
      agreed_count(agreed, other) <= agreed_count(agreed, pairs)
    }
  }
}

// Of the pairings that are as good, and have as many agreed pairs, this keeps the lowest numbers.
pub spec fn Graph.keeps_lowest_numbers(
  self,
  agreed: [(Int, Int)],
  left_priorities: [Int]?,
  right_priorities: [Int]?,
  pairs: [Link],
) -> Bool {
  every other: List<Link> {
    if @is_as_good(left_priorities, right_priorities, other, pairs)
        and agreed_count(agreed, other) >= agreed_count(agreed, pairs) {
      comes_first(:left, pairs, other) and comes_first(:right, pairs, other)
    }
  }
}

// If `other` has a node of this side, and all the kept ones with lower numbers, that node is kept.
pub spec fn comes_first(side: Side, kept: [Link], other: [Link]) -> Bool {
  every offered in other {
    is_paired(kept, side, offered.end(side)) or any pair in kept {
      pair.end(side) < offered.end(side) and not is_paired(other, side, pair.end(side))
    }
  }
}

// If a largest pairing has every agreed pair that's still a link, then so does the answer.
pub proof fn agreed_links_stay(graph: Graph, agreed: [(Int, Int)], other: List<Link>) {
  require graph.is_largest(other), graph.has_agreed_links(agreed, other)
  claim if graph.largest_pairing_keeping(agreed) returns pairing {
    graph.has_agreed_links(agreed, pairing.pairs)
  }

  if graph.largest_pairing_keeping(agreed) returns pairing {
    as_many_are_all(graph, agreed, pairing.pairs, other)
  }
}

// Each side keeps as many nodes of each priority as it does with no list.
pub proof fn agreed_pairs_only_break_ties(
  graph: Graph,
  agreed: [(Int, Int)],
  left_priorities: [Int]?,
  right_priorities: [Int]?,
  settled: Settlement,
  plain: Settlement,
) {
  require graph.settle_keeping(agreed, left_priorities, right_priorities) returns first
    and identical(first, settled)
  require graph.settle(left_priorities, right_priorities) returns second
    and identical(second, plain)
  claim keep_as_many(:left, left_priorities, settled.pairing.pairs, plain.pairing.pairs)
  claim keep_as_many(:right, right_priorities, settled.pairing.pairs, plain.pairing.pairs)

  as_many_of_each(:left, left_priorities, settled.pairing.pairs, plain.pairing.pairs)
  as_many_of_each(:right, right_priorities, settled.pairing.pairs, plain.pairing.pairs)
}

// An answer's own pairs are never refused as agreed pairs.
pub proof fn own_pairs_are_accepted(graph: Graph, twin: Graph, pairs: [Link]) {
  require graph.only_loses_unused_links(pairs, twin), graph.is_pairing(pairs)
  claim twin.accepts(pairs.map(pair => (pair.left, pair.right)))
}

// They come back unchanged, whatever the order of the links, and even if unused ones have gone.
pub proof fn own_pairs_come_back(
  graph: Graph,
  twin: Graph,
  pairs: List<Link>,
  agreed: [(Int, Int)],
  again: Pairing,
) {
  require graph.only_loses_unused_links(pairs, twin)
  require agreed == pairs.map(pair => (pair.left, pair.right))

  // Each answer claims this of its pairs.
  require graph.is_largest(pairs), are_in_order(pairs)
  require twin.largest_pairing_keeping(agreed) returns second and identical(second, again)
  claim again.pairs == pairs and again.dropped.is_empty()

  own_pairs_are_most(twin, pairs, agreed, again.pairs, again.dropped)
}

// So do a settlement's, if the priorities are the same. What this needs of the pairs says nothing
// about the node numbers.
pub proof fn settled_pairs_come_back(
  graph: Graph,
  twin: Graph,
  left_priorities: [Int]?,
  right_priorities: [Int]?,
  pairs: List<Link>,
  agreed: [(Int, Int)],
  again: Settlement,
) {
  require graph.only_loses_unused_links(pairs, twin)
  require agreed == pairs.map(pair => (pair.left, pair.right))

  // Each settlement claims this of its pairs.
  require graph.is_largest(pairs), are_in_order(pairs)
  require graph.favors_priorities(left_priorities, right_priorities, pairs)
  require twin.settle_keeping(agreed, left_priorities, right_priorities) returns second
    and identical(second, again)
  claim again.pairing.pairs == pairs and again.pairing.dropped.is_empty()

  prove graph.is_pairing(again.pairing.pairs)
  prove twin.is_as_good(left_priorities, right_priorities, pairs, again.pairing.pairs)

  own_pairs_are_most(twin, pairs, agreed, again.pairing.pairs, again.pairing.dropped)
}

// `twin` has the same nodes and no new link, and still has these pairs.
pub spec fn Graph.only_loses_unused_links(self, pairs: [Link], twin: Graph) -> Bool {
  twin.is_within(self) and every pair in pairs { twin.links.has(pair) }
}

// Who is left out, their reasons, and which nodes share a step don't depend on the order of the
// links or of the agreed pairs, or on repeats.
pub proof fn keeping_ignores_order(
  graph: Graph,
  twin: Graph,
  agreed: [(Int, Int)],
  twin_agreed: [(Int, Int)],
  left_priorities: [Int]?,
  right_priorities: [Int]?,
  settled: Settlement,
  twin_settled: Settlement,
) {
  require graph.has_same_links(twin)
  require every pair in agreed { twin_agreed.has(pair) }
  require every pair in twin_agreed { agreed.has(pair) }
  require graph.settle_keeping(agreed, left_priorities, right_priorities) returns first
    and identical(first, settled)
  require twin.settle_keeping(twin_agreed, left_priorities, right_priorities) returns second
    and identical(second, twin_settled)
  claim graph.are_alike(settled, twin_settled)

  if agreed.is_empty() {
    prove twin_agreed.size == 0 or agreed.has(twin_agreed[0])
    settling_ignores_link_order(
      graph, twin, left_priorities, right_priorities, settled, twin_settled,
    )
    return
  }

  prove twin_agreed.has(agreed[0])
  kept = settled.pairing.pairs
  twin_kept = twin_settled.pairing.pairs
  same_pairings(graph, twin)
  prove every link: Link { is_agreed(agreed, link) == is_agreed(twin_agreed, link) }
  prove agreed_count(agreed, kept) == agreed_count(twin_agreed, kept)
  prove agreed_count(agreed, twin_kept) == agreed_count(twin_agreed, twin_kept)
  prove graph.is_as_good(left_priorities, right_priorities, twin_kept, kept)
  prove twin.is_as_good(left_priorities, right_priorities, kept, twin_kept)
  first_both_ways(:left, kept, twin_kept)
  first_both_ways(:right, kept, twin_kept)
  same_nodes_are_explained_alike(
    graph, twin, left_priorities, right_priorities, settled, twin_settled,
  )
}

// The pairs include every agreed pair that's a link.
pub spec fn Graph.has_agreed_links(self, agreed: [(Int, Int)], pairs: [Link]) -> Bool {
  every link in @links {
    if is_agreed(agreed, link) { pairs.has(link) }
  }
}
