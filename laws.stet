// The rules that compare one answer with another. Nothing has to call these lemmas. They're public
// so that a user's proofs can.

part of bipartite

// Who is left out, their reasons, and which nodes share a step don't depend on the order of the
// links, or on repeats.
pub proof fn settling_ignores_link_order(
  graph: Graph,
  twin: Graph,
  left_priorities: [Int]?,
  right_priorities: [Int]?,
  settled: Settlement,
  twin_settled: Settlement,
) {
  require graph.has_same_links(twin)
  require graph.settle(left_priorities, right_priorities) returns first
    and identical(first, settled)
  require twin.settle(left_priorities, right_priorities) returns second
    and identical(second, twin_settled)

  // The two graphs can trade places, so this holds the other way round too.
  claim graph.are_alike(settled, twin_settled)

  kept = settled.pairing.pairs
  twin_kept = twin_settled.pairing.pairs
  same_nodes_are_kept(graph, twin, :left, left_priorities, kept, twin_kept)
  same_nodes_are_kept(graph, twin, :right, right_priorities, kept, twin_kept)
  same_nodes_are_explained_alike(
    graph, twin, left_priorities, right_priorities, settled, twin_settled,
  )
}

// The same goes with agreed pairs, whose own order and repeats don't matter either.
pub proof fn keeping_ignores_order(
  graph: Graph,
  twin: Graph,
  agreed: [(Int, Int)],
  twin_agreed: [(Int, Int)],
  left_priorities: [Int]?,
  right_priorities: [Int]?,
  settled: Settlement,
  twin_settled: Settlement,
) {
  require graph.has_same_links(twin)
  require every pair in agreed { twin_agreed.has(pair) }
  require every pair in twin_agreed { agreed.has(pair) }
  require graph.settle_keeping(agreed, left_priorities, right_priorities) returns first
    and identical(first, settled)
  require twin.settle_keeping(twin_agreed, left_priorities, right_priorities) returns second
    and identical(second, twin_settled)
  claim graph.are_alike(settled, twin_settled)

  if agreed.is_empty() {
    prove twin_agreed.size == 0 or agreed.has(twin_agreed[0])
    settling_ignores_link_order(
      graph, twin, left_priorities, right_priorities, settled, twin_settled,
    )
    return
  }

  prove twin_agreed.has(agreed[0])
  kept = settled.pairing.pairs
  twin_kept = twin_settled.pairing.pairs
  same_pairings(graph, twin)
  prove every link: Link { is_agreed(agreed, link) == is_agreed(twin_agreed, link) }
  prove agreed_count(agreed, kept) == agreed_count(twin_agreed, kept)
  prove agreed_count(agreed, twin_kept) == agreed_count(twin_agreed, twin_kept)
  prove graph.is_as_good(left_priorities, right_priorities, twin_kept, kept)
  prove twin.is_as_good(left_priorities, right_priorities, kept, twin_kept)
  first_both_ways(:left, kept, twin_kept)
  first_both_ways(:right, kept, twin_kept)
  same_nodes_are_explained_alike(
    graph, twin, left_priorities, right_priorities, settled, twin_settled,
  )
}

// Each side keeps as many nodes of each priority as it does with no list.
pub proof fn agreed_pairs_only_break_ties(
  graph: Graph,
  agreed: [(Int, Int)],
  left_priorities: [Int]?,
  right_priorities: [Int]?,
  settled: Settlement,
  plain: Settlement,
) {
  require graph.settle_keeping(agreed, left_priorities, right_priorities) returns first
    and identical(first, settled)
  require graph.settle(left_priorities, right_priorities) returns second
    and identical(second, plain)
  claim keep_as_many(:left, left_priorities, settled.pairing.pairs, plain.pairing.pairs)
  claim keep_as_many(:right, right_priorities, settled.pairing.pairs, plain.pairing.pairs)

  as_many_of_each(:left, left_priorities, settled.pairing.pairs, plain.pairing.pairs)
  as_many_of_each(:right, right_priorities, settled.pairing.pairs, plain.pairing.pairs)
}

// If a largest pairing has every agreed pair that's still a link, then so does the answer.
pub proof fn agreed_links_stay(graph: Graph, agreed: [(Int, Int)], other: List<Link>) {
  require graph.is_largest(other), graph.has_agreed_links(agreed, other)
  claim if graph.largest_pairing_keeping(agreed) returns pairing {
    graph.has_agreed_links(agreed, pairing.pairs)
  }

  if graph.largest_pairing_keeping(agreed) returns pairing {
    as_many_are_all(graph, agreed, pairing.pairs, other)
  }
}

// An answer's own pairs are never refused as agreed pairs.
pub proof fn own_pairs_are_accepted(graph: Graph, twin: Graph, pairs: [Link]) {
  require graph.only_loses_unused_links(pairs, twin), graph.is_pairing(pairs)
  claim twin.accepts(pairs.map(pair => (pair.left, pair.right)))
}

// A pairing's own pairs come back unchanged, whatever the order of the links, and even if unused
// ones have gone.
pub proof fn own_pairs_come_back(
  graph: Graph,
  twin: Graph,
  pairs: List<Link>,
  agreed: [(Int, Int)],
  again: Pairing,
) {
  require graph.only_loses_unused_links(pairs, twin)
  require agreed == pairs.map(pair => (pair.left, pair.right))

  // Each answer claims this of its pairs.
  require graph.is_largest(pairs), are_in_order(pairs)
  require twin.largest_pairing_keeping(agreed) returns second and identical(second, again)
  claim again.pairs == pairs and again.dropped.is_empty()

  own_pairs_are_most(twin, pairs, agreed, again.pairs, again.dropped)
}

// So do a settlement's, if the priorities are the same. What this needs of the pairs says nothing
// about the node numbers.
pub proof fn settled_pairs_come_back(
  graph: Graph,
  twin: Graph,
  left_priorities: [Int]?,
  right_priorities: [Int]?,
  pairs: List<Link>,
  agreed: [(Int, Int)],
  again: Settlement,
) {
  require graph.only_loses_unused_links(pairs, twin)
  require agreed == pairs.map(pair => (pair.left, pair.right))

  // Each settlement claims this of its pairs.
  require graph.is_largest(pairs), are_in_order(pairs)
  require graph.favors_priorities(left_priorities, right_priorities, pairs)
  require twin.settle_keeping(agreed, left_priorities, right_priorities) returns second
    and identical(second, again)
  claim again.pairing.pairs == pairs and again.pairing.dropped.is_empty()

  prove graph.is_pairing(again.pairing.pairs)
  prove twin.is_as_good(left_priorities, right_priorities, pairs, again.pairing.pairs)

  own_pairs_are_most(twin, pairs, agreed, again.pairing.pairs, again.pairing.dropped)
}

// The two leave out the same nodes for the same reasons, and nodes that share a step in the first
// also do in the second.
pub spec fn Graph.are_alike(self, settled: Settlement, twin_settled: Settlement) -> Bool {
  settled.left_out == twin_settled.left_out
    and @can_look_up(settled)
    and @can_look_up(twin_settled)
    and (every left in 0..@left_count {
      if settled.reason_for_left(left) returns answer
          and twin_settled.reason_for_left(left) returns twin_answer {
        answer == twin_answer
      }
    })
    and (every right in 0..@right_count {
      if settled.reason_for_right(right) returns answer
          and twin_settled.reason_for_right(right) returns twin_answer {
        answer == twin_answer
      }
    })
    and are_steps_within(settled.steps, twin_settled.steps)
}

// Nodes that share one of `steps` also share one of `others`.
pub spec fn are_steps_within(steps: [Block], others: [Block]) -> Bool {
  every step in steps {
    any other in others {
      every pair in step.pairs { has_both_ends(other.pairs, pair) }
    }
  }
}

// The two have as many nodes of each priority on this side.
pub spec fn keep_as_many(side: Side, priorities: [Int]?, pairs: [Link], others: [Link]) -> Bool {
  every priority: Int {
    pairs.count(pair => priority_of(priorities, pair.end(side)) == priority)
      == others.count(pair => priority_of(priorities, pair.end(side)) == priority)
  }
}

// The pairs include every agreed pair that's a link.
pub spec fn Graph.has_agreed_links(self, agreed: [(Int, Int)], pairs: [Link]) -> Bool {
  every link in @links {
    if is_agreed(agreed, link) { pairs.has(link) }
  }
}
