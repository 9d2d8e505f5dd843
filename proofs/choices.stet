// Why narrowing the choices loses no pairing that the rules prefer.

part of bipartite

// An essential node can only be used up by itself, and one that isn't below its threshold by
// whoever takes over its partner.
proof fn as_good_stays_in_leeway(graph: Graph, pairs: [Link], leeway: Leeway) {
  spec side = leeway.side
  spec priorities = leeway.priorities

  require graph.has_partners(side, pairs, leeway.partners)
  require graph.are_thresholds(side, priorities, :unbroken, leeway.partners, leeway.weakest)
  require has_one_each(priorities, graph.near_count(side))

  claim every other: List<Link> {
    if graph.is_pairing(other) and does_as_well(side, priorities, other, pairs) {
      leeway.has(other)
    }
  } by {
    Leeway { partners, weakest: thresholds, .. } = leeway
    prove every node in 0..thresholds.size {
      if leeway.is_essential(node) { is_paired(other, side, node) }
    } by {
      least = priority_of(priorities, node)
      high_nodes_are_used_up(graph, side, priorities, pairs, partners, thresholds, other, least)
    }

    prove every pair in other { leeway.allows(pair) } by {
      holder = partners.right[pair.end(side.other())]
      if holder < thresholds.size and thresholds[holder] != nobody {
        least = priority_of(priorities, thresholds[holder])
        high_nodes_are_used_up(graph, side, priorities, pairs, partners, thresholds, other, least)
      }
    }
  }
}

// A pairing that was chosen by narrowing follows the last two rules among all the graph's pairings.
proof fn narrowing_keeps_rules(
  graph: Graph,
  priorities: Priorities,
  agreed: [(Int, Int)],
  by_priority: Choices,
  by_agreement: Choices,
  pairs: List<Link>,
) {
  spec lefts = priorities.left
  spec rights = priorities.right

  require graph.is_largest(pairs), graph.favors_priorities(lefts, rights, pairs)
  require graph.has_all_as_good(priorities, by_priority)
  require by_priority.has_most_agreed_in(agreed, by_agreement)
  require by_agreement.is_first(agreed, pairs)

  claim graph.keeps_most_for_its_priorities(agreed, lefts, rights, pairs)
  claim graph.keeps_lowest_numbers(agreed, lefts, rights, pairs)

  // The pairs favor the priorities, so whatever is as good as they are was among the first choices.
  prove every other: List<Link> {
    if graph.is_as_good(lefts, rights, other, pairs) { by_priority.has(other) }
  } by {
    prove graph.is_as_good(lefts, rights, other, by_priority.example.pairs)
  }

  // That includes the pairs themselves. They have the most agreed pairs, so they're still a choice.
  prove by_agreement.has(pairs)
}
