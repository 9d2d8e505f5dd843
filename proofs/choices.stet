// Why rivals show that no pairing does better by priority, and which pairings do as well.

part of bipartite

spec fn has_rival_from(priorities: [Int]?, rivals: [u32], least: Int, node: Int) -> Bool {
  0 <= node < rivals.size
    and rivals[node] != nobody
    and priority_of(priorities, rivals[node]) >= least
}

// The paired node that a pair of another pairing uses up. If its own node has a high enough rival,
// that's the holder of its partner, and otherwise it's the node itself.
spec fn used_node(
  side: Side,
  priorities: [Int]?,
  partners: Partners,
  rivals: [u32],
  least: Int,
  pair: Link,
) -> Int {
  if has_rival_from(priorities, rivals, least, pair.end(side)) {
    partners.right.get(pair.end(side.other())) else unpaired
  } else {
    pair.end(side)
  }
}

// At or above any priority, each pair of another pairing uses up a different paired node. So if it
// has as many there, it uses them all.
proof fn high_nodes_are_used_up(
  graph: Graph,
  side: Side,
  priorities: [Int]?,
  pairs: [Link],
  partners: Partners,
  rivals: [u32],
  other: [Link],
  least: Int,
) {
  require graph.has_partners(side, pairs, partners), graph.is_pairing(other)
  require graph.are_rivals(side, priorities, :unbroken, partners, rivals)
  claim count_from(side, priorities, least, other) <= count_from(side, priorities, least, pairs)
  claim if count_from(side, priorities, least, other)
      == count_from(side, priorities, least, pairs) {
    every node, partner in partners.left {
      if partner != unpaired and priority_of(priorities, node) >= least {
        any user in other {
          priority_of(priorities, user.end(side)) >= least
            and used_node(side, priorities, partners, rivals, least, user) == node
        }
      }
    }
  }

  users = other.filter(pair => priority_of(priorities, pair.end(side)) >= least)
  high = pairs.filter(pair => priority_of(priorities, pair.end(side)) >= least)
  nodes = high.map(pair => pair.end(side))
  prove every node, partner in partners.left {
    if partner != unpaired and priority_of(priorities, node) >= least { nodes.has(node) }
  }

  prove every neighbor, holder in partners.right {
    holder == unpaired or (holder < partners.left.size and partners.left[holder] == neighbor)
  }

  pigeonhole(users, pair => used_node(side, priorities, partners, rivals, least, pair), nodes)
}

proof fn rivals_show_none_does_better(
  graph: Graph,
  side: Side,
  priorities: [Int]?,
  ties: Ties,
  pairs: [Link],
  partners: Partners,
  rivals: [u32],
) {
  require graph.has_partners(side, pairs, partners)
  require graph.are_rivals(side, priorities, ties, partners, rivals)
  claim graph.favors_side(side, priorities, pairs)

  prove every other: List<Link> {
    every least: Int {
      if graph.is_pairing(other) {
        count_from(side, priorities, least, other) <= count_from(side, priorities, least, pairs)
      }
    }
  } by {
    high_nodes_are_used_up(graph, side, priorities, pairs, partners, rivals, other, least)
  }
}

// A needed node can only be used up by itself, and one that isn't below its rival by whoever takes
// over its partner.
proof fn as_good_stays_in_leeway(graph: Graph, pairs: [Link], leeway: Leeway) {
  spec side = leeway.side
  spec priorities = leeway.priorities

  require graph.has_partners(side, pairs, leeway.partners)
  require graph.are_rivals(side, priorities, :unbroken, leeway.partners, leeway.weakest)
  require has_one_each(priorities, graph.near_count(side))

  claim every other: List<Link> {
    if graph.is_pairing(other) and does_as_well(side, priorities, other, pairs) {
      leeway.has(other)
    }
  } by {
    Leeway { partners, weakest: rivals, .. } = leeway
    prove every node in 0..rivals.size {
      if leeway.needs(node) { is_paired(other, side, node) }
    } by {
      least = priority_of(priorities, node)
      high_nodes_are_used_up(graph, side, priorities, pairs, partners, rivals, other, least)
    }

    prove every pair in other { leeway.allows(pair) } by {
      holder = partners.right[pair.end(side.other())]
      if holder < rivals.size and rivals[holder] != nobody {
        least = priority_of(priorities, rivals[holder])
        high_nodes_are_used_up(graph, side, priorities, pairs, partners, rivals, other, least)
      }
    }
  }
}

// Two pairings that both favor the priorities have as many nodes of each.
proof fn as_many_of_each(side: Side, priorities: [Int]?, pairs: [Link], others: [Link]) {
  require does_as_well(side, priorities, pairs, others),
    does_as_well(side, priorities, others, pairs)
  require every node: Int { priority_of(priorities, node) <= Int.max_value() }
  claim keep_as_many(side, priorities, pairs, others)

  prove every priority: Int {
    pairs.count(pair => priority_of(priorities, pair.end(side)) == priority)
      == others.count(pair => priority_of(priorities, pair.end(side)) == priority)
  } by {
    counts_differ_by_one_priority(side, priorities, priority, pairs)

    // The same goes for the other pairing.
    counts_differ_by_one_priority(side, priorities, priority, others)
  }
}

proof fn counts_differ_by_one_priority(
  side: Side,
  priorities: [Int]?,
  priority: Int,
  pairs: [Link],
) {
  claim pairs.count(pair => priority_of(priorities, pair.end(side)) == priority)
    == count_from(side, priorities, priority, pairs)
      - count_from(side, priorities, priority + 1, pairs)
}

// The pairs favor the priorities, so whatever is as good as they are was among the first choices.
// That includes the pairs themselves.
proof fn narrowing_keeps_rules(
  graph: Graph,
  priorities: Priorities,
  agreed: [(Int, Int)],
  by_priority: Choices,
  by_agreement: Choices,
  pairs: List<Link>,
) {
  spec lefts = priorities.left
  spec rights = priorities.right

  require graph.is_largest(pairs), graph.favors_priorities(lefts, rights, pairs)
  require graph.has_all_as_good(priorities, by_priority)
  require by_priority.has_most_agreed_in(agreed, by_agreement)
  require by_agreement.is_first(agreed, pairs)

  claim graph.keeps_most_for_its_priorities(agreed, lefts, rights, pairs)
  claim graph.keeps_lowest_numbers(agreed, lefts, rights, pairs)

  prove every other: List<Link> {
    if graph.is_as_good(lefts, rights, other, pairs) { by_priority.has(other) }
  } by {
    prove graph.is_as_good(lefts, rights, other, by_priority.example.pairs)
  }

  prove graph.is_as_good(lefts, rights, pairs, pairs)
  prove by_agreement.has(pairs)
}
