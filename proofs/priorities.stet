// Why two pairings that favor the same priorities keep as many nodes of each.

part of bipartite

// Two pairings that both favor the priorities have as many nodes of each.
proof fn as_many_of_each(side: Side, priorities: [Int]?, pairs: [Link], others: [Link]) {
  require does_as_well(side, priorities, pairs, others),
    does_as_well(side, priorities, others, pairs)
  require every node: Int { priority_of(priorities, node) <= Int.max_value() }
  claim keep_as_many(side, priorities, pairs, others)

  prove every priority: Int {
    pairs.count(pair => priority_of(priorities, pair.end(side)) == priority)
      == others.count(pair => priority_of(priorities, pair.end(side)) == priority)
  } by {
    // The count at one priority is the difference of two counts from a priority up.
    counts_differ_by_one_priority(side, priorities, priority, pairs)

    // The same goes for the other pairing.
    counts_differ_by_one_priority(side, priorities, priority, others)
  }
}

proof fn counts_differ_by_one_priority(
  side: Side,
  priorities: [Int]?,
  priority: Int,
  pairs: [Link],
) {
  claim pairs.count(pair => priority_of(priorities, pair.end(side)) == priority)
    == count_from(side, priorities, priority, pairs)
      - count_from(side, priorities, priority + 1, pairs)
}
