// Why a pairing that has the most agreed pairs has them all, if any pairing does.

part of bipartite

// A pairing that has as many agreed pairs as one that has them all, has them all too.
proof fn as_many_are_all(graph: Graph, agreed: [(Int, Int)], pairs: [Link], other: [Link]) {
  require graph.is_pairing(pairs), graph.is_pairing(other), graph.has_agreed_links(agreed, other)
  require agreed_count(agreed, other) <= agreed_count(agreed, pairs)
  claim graph.has_agreed_links(agreed, pairs)

  pigeonhole(
    pairs.filter(pair => is_agreed(agreed, pair)),
    pair => pair,
    other.filter(pair => is_agreed(agreed, pair)),
  )
}

proof fn own_pairs_are_most(
  graph: Graph,
  pairs: [Link],
  agreed: [(Int, Int)],
  again: [Link],
  dropped: [Link],
) {
  require graph.is_largest(pairs), agreed == pairs.map(pair => (pair.left, pair.right))
  require graph.is_pairing(again),
    again.size == pairs.size,
    are_in_order(pairs),
    are_in_order(again)
  require agreed_count(agreed, pairs) <= agreed_count(agreed, again),
    are_dropped(agreed, again, dropped)
  claim again == pairs and dropped.size == 0

  as_many_are_all(graph, agreed, again, pairs)
  same_ascending(pairs.map(pair => pair.left), again.map(pair => pair.left))
}
