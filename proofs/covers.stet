// Why a cover limits the size of every pairing.

part of bipartite

// An `every` or an `any` over lists only covers those that code could hold, and a pairing is one.
proof fn pairing_is_short(graph: Graph, pairs: [Link]) {
  about graph.is_pairing(pairs)
  claim if graph.is_pairing(pairs) { pairs.size <= graph.left_count }

  if graph.is_pairing(pairs) {
    pigeonhole_in_range(pairs, pair => pair.left, 0, graph.left_count)
  }
}

// To count the nodes of both sides together, each gets a key: even on the left, odd on the right.
spec fn left_key(node: Int) -> Int { 2 * node }
spec fn right_key(node: Int) -> Int { 2 * node + 1 }

spec fn keys_cover(graph: Graph, keys: [Int]) -> Bool {
  every link in graph.links {
    keys.has(left_key(link.left)) or keys.has(right_key(link.right))
  }
}

// The node of a cover that a pair uses up.
spec fn used_key(keys: [Int], pair: Link) -> Int {
  if keys.has(left_key(pair.left)) { left_key(pair.left) } else { right_key(pair.right) }
}

// Each pair uses up a different node of the cover. So if there are as many pairs as nodes, every
// node is used.
proof fn pairs_use_up_cover(graph: Graph, pairs: [Link], keys: [Int]) {
  require graph.is_pairing(pairs), keys_cover(graph, keys)
  claim pairs.size <= keys.size
  claim if pairs.size == keys.size {
    every key in keys {
      any pair in pairs { used_key(keys, pair) == key }
    }
  }

  pigeonhole(pairs, pair => used_key(keys, pair), keys)
}

// If a cover is no larger than a pairing, it has exactly one node of each pair, and no others.
proof fn tight_cover(graph: Graph, pairs: [Link], keys: [Int]) {
  require graph.is_pairing(pairs), keys_cover(graph, keys), keys.size <= pairs.size
  claim every key in keys {
    any pair in pairs { left_key(pair.left) == key or right_key(pair.right) == key }
  }

  claim every pair in pairs {
    not (keys.has(left_key(pair.left)) and keys.has(right_key(pair.right)))
  }

  pairs_use_up_cover(graph, pairs, keys)
}

proof fn equal_cover_shows_largest(graph: Graph, pairs: [Link], cover: Nodes) {
  require graph.is_pairing(pairs), graph.is_cover(cover), cover.size() == pairs.size
  claim graph.is_largest(pairs)

  keys = cover.left.map(node => left_key(node)) + cover.right.map(node => right_key(node))
  prove every other: List<Link> {
    if graph.is_pairing(other) { other.size <= pairs.size }
  } by {
    pairs_use_up_cover(graph, other, keys)
  }
}
