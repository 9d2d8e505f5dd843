// Why each connected piece of an unbalanced part is a shortage.

part of bipartite

proof fn piece_is_shortage(
  graph: Graph,
  side: Side,
  members: [Int],
  neighbors: [Int],
  roots: [Int],
  root: Int,
  piece: Shortage,
) {
  require graph.is_unbalanced(side, members, neighbors), graph.uses_up(side, members, neighbors)
  require graph.are_roots(side, graph.links, roots), members.has(root), roots[root] == root
  require piece.side == side, has_root(members, 0, roots, root, piece.members)
  require has_root(neighbors, graph.near_count(side), roots, root, piece.neighbors)
  claim graph.is_shortage(piece) and graph.is_piece(piece)

  prove every link in graph.links {
    if members.has(link.end(side)) {
      graph.is_neighbor(side, members, link.end(side.other()))
        and neighbors.has(link.end(side.other()))
    }
  }

  prove every link in graph.links {
    if members.has(link.end(side)) {
      piece.members.has(link.end(side)) == piece.neighbors.has(link.end(side.other()))
    }
  }

  prove graph.uses_up(side, piece.members, piece.neighbors)
  prove every pairs: List<Link> {
    if graph.is_largest(pairs) and (every pair in pairs { pair.end(side) != root }) {
      piece.neighbors.size < piece.members.size
    }
  } by {
    neighbors_are_fewer(graph, piece, pairs, root)
  }
}

// A pairing gives each neighbor a different member, and still leaves one out.
proof fn neighbors_are_fewer(graph: Graph, piece: Shortage, pairs: List<Link>, spare: Int) {
  spec side = piece.side

  require graph.is_largest(pairs), graph.uses_up(side, piece.members, piece.neighbors)
  require is_ascending(piece.neighbors), piece.members.has(spare)
  require every pair in pairs { pair.end(side) != spare }

  claim piece.neighbors.size < piece.members.size

  inside = pairs.filter(pair => piece.members.has(pair.end(side)))
  pigeonhole(piece.neighbors, node => node, inside.map(pair => pair.end(side.other())))
  pigeonhole(inside, pair => pair.end(side), piece.members)
}

// The two pieces that a member's link joins both get the lower of their roots.
proof fn union_keeps_roots(graph: Graph, side: Side, at: Int, before: [Int], after: [Int]) {
  require 0 <= at < graph.links.size, graph.are_roots(side, graph.links[..at], before)

  spec link = graph.links[at]
  spec near = before[link.end(side)]
  spec far = before[graph.near_count(side) + link.end(side.other())]

  require graph.can_spare(side, link.end(side)), after.size == before.size
  require every node, root in before {
    after[node] == if root == near or root == far { min(near, far) } else { root }
  }

  claim graph.are_roots(side, graph.links[..at + 1], after)
}
