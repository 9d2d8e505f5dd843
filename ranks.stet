// Ranks say which part or block each node is in, and the rest of a Structure is read off them.

part of bipartite

// The oversupplied part has rank 0, and the undersupplied part has the last rank. The blocks come
// between them, in dependency order. So no link leads from a left node to a higher right node.
type Ranks { left: List<u32>, right: List<u32>, last: u32 } where last > 0

// The pairing has to be a largest one.
fn Graph.rank_nodes(self, pairing: Pairing) -> Ranks {
  claim @is_ranking(pairing.pairs, result)

  // One left node needs another if it's linked to that one's partner.
  var has_spare_link = List.filled(@left_count, false)
  needs = directed.Graph.filled_by(@left_count, (edit edges, left) => {
    for right in @edges.successors(left) {
      partner = pairing.partners.right[right]
      if partner == unpaired { has_spare_link[left] = true } else { edges.add(partner) }
    }
  })

  // An unpaired left node can take the partner of any node that it needs, which is then unpaired in
  // its turn. In the same way, a node with a spare link can give up its partner to one that needs
  // it.
  is_oversupplied = needs.descendants(pairing.partners.left.map(right => right == unpaired))
  is_undersupplied = needs.ancestors(has_spare_link)

  // The other nodes make up the blocks. A component comes after all those that it needs.
  components = reach.components_of(needs)
  var left_ranks = List.filled(@left_count, u32(0)), rank: u32 = 1
  for component in 0..components.count {
    members = components.members(component)
    if is_oversupplied[members[0]] or is_undersupplied[members[0]] { continue }
    for left in members { left_ranks[left] = rank }
    rank += 1
  }

  for left, is_last in is_undersupplied {
    if is_last { left_ranks[left] = rank }
  }

  right_ranks =
    pairing.partners.right.map(left => if left == unpaired { rank } else { left_ranks[left] })

  ranks = Ranks { left: left_ranks, right: right_ranks, last: rank }
  if not @check_ranks(pairing.pairs, ranks) { panic("the order of the blocks fails its check") }
  ranks
}

fn Graph.check_ranks(self, pairs: [Link], ranks: Ranks) -> Bool {
  claim if result { @is_ranking(pairs, ranks) }

  if ranks.left.size != @left_count or ranks.right.size != @right_count { return false }

  var is_left_paired = List.filled(@left_count, false)
  var is_right_paired = List.filled(@right_count, false)
  for pair in pairs {
    invariant every left, is_paired in is_left_paired {
      if is_paired { pairs_left(pairs, left) }
    }

    invariant every right, is_paired in is_right_paired {
      if is_paired { pairs_right(pairs, right) }
    }

    if ranks.left[pair.left] != ranks.right[pair.right] { return false }
    is_left_paired[pair.left] = true
    is_right_paired[pair.right] = true
  }

  for left, rank in ranks.left {
    if rank > ranks.last or (rank > 0 and not is_left_paired[left]) { return false }
  }

  for right, rank in ranks.right {
    if rank != ranks.last and not is_right_paired[right] { return false }
  }

  @links.all(link => ranks.right[link.right] <= ranks.left[link.left])
}

fn Ranks.is_block(self, rank: u32) -> Bool { 0 < rank < @last }

fn Ranks.place(self, rank: u32) -> Place {
  if @is_block(rank) {
    :block(rank - 1)
  } else if rank == 0 {
    :oversupplied
  } else {
    :undersupplied
  }
}

fn Ranks.nodes_at(self, rank: u32) -> Nodes {
  claim @lists_rank(result, rank)

  Nodes { left: positions_of(rank, @left), right: positions_of(rank, @right) }
}

fn positions_of(rank: u32, ranks: [u32]) -> List<Int> {
  claim are_positions_of(rank, ranks, result)

  var nodes = List<Int>()
  for node, other in ranks {
    invariant are_positions_of(rank, ranks[..node], nodes)

    if other == rank { nodes.push(node) }
  }

  nodes
}

// These are exactly the nodes that have this rank.
spec fn Ranks.lists_rank(self, nodes: Nodes, rank: u32) -> Bool {
  are_positions_of(rank, @left, nodes.left) and are_positions_of(rank, @right, nodes.right)
}

spec fn are_positions_of(rank: u32, ranks: [u32], nodes: [Int]) -> Bool {
  is_ascending(nodes)
    and (every node in nodes { 0 <= node < ranks.size and ranks[node] == rank })
    and every node, other in ranks { other != rank or nodes.has(node) }
}

// Every node has a rank, no link leads up, and the ranks fit the pairs.
spec fn Graph.is_ranking(self, pairs: [Link], ranks: Ranks) -> Bool {
  ranks.left.size == @left_count
    and ranks.right.size == @right_count
    and (every link in @links { ranks.right[link.right] <= ranks.left[link.left] })
    and ranks.fits(pairs)
}

// Each pair is level. A left node can only be unpaired at the first rank, and a right node at the
// last.
spec fn Ranks.fits(self, pairs: [Link]) -> Bool {
  (every pair in pairs { is_level(pair, self) })
    and (every left, rank in @left { rank <= @last and (rank == 0 or pairs_left(pairs, left)) })
    and every right, rank in @right { rank == @last or pairs_right(pairs, right) }
}

spec fn is_level(link: Link, ranks: Ranks) -> Bool {
  0 <= link.left < ranks.left.size
    and 0 <= link.right < ranks.right.size
    and ranks.left[link.left] == ranks.right[link.right]
}
