// Ranks say which part or block each node is in, and the rest of a Structure is read off them.

part of bipartite

// The oversupplied part has rank 0, and the undersupplied part has the last rank. The blocks come
// between them, in dependency order. So no link leads from a left node to a higher right node.
type Ranks { left: List<u32>, right: List<u32>, last: u32 }

// The pairing has to be a largest one.
fn Graph.rank_nodes(self, pairing: Pairing) -> Ranks {
  // One left node needs another if it's linked to that one's partner.
  var has_spare_link = List.filled(@left_count, false)
  needs = directed.Graph.filled_by(@left_count, (edit edges, left) => {
    for right in @edges.successors(left) {
      partner = pairing.right_partners[right]
      if partner == unpaired { has_spare_link[left] = true } else { edges.add(partner) }
    }
  })

  // An unpaired left node can take the partner of any node that it needs, which is then unpaired in
  // its turn. In the same way, a node with a spare link can give up its partner to one that needs
  // it.
  is_oversupplied = needs.descendants(pairing.left_partners.map(right => right == unpaired))
  is_undersupplied = needs.ancestors(has_spare_link)

  // The other nodes make up the blocks. A component comes after all those that it needs.
  components = needs.strongly_connected_components()
  var left_ranks = List.filled(@left_count, u32(0)), rank: u32 = 1
  for component in 0..components.count {
    members = components.members(component)
    if is_oversupplied[members[0]] or is_undersupplied[members[0]] { continue }
    for left in members { left_ranks[left] = rank }
    rank += 1
  }

  for left, is_last in is_undersupplied {
    if is_last { left_ranks[left] = rank }
  }

  right_ranks =
    pairing.right_partners.map(left => if left == unpaired { rank } else { left_ranks[left] })
  Ranks { left: left_ranks, right: right_ranks, last: rank }
}

fn Ranks.is_block(self, rank: u32) -> Bool { 0 < rank < @last }

fn Ranks.place(self, rank: u32) -> Place {
  if @is_block(rank) {
    :block(rank - 1)
  } else if rank == 0 {
    :oversupplied
  } else {
    :undersupplied
  }
}

fn Ranks.nodes_at(self, rank: u32) -> Nodes {
  Nodes { left: positions_of(rank, @left), right: positions_of(rank, @right) }
}

fn positions_of(rank: u32, ranks: [u32]) -> List<Int> {
  var nodes = List<Int>()
  for node, other in ranks {
    if other == rank { nodes.push(node) }
  }

  nodes
}
