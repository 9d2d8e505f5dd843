// Ranks say which part or block each node is in, and the rest of a Structure is read off them.

part of bipartite

// The oversupplied part has rank 0, and the undersupplied part has the last rank. The blocks come
// between them, in dependency order. So no link leads from a left node to a higher right node.
type Ranks { left: List<u32>, right: List<u32>, last: u32 } where last > 0

// The rank of a node that hasn't been given one. It's past the last, so the check refuses it.
const unranked: u32 = 0xffff_ffff

fn Graph.rank_nodes(self, pairing: Pairing) -> Ranks {
  require @has_room_in(pairing.partners)
  proved require @is_largest(pairing.pairs)
  claim result.left.size == @left_count and result.right.size == @right_count
  claim @is_ranking(pairing.pairs, result) and result.has_no_gap()
  claim @can_spare_ends(result) and @can_use_level_links(result) and @has_whole_blocks(result)

  (needs, has_spare_link) = @needs(pairing)
  components = reach.components_of(needs)

  // An unpaired left node can take the partner of any node that it needs, which is then unpaired in
  // its turn. In the same way, a node with a spare link can give up its partner to one that needs
  // it.
  is_unpaired = pairing.partners.left.map(right => right == unpaired)
  is_oversupplied = reach.descendants(needs, components, is_unpaired)
  is_undersupplied = reach.ancestors(needs, components, has_spare_link)

  // The other nodes make up the blocks. A component comes after all those that it needs.
  var left_ranks = is_oversupplied.map(is_first => if is_first { u32(0) } else { unranked })
  var rank: u32 = 1
  for component in 0..components.count {
    invariant every left, other in left_ranks {
      other == unranked or 0 < other < rank or (other == 0 and is_oversupplied[left])
    }

    // Each rank so far went to the members of one component.
    invariant blocks_are_connected(needs, left_ranks, rank)

    members = components.members(component)
    if members.all(left => is_oversupplied[left] or is_undersupplied[left]) { continue }
    spec before = left_ranks
    for left in members {
      invariant every node, other in left_ranks {
        other == before[node] or (other == rank and members.has(u32(node)))
      }

      left_ranks[left] = rank
    }

    rank += 1
  }

  for left, is_last in is_undersupplied {
    if is_last { left_ranks[left] = rank }
  }

  right_ranks =
    pairing.partners.right.map(left => if left == unpaired { rank } else { left_ranks[left] })

  ranks = Ranks { left: left_ranks, right: right_ranks, last: rank }
  if not @check_ranks(pairing.pairs, ranks) { panic("the order of the blocks fails its check") }

  proof ends_can_be_spared(self, pairing.pairs, needs, is_unpaired, has_spare_link, ranks)
  proof level_links_are_usable(self, pairing.pairs, needs, ranks)
  proof blocks_are_whole(self, pairing.pairs, needs, ranks)
  ranks
}

// One left node needs another if it's linked to that one's partner. This also flags the left nodes
// that have a spare link, which is one to an unpaired node.
fn Graph.needs(self, pairing: Pairing) -> (directed.Graph, List<Bool>) {
  require @has_room_in(pairing.partners)
  claim result.0.node_count == @left_count and has_targets_below(result.0, @left_count)
  claim result.1.size == @left_count
  claim @are_needs(pairing.pairs, result.0) and @have_spare_links(pairing.pairs, result.1)

  var needs = directed.Graph.new(), has_spare_link = List.filled(@left_count, false)
  for left in 0..@left_count {
    invariant needs.first_edge(left) == needs.targets.size

    spec before = needs
    for right in @edges.successors(left) {
      invariant every to in needs.targets[before.targets.size..] {
        @can_take_partner(pairing.pairs, left, to)
      }

      partner = pairing.partners.right[right]
      if partner == unpaired { has_spare_link[left] = true } else { needs.add(partner) }
    }

    needs.end_node()
  }

  (needs, has_spare_link)
}

fn Graph.check_ranks(self, pairs: [Link], ranks: Ranks) -> Bool {
  require are_within(pairs, @left_count, @right_count)
  claim if result { @is_ranking(pairs, ranks) and ranks.has_no_gap() }

  if ranks.left.size != @left_count or ranks.right.size != @right_count { return false }

  var is_left_paired = List.filled(@left_count, false)
  var is_right_paired = List.filled(@right_count, false)
  for pair in pairs {
    invariant every left, is_paired in is_left_paired {
      if is_paired { pairs_left(pairs, left) }
    }

    invariant every right, is_paired in is_right_paired {
      if is_paired { pairs_right(pairs, right) }
    }

    if ranks.left[pair.left] != ranks.right[pair.right] { return false }
    is_left_paired[pair.left] = true
    is_right_paired[pair.right] = true
  }

  for left, rank in ranks.left {
    if rank > ranks.last or (rank > 0 and not is_left_paired[left]) { return false }
  }

  for right, rank in ranks.right {
    if rank != ranks.last and not is_right_paired[right] { return false }
  }

  @links.all(link => ranks.right[link.right] <= ranks.left[link.left]) and ranks.check_no_gap()
}

fn Ranks.check_no_gap(self) -> Bool {
  claim if result { @has_no_gap() }

  var is_used = List.filled(@last, false)
  for rank in @left {
    invariant every each in 0..@last {
      if is_used[each] {
        any other in @left { other == each }
      }
    }

    if rank < @last { is_used[rank] = true }
  }

  for rank in 1..@last {
    if not is_used[rank] { return false }
  }

  true
}

fn Ranks.is_block(self, rank: u32) -> Bool { 0 < rank < @last }

fn Ranks.place(self, rank: u32) -> Place {
  if @is_block(rank) {
    :block(rank - 1)
  } else if rank == 0 {
    :oversupplied
  } else {
    :undersupplied
  }
}

fn Ranks.nodes_at(self, rank: u32) -> Nodes {
  claim result.left.all(left => 0 <= left < @left.size)
  claim result.right.all(right => 0 <= right < @right.size)
  claim @lists_rank(result, rank)

  Nodes { left: positions_of(rank, @left), right: positions_of(rank, @right) }
}

fn positions_of(rank: u32, ranks: [u32]) -> List<Int> {
  claim result.all(node => 0 <= node < ranks.size)
  claim are_positions_of(rank, ranks, result)

  var nodes = List<Int>()
  for node, other in ranks {
    if other == rank { nodes.push(node) }
  }

  nodes
}

// These are exactly the nodes that have this rank.
spec fn Ranks.lists_rank(self, nodes: Nodes, rank: u32) -> Bool {
  are_positions_of(rank, @left, nodes.left) and are_positions_of(rank, @right, nodes.right)
}

spec fn are_positions_of(rank: u32, ranks: [u32], nodes: [Int]) -> Bool {
  is_ascending(nodes)
    and (every node in nodes { 0 <= node < ranks.size and ranks[node] == rank })
    and every node, other in ranks { other != rank or nodes.has(node) }
}

// Every node has a rank, no link leads up, and the ranks fit the pairs.
spec fn Graph.is_ranking(self, pairs: [Link], ranks: Ranks) -> Bool {
  ranks.left.size == @left_count
    and ranks.right.size == @right_count
    and (every link in @links { ranks.right[link.right] <= ranks.left[link.left] })
    and ranks.fits(pairs)
}

// Each pair is level. A left node can only be unpaired at the first rank, and a right node at the
// last.
spec fn Ranks.fits(self, pairs: [Link]) -> Bool {
  (every pair in pairs { is_level(pair, self) })
    and (every left, rank in @left { rank <= @last and (rank == 0 or pairs_left(pairs, left)) })
    and every right, rank in @right { rank == @last or pairs_right(pairs, right) }
}

spec fn is_level(link: Link, ranks: Ranks) -> Bool {
  0 <= link.left < ranks.left.size
    and 0 <= link.right < ranks.right.size
    and ranks.left[link.left] == ranks.right[link.right]
}

// Each edge leads from a left node to the partner of a node that it's linked to.
spec fn Graph.are_needs(self, pairs: [Link], needs: directed.Graph) -> Bool {
  needs.node_count == @left_count and every from in 0..needs.node_count {
    every to in needs.successors(from) { @can_take_partner(pairs, from, to) }
  }
}

spec fn Graph.can_take_partner(self, pairs: [Link], from: Int, to: Int) -> Bool {
  0 <= from < @left_count and any pair in pairs {
    pair.left == to and @links.has(Link { left: from, right: pair.right })
  }
}

spec fn Graph.have_spare_links(self, pairs: [Link], flags: [Bool]) -> Bool {
  every left, is_flagged in flags {
    if is_flagged {
      any link in @links { link.left == left and not pairs_right(pairs, link.right) }
    }
  }
}

// Some largest pairing leaves out any one left node of the first rank, or right node of the last.
spec fn Graph.can_spare_ends(self, ranks: Ranks) -> Bool {
  (every left, rank in ranks.left {
    if rank == 0 { @can_spare_left(left) }
  })
    and every right, rank in ranks.right {
      if rank == ranks.last { @can_spare_right(right) }
    }
}

spec fn Ranks.has_no_gap(self) -> Bool {
  every rank in 1..@last {
    any other in @left { other == rank }
  }
}

// The left nodes of each block all reach one another.
spec fn blocks_are_connected(needs: directed.Graph, ranks: [u32], last: u32) -> Bool {
  every from, rank in ranks {
    every to, other in ranks {
      if 0 < rank < last and rank == other { reaches(needs, from, to) }
    }
  }
}

spec fn Graph.can_use_level_links(self, ranks: Ranks) -> Bool {
  every link in @links {
    if is_level(link, ranks) { @can_use(link) }
  }
}

// A group that's always paired among itself has all of a block's left nodes, or none.
spec fn Graph.has_whole_blocks(self, ranks: Ranks) -> Bool {
  every group: Nodes {
    if @keeps_together(group) {
      every from, rank in ranks.left {
        every to, other in ranks.left {
          if 0 < rank < ranks.last and rank == other and group.left.has(from) { group.left.has(to) }
        }
      }
    }
  }
}
