// The solving order of a settlement, which is the blocks of the graph that remains.

part of bipartite

// Returns the steps, and ranks that say which step each node is in. `places` are the ranks of the
// whole graph.
fn Graph.steps(self, pairing: Pairing, places: Ranks) -> (List<Block>, Ranks) {
  require @has_room_in(pairing.partners), places.left.size == @left_count

  rest = @without_unpaired(pairing)
  ranks = rest.rank_nodes(pairing).in_order_of(places)
  if not rest.check_ranks(pairing.pairs, ranks) { panic("the order of the steps fails its check") }

  (rest.blocks(pairing.pairs, ranks), ranks)
}

// The unpaired nodes lose their links. They stay in the graph, so that no node's number changes,
// and they're all that its unbalanced parts hold.
fn Graph.without_unpaired(self, pairing: Pairing) -> Graph {
  require @has_room_in(pairing.partners)
  claim result.left_count == @left_count and result.right_count == @right_count

  var links = List<(Int, Int)>()
  for Link { left, right } in @links {
    if pairing.partners.left[left] != unpaired and pairing.partners.right[right] != unpaired {
      links.push((left, right))
    }
  }

  Graph(@left_count, @right_count, links) catch _ { panic("the links were checked") }
}

// The same blocks, sorted by the ranks that their nodes have in `places`, and then by their own. So
// if no link leads up in either ranking, none does in the result.
fn Ranks.in_order_of(self, places: Ranks) -> Ranks {
  require places.left.size == @left.size
  claim result.left.size == @left.size and result.right.size == @right.size

  var order = List.filled(@last - 1, (u32(0), u32(0)))
  for left, rank in @left {
    if @is_block(rank) { order[rank - 1] = (places.left[left], rank) }
  }

  order.sort()

  var moved = List.filled(@last, unranked)
  for at, (_, rank) in order {
    edit slot = moved.get(rank) else panic("a sort keeps its items")
    slot = u32(at + 1)
  }

  Ranks {
    left: @left.map(rank => if @is_block(rank) { moved[rank] } else { rank }),
    right: @right.map(rank => if @is_block(rank) { moved[rank] } else { rank }),
    last: @last,
  }
}
