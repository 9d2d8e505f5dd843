// The solving order of a settlement, which is the blocks of the graph that remains.

part of bipartite

// Returns the steps, and ranks that say which step each node is in. `places` are the ranks of the
// whole graph.
fn Graph.steps(self, pairing: Pairing, places: Ranks) -> (List<Block>, Ranks) {
  rest = @without_unpaired(pairing)
  ranks = rest.rank_nodes(pairing).in_order_of(places)
  if not rest.check_ranks(pairing.pairs, ranks) { panic("the order of the steps fails its check") }

  (rest.blocks(pairing.pairs, ranks), ranks)
}

// The unpaired nodes lose their links. They stay in the graph, so that no node's number changes,
// and they're all that its unbalanced parts hold.
fn Graph.without_unpaired(self, pairing: Pairing) -> Graph {
  require @has_room_in(pairing.partners)

  var links = List<(Int, Int)>()
  for Link { left, right } in @links {
    if pairing.partners.left[left] != unpaired and pairing.partners.right[right] != unpaired {
      links.push((left, right))
    }
  }

  Graph(@left_count, @right_count, links) catch _ { panic("the links were checked") }
}

// The same blocks, sorted by the ranks that their nodes have in `places`. The sort is stable, so if
// no link leads up in either ranking, none does in the result.
fn Ranks.in_order_of(self, places: Ranks) -> Ranks {
  var place_of = List.filled(@last, u32(0))
  for left, rank in @left {
    if @is_block(rank) { place_of[rank] = places.left[left] }
  }

  var order = List.filled_by(@last - 1, at => at + 1)
  order.sort_by_int(rank => place_of[rank])

  var moved = List.filled(@last, unranked)
  for at, rank in order { moved[rank] = u32(at + 1) }

  Ranks {
    left: @left.map(rank => if @is_block(rank) { moved[rank] } else { rank }),
    right: @right.map(rank => if @is_block(rank) { moved[rank] } else { rank }),
    last: @last,
  }
}
