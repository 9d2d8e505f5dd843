// The solving order of a settlement, which is the blocks of the graph that remains.

part of bipartite

// Returns the steps, and levels that say which step each node is in. `places` are the levels of the
// whole graph.
fn Graph.steps(self, pairing: Pairing, places: Levels) -> (List<Block>, Levels) {
  require @has_room_in(pairing.partners), places.left.size == @left_count
  proved require @is_largest(pairing.pairs), are_in_order(pairing.pairs)
  claim result.1.left.size == @left_count and result.1.right.size == @right_count
  claim result.1.fits(pairing.pairs) and result.1.has_blocks_for(pairing.pairs)
  claim are_blocks_of(pairing.pairs, result.1, result.0) and are_in_order_of(places, result.0)
  claim any rest: Graph { @leaves(pairing.pairs, rest) and rest.has_blocks(result.0) }

  rest = @without_unpaired(pairing)

  // The pairs all remain, so there's no need to search again.
  proof largest_in_rest(self, pairing.pairs, rest)
  unsorted = rest.find_levels(pairing)
  proof pairs_are_in_blocks(self, pairing.pairs, rest, unsorted)
  levels = unsorted.in_order_of(places)
  if not rest.check_levels(pairing.pairs, levels) or not levels.check_order(places) {
    panic("the order of the steps fails its check")
  }

  steps = rest.blocks(pairing.pairs, levels)
  prove every at, step in steps { rest.is_block(step) } by {
    block_is_right(rest, pairing.pairs, levels, steps, at)
  }

  (steps, levels)
}

// The unpaired nodes lose their links. They stay in the graph, so that no node's number changes,
// and they're all that its unbalanced parts hold.
fn Graph.without_unpaired(self, pairing: Pairing) -> Graph {
  require @has_room_in(pairing.partners)
  claim result.left_count == @left_count and result.right_count == @right_count
  claim @leaves(pairing.pairs, result)

  var links = List<(Int, Int)>()
  for done, Link { left, right } in @links {
    invariant every link in links {
      @links.has(Link { left: link.0, right: link.1 })
        and pairs_left(pairing.pairs, link.0)
        and pairs_right(pairing.pairs, link.1)
    }

    invariant every link in @links[..done] {
      if has_both_ends(pairing.pairs, link) { links.has((link.left, link.right)) }
    }

    if pairing.partners.left[left] != unpaired and pairing.partners.right[right] != unpaired {
      links.push((left, right))
    }
  }

  Graph(@left_count, @right_count, links) catch _ { panic("the links were checked") }
}

// The same blocks, sorted by the levels that their nodes have in `places`, and then by their own.
// So if no link leads up in either of the two, none does in the result.
fn Levels.in_order_of(self, places: Levels) -> Levels {
  require places.left.size == @left.size
  claim result.left.size == @left.size and result.right.size == @right.size
  claim result.last == @last
  claim every left, level in @left { result.is_block(result.left[left]) == @is_block(level) }
  claim every left, level in @left {
    every other, other_level in @left {
      if result.left[left] == result.left[other] { level == other_level }
    }
  }

  var order = List.filled(@last - 1, (u32(0), u32(0)))
  for left, level in @left {
    invariant every done in @left[..left] {
      if @is_block(done) { order[done - 1].1 == done }
    }

    if @is_block(level) { order[level - 1] = (places.left[left], level) }
  }

  order.sort()

  var moved = List.filled(@last, no_level)
  for at, (_, level) in order {
    invariant every each, to in moved {
      to == no_level or (0 < to <= at and order[to - 1].1 == each)
    }

    invariant every done in order[..at] { done.1 < moved.size and moved[done.1] != no_level }

    edit slot = moved.get(level) else panic("a sort keeps its items")
    slot = u32(at + 1)
  }

  Levels {
    left: @left.map(level => if @is_block(level) { moved[level] } else { level }),
    right: @right.map(level => if @is_block(level) { moved[level] } else { level }),
    last: @last,
  }
}

// Checks that each block is within one of the places, and that those are in order.
fn Levels.check_order(self, places: Levels) -> Bool {
  require places.left.size == @left.size
  claim if result {
    every left, level in @left {
      every other, later in @left {
        if 0 < level < later < @last { places.left[left] <= places.left[other] }
      }
    }
  }

  var place_of = List.filled(@last - 1, u32(0))
  for left, level in @left {
    if @is_block(level) { place_of[level - 1] = places.left[left] }
  }

  for left, level in @left {
    if @is_block(level) and place_of[level - 1] != places.left[left] { return false }
  }

  place_of.is_sorted()
}

// `rest` has the same nodes, and exactly the links whose ends are both paired.
pub spec fn Graph.leaves(self, pairs: [Link], rest: Graph) -> Bool {
  rest.left_count == @left_count
    and rest.right_count == @right_count
    and (every link in rest.links { @links.has(link) and has_both_ends(pairs, link) })
    and every link in @links {
      if has_both_ends(pairs, link) { rest.links.has(link) }
    }
}

// These are blocks of the graph, in dependency order, and each lists what it needs.
pub spec fn Graph.has_blocks(self, blocks: [Block]) -> Bool {
  @is_in_dependency_order(blocks)
    and @has_exact_needs(blocks)
    and every block in blocks { @is_block(block) and are_in_order(block.pairs) }
}

// The steps from the oversupplied part come first, and those from the undersupplied part last.
pub spec fn Graph.has_parts_in_order(self, steps: [Block]) -> Bool {
  every later in 0..steps.size {
    every at in 0..later {
      every first in steps[at].pairs {
        every second in steps[later].pairs {
          (@can_spare_left(first.left) or not @can_spare_left(second.left))
            and (@can_spare_right(second.right) or not @can_spare_right(first.right))
        }
      }
    }
  }
}

spec fn are_in_order_of(places: Levels, steps: [Block]) -> Bool {
  every later in 0..steps.size {
    every at in 0..later {
      every first in steps[at].pairs {
        every second in steps[later].pairs {
          0 <= first.left < places.left.size
            and 0 <= second.left < places.left.size
            and places.left[first.left] <= places.left[second.left]
        }
      }
    }
  }
}

spec fn Levels.has_blocks_for(self, pairs: [Link]) -> Bool {
  every pair in pairs { is_level(pair, self) and 0 < @left[pair.left] < @last }
}
