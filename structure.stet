// The structure behind a largest pairing, which is known as the Dulmage-Mendelsohn decomposition.

part of bipartite

// Whether a link is in every largest pairing, in some but not all, or in none.
pub type Usage = forced | optional | unusable

// Where a node belongs. That's the same in every largest pairing.
pub type Place =
  | oversupplied
  | block(Int)  // In the balanced part, in the block at this position.
  | undersupplied

// Nodes of the balanced part that every largest pairing pairs among themselves. No smaller group of
// them has that property.
pub data Block {
  // The pairs that hold the block's nodes, in order of their left nodes.
  pairs: List<Link>,

  // The positions of the other blocks that this one's left nodes have links to, in ascending order.
  // They all come before it.
  needs: List<Int>,
}

pub type Structure {
  pub readonly pairing: Pairing,

  // The usage of each of the graph's links, at that link's position.
  pub readonly usages: List<Usage>,

  // Too many left nodes: those that some largest pairing leaves out, and their neighbors.
  pub readonly oversupplied: Nodes,

  // Too few left nodes: the right nodes that some largest pairing leaves out, and their neighbors.
  pub readonly undersupplied: Nodes,

  // The balanced part, which is all the other nodes, in dependency order.
  pub readonly blocks: List<Block>,

  // One for each connected piece of the oversupplied part, and then of the undersupplied part.
  // Those of a part are in order of their first members.
  pub readonly shortages: List<Shortage>,

  levels: Levels,
}
  claim @levels.fits(@pairing.pairs) and are_blocks_of(@pairing.pairs, @levels, @blocks)
  claim @levels.lists_level(@oversupplied, 0) and @levels.lists_level(@undersupplied, @levels.last)

// Finds a largest pairing, and explains it. The explanation takes about linear time.
pub fn Graph.structure(self) -> Structure {
  claim terminates
  claim @is_sound(result.pairing)
  claim every shortage in result.shortages { @is_shortage(shortage) and @is_piece(shortage) }
  claim @lists_every_spare(:left, result.shortages) and @lists_every_spare(:right, result.shortages)
  claim are_apart(result.shortages) and are_listed_in_order(result.shortages)
  claim @is_in_dependency_order(result.blocks) and @has_exact_needs(result.blocks)
  claim every block in result.blocks {
    @is_block(block) and every pair in block.pairs { result.pairing.pairs.has(pair) }
  }

  claim every block in result.blocks { are_in_order(block.pairs) }
  claim result.usages.size == @links.size
  claim every at, link in @links { @has_usage(link, result.usages[at]) }
  claim @only_leaves_out(result.oversupplied.left, result.undersupplied.right)
  claim @is_unbalanced(:left, result.oversupplied.left, result.oversupplied.right)
  claim @is_unbalanced(:right, result.undersupplied.right, result.undersupplied.left)

  // Every node can be looked up.
  claim result.levels.left.size == @left_count and result.levels.right.size == @right_count
  claim every left in 0..@left_count { result.lists_left(result.place_of_left(left), left) }
  claim every right in 0..@right_count { result.lists_right(result.place_of_right(right), right) }

  // No equation mentions an unknown of a later step.
  claim every link in @links {
    not is_solved_before(result.place_of_left(link.left), result.place_of_right(link.right))
  }

  pairing = @largest_pairing()
  levels = @find_levels(pairing)
  blocks = @blocks(pairing.pairs, levels)
  oversupplied = levels.nodes_at(0)
  undersupplied = levels.nodes_at(levels.last)
  proof parts_are_exact(self, pairing.pairs, levels, oversupplied, undersupplied)
  shortages = @shortages(:left, oversupplied.left, oversupplied.right)
    + @shortages(:right, undersupplied.right, undersupplied.left)

  prove every at, block in blocks { @is_block(block) } by {
    block_is_right(self, pairing.pairs, levels, blocks, at)
  }

  prove every link in @links { @has_usage(link, usage_of(link, levels, blocks)) } by {
    usage_is_right(self, pairing.pairs, levels, blocks, link)
  }

  Structure {
    pairing,
    usages: @links.map(link => usage_of(link, levels, blocks)),
    oversupplied,
    undersupplied,
    blocks,
    shortages,
    levels,
  }
}

pub fn Structure.place_of_left(self, left: Int) -> Place {
  require 0 <= left < @levels.left.size
  claim every place: Place { @lists_left(place, left) == (place == result) }

  @levels.place(@levels.left[left])
}

pub fn Structure.place_of_right(self, right: Int) -> Place {
  require 0 <= right < @levels.right.size
  claim every place: Place { @lists_right(place, right) == (place == result) }

  @levels.place(@levels.right[right])
}

// Every largest pairing stays within the parts and blocks. Inside one of those, any link can be
// chosen, and any can be avoided unless it's all that a block has.
fn usage_of(link: Link, levels: Levels, blocks: [Block]) -> Usage {
  require 0 <= link.left < levels.left.size, 0 <= link.right < levels.right.size
  require blocks.size == levels.last - 1

  level = levels.left[link.left]
  if level != levels.right[link.right] { return :unusable }
  if levels.place(level) is :block(at) and blocks[at].pairs.size == 1 { :forced } else { :optional }
}

fn Graph.blocks(self, pairs: [Link], levels: Levels) -> List<Block> {
  require levels.left.size == @left_count, levels.right.size == @right_count
  require are_within(pairs, @left_count, @right_count)
  proved require @are_levels(pairs, levels), @is_pairing(pairs), are_in_order(pairs)
  claim result.size == levels.last - 1
  claim every block in result { are_in_order(block.pairs) }
  claim are_blocks_of(pairs, levels, result)
  claim @is_in_dependency_order(result) and @has_exact_needs(result)

  var blocks = List.filled(levels.last - 1, Block { pairs: [], needs: [] })
  for done, pair in pairs {
    invariant are_blocks_of(pairs[..done], levels, blocks)

    if levels.place(levels.left[pair.left]) is :block(at) { blocks[at].pairs.push(pair) }
  }

  for done, link in @links {
    invariant every at, block in blocks { are_needs_of(@links[..done], levels, at, block.needs) }

    :block(at) = levels.place(levels.left[link.left]) else continue
    :block(needed) = levels.place(levels.right[link.right]) else continue
    if needed != at { blocks[at].needs.push(needed) }
  }

  for edit block in blocks {
    invariant every at in 0..blocks.size { are_needs_of(@links, levels, at, blocks[at].needs) }

    block.needs.sort()
    block.needs.dedup()
  }

  proof needs_follow_from_levels(self, pairs, levels, blocks)
  blocks
}

// A forced link is in every largest pairing, an optional one is in some but not all, and an
// unusable one is in none.
pub spec fn Graph.has_usage(self, link: Link, usage: Usage) -> Bool {
  match usage {
    :forced => not @can_avoid(link)
    :optional => @can_use(link) and @can_avoid(link)
    :unusable => not @can_use(link)
  }
}

// Every largest pairing pairs the block's nodes among themselves, and no smaller group of them.
pub spec fn Graph.is_block(self, block: Block) -> Bool {
  block.pairs.size > 0
    and @is_pairing(block.pairs)
    and (every link in @links {
      if @can_use(link) {
        pairs_left(block.pairs, link.left) == pairs_right(block.pairs, link.right)
      }
    })
    and every group: Nodes {
      if @keeps_together(group) {
        every pair in block.pairs {
          group.left.has(pair.left) == group.left.has(block.pairs[0].left)
        }
      }
    }
}

// Every largest pairing pairs all the nodes but these.
pub spec fn Graph.only_leaves_out(self, lefts: [Int], rights: [Int]) -> Bool {
  every pairs: List<Link> {
    if @is_largest(pairs) {
      (every left in 0..@left_count { lefts.has(left) or pairs_left(pairs, left) })
        and every right in 0..@right_count { rights.has(right) or pairs_right(pairs, right) }
    }
  }
}

// The part or the block at this place has this node.
pub spec fn Structure.lists_left(self, place: Place, left: Int) -> Bool {
  match place {
    :oversupplied => @oversupplied.left.has(left)
    :block(at) => 0 <= at < @blocks.size and pairs_left(@blocks[at].pairs, left)
    :undersupplied => @undersupplied.left.has(left)
  }
}

pub spec fn Structure.lists_right(self, place: Place, right: Int) -> Bool {
  match place {
    :oversupplied => @oversupplied.right.has(right)
    :block(at) => 0 <= at < @blocks.size and pairs_right(@blocks[at].pairs, right)
    :undersupplied => @undersupplied.right.has(right)
  }
}

// The oversupplied part comes first, then the blocks in order, and the undersupplied part last.
pub spec fn is_solved_before(place: Place, other: Place) -> Bool {
  match place {
    :oversupplied => other != :oversupplied
    :block(at) => other == :undersupplied or (other is :block(later) and at < later)
    :undersupplied => false
  }
}

// No block's left node has a link to a later block's right node, and no block says that it does.
pub spec fn Graph.is_in_dependency_order(self, blocks: [Block]) -> Bool {
  needs_come_first(blocks) and every link in @links {
    every later in 0..blocks.size {
      every at in 0..later {
        not (pairs_left(blocks[at].pairs, link.left)
          and pairs_right(blocks[later].pairs, link.right))
      }
    }
  }
}

// Each block lists exactly the other blocks that its left nodes have links to, in ascending order.
pub spec fn Graph.has_exact_needs(self, blocks: [Block]) -> Bool {
  every at, block in blocks {
    is_ascending(block.needs) and every other in 0..blocks.size {
      block.needs.has(other) == (other != at and @has_link_between(block, blocks[other]))
    }
  }
}

pub spec fn Graph.has_link_between(self, from: Block, to: Block) -> Bool {
  any link in @links {
    pairs_left(from.pairs, link.left) and pairs_right(to.pairs, link.right)
  }
}

spec fn needs_come_first(blocks: [Block]) -> Bool {
  every at, block in blocks {
    every needed in block.needs { 0 <= needed < at }
  }
}

// Each block has exactly the pairs of its level.
spec fn are_blocks_of(pairs: [Link], levels: Levels, blocks: [Block]) -> Bool {
  blocks.size == levels.last - 1
    and (every at, block in blocks {
      block.pairs.all_distinct(pair => pair.left) and every pair in block.pairs {
        pairs.has(pair) and is_level(pair, levels) and levels.left[pair.left] == at + 1
      }
    })
    and every pair in pairs {
      if is_level(pair, levels) and 0 < levels.left[pair.left] < levels.last {
        blocks[levels.left[pair.left] - 1].pairs.has(pair)
      }
    }
}

// These are the earlier blocks that the links lead to from the block at `at`.
spec fn are_needs_of(links: [Link], levels: Levels, at: Int, needs: [Int]) -> Bool {
  (every needed in needs {
    0 <= needed < at and any link in links { leads_between(link, levels, at + 1, needed + 1) }
  })
    and every link in links {
      if levels.left.get(link.left) is some(from) and levels.right.get(link.right) is some(to) {
        if from == at + 1 and 0 < to < from { needs.has(to - 1) }
      }
    }
}

spec fn leads_between(link: Link, levels: Levels, from: Int, to: Int) -> Bool {
  0 <= link.left < levels.left.size
    and 0 <= link.right < levels.right.size
    and levels.left[link.left] == from
    and levels.right[link.right] == to
}
