// The structure behind a largest pairing, which is known as the Dulmage-Mendelsohn decomposition.

part of bipartite

// Whether a link is in every largest pairing, in some but not all, or in none.
pub type Usage = forced | optional | unusable

// Where a node belongs. That's the same in every largest pairing.
pub type Place =
  | oversupplied
  | block(Int)  // In the balanced part, in the block at this position.
  | undersupplied

// Nodes of the balanced part that every largest pairing pairs among themselves. No smaller group of
// them has that property.
pub data Block {
  // The pairs that hold the block's nodes, in order of their left nodes.
  pairs: List<Link>,

  // The positions of the other blocks that this one's left nodes have links to, in ascending order.
  // They all come before it.
  needs: List<Int>,
}

pub type Structure {
  pub readonly pairing: Pairing,

  // The usage of each of the graph's links, at that link's position.
  pub readonly usages: List<Usage>,

  // Too many left nodes: those that some largest pairing leaves out, and their neighbors.
  pub readonly oversupplied: Nodes,

  // Too few left nodes: the right nodes that some largest pairing leaves out, and their neighbors.
  pub readonly undersupplied: Nodes,

  // The balanced part, which is all the other nodes, in dependency order.
  pub readonly blocks: List<Block>,

  // One for each connected piece of the oversupplied part, and then of the undersupplied part.
  pub readonly shortages: List<Shortage>,

  ranks: Ranks,
}

// Finds a largest pairing, and explains it. The explanation takes about linear time.
pub fn Graph.structure(self) -> Structure {
  claim @is_largest(result.pairing.pairs)
  claim @is_cover(result.pairing.cover)
  claim result.pairing.cover.size() == result.pairing.pairs.size
  claim every shortage in result.shortages { @is_shortage(shortage) }

  pairing = @largest_pairing()
  ranks = @rank_nodes(pairing)
  blocks = @blocks(pairing.pairs, ranks)
  oversupplied = ranks.nodes_at(0)
  undersupplied = ranks.nodes_at(ranks.last)
  shortages = @shortages(:left, oversupplied.left, oversupplied.right)
    + @shortages(:right, undersupplied.right, undersupplied.left)

  Structure {
    pairing,
    usages: @links.map(link => usage_of(link, ranks, blocks)),
    oversupplied,
    undersupplied,
    blocks,
    shortages,
    ranks,
  }
}

pub fn Structure.place_of_left(self, left: Int) -> Place {
  require 0 <= left < @ranks.left.size

  @ranks.place(@ranks.left[left])
}

pub fn Structure.place_of_right(self, right: Int) -> Place {
  require 0 <= right < @ranks.right.size

  @ranks.place(@ranks.right[right])
}

// Every largest pairing stays within the parts and blocks. Inside one of those, any link can be
// chosen, and any can be avoided unless it's all that a block has.
fn usage_of(link: Link, ranks: Ranks, blocks: [Block]) -> Usage {
  rank = ranks.left[link.left]
  if rank != ranks.right[link.right] { return :unusable }
  if ranks.place(rank) is :block(at) and blocks[at].pairs.size == 1 { :forced } else { :optional }
}

fn Graph.blocks(self, pairs: [Link], ranks: Ranks) -> List<Block> {
  var blocks = List.filled(ranks.last - 1, Block { pairs: [], needs: [] })
  for pair in pairs {
    if ranks.place(ranks.left[pair.left]) is :block(at) { blocks[at].pairs.push(pair) }
  }

  for link in @links {
    :block(at) = ranks.place(ranks.left[link.left]) else continue
    :block(needed) = ranks.place(ranks.right[link.right]) else continue
    if needed != at { blocks[at].needs.push(needed) }
  }

  for edit block in blocks {
    block.needs.sort()
    block.needs.dedup()
  }

  blocks
}
