// The Hopcroft-Karp search for a largest pairing.
//
// An alternating path starts at an unpaired left node, goes right along any link, comes back along
// a pair, and so on. If it reaches an unpaired right node, then swapping its pairs for its other
// links makes one more pair. Each round measures how deep the right nodes are along such paths, and
// then swaps along as many of the shortest paths as it can. That leaves only longer paths, so there
// are O(sqrt(nodes)) rounds, and each looks at a link at most twice.
//
// The textbook's round stops at the nearest unpaired right node. Here it goes on to those further
// away, each by a shortest path to it. That keeps the bound, and takes far fewer rounds.

import graph as directed

// The partner of a node that has none.
pub const unpaired: u32 = 0xffff_ffff

// The depth of a right node that no path reaches, or that this round has already tried.
const unreached: u32 = 0xffff_ffff

// The partner of each left node, and of each right node.
pub data Partners { left: List<u32>, right: List<u32> }

pub data Found {
  partners: Partners,

  // Whether an alternating path still reaches each right node. All that it reaches are paired.
  is_right_reached: List<Bool>,
}

// A left node on the path that's being tried, and the position of its next edge to try.
type Step { left: u32, next_edge: u32 }

type Search {
  partners: Partners,

  // For each right node, the number of pairs on the shortest alternating path to it.
  depths: List<u32>,

  // These are scratch space. The path is a list and not a recursion, as it can pass every node.
  queue: List<u32> = [],
  path: List<Step> = [],
}

// Grows a pairing into a largest one. An edge leads from a left node's number to a right node's.
pub fn search(edges: directed.Graph, take partners: Partners) -> Found {
  var starts = List<u32>()
  for left, right in partners.left {
    if right == unpaired { starts.push(u32(left)) }
  }

  var state = Search { depths: List.filled(partners.right.size, unreached), partners }
  while state.measure_depths(edges, starts) {
    starts.retain(start => not state.pair_up(edges, start))
  }

  Found {
    is_right_reached: state.depths.map(depth => depth != unreached),
    partners: take state.partners,
  }
}

// Searches breadth first from the unpaired left nodes, and returns whether that reached an unpaired
// right node.
fn Search.measure_depths(edit self, edges: directed.Graph, starts: [u32]) -> Bool {
  @depths.fill(unreached)
  @queue.clear()
  @queue.extend(starts)

  var can_grow = false, depth: u32 = 0, layer_start = 0
  while layer_start < @queue.size {
    layer_end = @queue.size
    for at in layer_start..layer_end {
      for right in edges.successors(@queue[at]) {
        if @depths[right] != unreached { continue }
        @depths[right] = depth
        partner = @partners.right[right]
        if partner == unpaired { can_grow = true } else { @queue.push(partner) }
      }
    }

    layer_start = layer_end
    depth += 1
  }

  can_grow
}

// Searches depth first for a path from `start` that goes one deeper at each step, and ends at an
// unpaired right node. If there is one, this swaps along it and returns true.
fn Search.pair_up(edit self, edges: directed.Graph, start: u32) -> Bool {
  @path.clear()
  @path.push(Step { left: start, next_edge: u32(edges.first_edge(start)) })
  while not @path.is_empty() {
    depth = @path.size - 1
    step = @path[depth]
    untried = edges.targets[step.next_edge..edges.first_edge(step.left + 1)]
    skipped = untried.find_where(right => @depths[right] == depth) else {
      _ = @path.pop()
      continue
    }

    right = untried[skipped]
    @path[depth].next_edge += u32(skipped + 1)
    @depths[right] = unreached

    partner = @partners.right[right]
    if partner == unpaired {
      @swap_along_path(edges)
      return true
    }

    @path.push(Step { left: partner, next_edge: u32(edges.first_edge(partner)) })
  }

  false
}

// Pairs each left node on the path with the right node that it tried last.
fn Search.swap_along_path(edit self, edges: directed.Graph) {
  for step in @path {
    right = edges.targets[step.next_edge - 1]
    @partners.left[step.left] = right
    @partners.right[right] = step.left
  }
}
