// The Hopcroft-Karp search for a largest pairing.
//
// An alternating path starts at an unpaired left node, goes right along any link, comes back along
// a pair, and so on. If it reaches an unpaired right node, then swapping its pairs for its other
// links makes one more pair. Each round measures how deep the right nodes are along such paths, and
// then swaps along as many of the shortest paths as it can. That leaves only longer paths, so there
// are O(sqrt(nodes)) rounds, and each looks at a link at most twice.
//
// The textbook's round stops at the nearest unpaired right node. Here it goes on to those further
// away, each by a shortest path to it. That keeps the bound, and takes far fewer rounds.

import graph as directed
import ./reach { has_targets_below }

// The partner of a node that has none.
pub const unpaired: u32 = 0xffff_ffff

// The depth of a right node that no path reaches, or that this round has already tried.
const unreached: u32 = 0xffff_ffff

// The partner of each left node, and of each right node.
pub data Partners { left: List<u32>, right: List<u32> }

pub data Found {
  partners: Partners,

  // Whether an alternating path still reaches each right node. All that it reaches are paired.
  is_right_reached: List<Bool>,

  // How many rounds added pairs. Only the tests look at this.
  rounds: Size,
}

// A left node on the path that's being tried, and how many of its edges have been tried.
type Step { left: u32, tried: Size }

type Search {
  partners: Partners,

  // For each right node, the number of pairs on the shortest alternating path to it.
  depths: List<u32>,

  // These are scratch space. The path is a list and not a recursion, as it can pass every node.
  queue: List<u32> = [],
  path: List<Step> = [],
}

// Grows a pairing into a largest one. An edge leads from a left node's number to a right node's.
pub fn search(edges: directed.Graph, take partners: Partners) -> Found {
  proved require partners.are_within(edges)
  claim result.partners.are_within(edges) and result.partners.has_sizes_of(old partners)
  claim result.is_right_reached.size == result.partners.right.size

  var starts = List<u32>()
  for left, right in partners.left {
    if right == unpaired { starts.push(u32(left)) }
  }

  var state = Search { depths: List.filled(partners.right.size, unreached), partners }
  var rounds: Size = 0
  while state.measure_depths(edges, starts) {
    decreases starts.size
    invariant rounds + starts.size <= state.partners.left.size
    invariant state.is_within(edges) and state.partners.has_sizes_of(old partners)
    invariant starts.size <= state.partners.left.size
      and starts.all(start => start < state.partners.left.size)

    waiting = starts.size
    state.pair_all_up(edges, edit starts)
    if starts.size == waiting {
      panic("a round missed the unpaired node that it had reached")
    }

    rounds += 1
  }

  Found {
    is_right_reached: state.depths.map(depth => depth != unreached),
    partners: take state.partners,
    rounds,
  }
}

// Searches breadth first from the unpaired left nodes, and returns whether that reached an unpaired
// right node.
fn Search.measure_depths(edit self, edges: directed.Graph, starts: [u32]) -> Bool {
  proved require @is_within(edges), starts.size <= @partners.left.size
  proved require starts.all(start => start < @partners.left.size)
  claim @is_within(edges) and @partners == old @partners

  @depths.fill(unreached)
  @queue.clear()
  @queue.extend(starts)

  var can_grow = false, depth: u32 = 0, layer_start = 0
  while layer_start < @queue.size {
    decreases unreached - depth
    invariant @can_hold_queue() and 0 <= depth <= layer_start <= @queue.size

    layer_end = @queue.size
    for at in layer_start..layer_end {
      invariant @can_hold_queue() and layer_end <= @queue.size

      for right in edges.successors(@queue[at]) {
        invariant @can_hold_queue() and layer_end <= @queue.size

        if @depths[right] != unreached { continue }
        @depths[right] = depth
        partner = @partners.right[right]
        if partner == unpaired { can_grow = true } else { @queue.push(partner) }
      }
    }

    layer_start = layer_end
    depth += 1
  }

  can_grow
}

// Tries each start in turn, and keeps those that are still unpaired.
fn Search.pair_all_up(edit self, edges: directed.Graph, edit starts: List<u32>) {
  proved require @is_within(edges), starts.all(start => start < @partners.left.size)
  claim @is_within(edges) and @partners.has_sizes_of(old @partners)
  claim starts.size <= old starts.size and starts.all(start => start < @partners.left.size)

  starts.retain(start => {
    invariant @is_within(edges) and @partners.has_sizes_of(old @partners)

    not @pair_up(edges, start)
  })
}

// Searches depth first for a path from `start` that goes one deeper at each step, and ends at an
// unpaired right node. If there is one, this swaps along it and returns true.
fn Search.pair_up(edit self, edges: directed.Graph, start: u32) -> Bool {
  proved require @is_within(edges), start < @partners.left.size
  claim @is_within(edges) and @partners.has_sizes_of(old @partners)

  @path.clear()
  @path.push(Step { left: start, tried: 0 })

  // Each step forward uses up a right node. The count shows those who add the package that the loop
  // ends, without their having to prove its claims.
  var steps_left: Size = @depths.size
  while not @path.is_empty() {
    decreases 2 * steps_left + @path.size
    invariant @is_within(edges)
      and @partners == old @partners
      and @has_path_within(edges, @path.size - 1)
    invariant @depths.count(depth => depth != unreached) <= steps_left
    invariant @path.size + steps_left <= @depths.size + 1

    depth = @path.size - 1
    step = @path[depth]
    untried = edges.successors(step.left)[step.tried..]
    skipped = untried.find_where(right => @depths[right] == depth) else {
      _ = @path.pop()
      continue
    }

    right = untried[skipped]
    @path[depth].tried += skipped + 1
    @depths[right] = unreached
    steps_left -= 1

    partner = @partners.right[right]
    if partner == unpaired {
      @swap_along_path(edges)
      return true
    }

    @path.push(Step { left: partner, tried: 0 })
  }

  false
}

// Pairs each left node on the path with the right node that it tried last.
fn Search.swap_along_path(edit self, edges: directed.Graph) {
  proved require @is_within(edges), @has_path_within(edges, @path.size)
  claim @is_within(edges) and @partners.has_sizes_of(old @partners)

  for step in @path {
    invariant @is_within(edges) and @partners.has_sizes_of(old @partners)

    right = edges.successors(step.left)[step.tried - 1]
    @partners.left[step.left] = right
    @partners.right[right] = step.left
  }
}

// Each partner and each edge's target is a node that exists.
pub spec fn Partners.are_within(self, edges: directed.Graph) -> Bool {
  max(@left.size, @right.size) <= edges.node_count
    and has_targets_below(edges, @right.size)
    and (every partner in @left { partner == unpaired or partner < @right.size })
    and every partner in @right { partner == unpaired or partner < @left.size }
}

pub spec fn Partners.has_sizes_of(self, other: Partners) -> Bool {
  @left.size == other.left.size and @right.size == other.right.size
}

spec fn Search.is_within(self, edges: directed.Graph) -> Bool {
  @partners.are_within(edges) and @depths.size == @partners.right.size
}

// The queue has the starts, and at most one left node for each right node that's been reached.
spec fn Search.can_hold_queue(self) -> Bool {
  @depths.size == @partners.right.size
    and @queue.size + @depths.count(depth => depth == unreached)
      <= @partners.left.size + @depths.size
    and every left in @queue { left < @partners.left.size }
}

// The path's nodes and edges exist, and its first `taken` steps have each tried an edge.
spec fn Search.has_path_within(self, edges: directed.Graph, taken: Int) -> Bool {
  every at, step in @path {
    step.left < min(@partners.left.size, edges.node_count)
      and step.tried <= edges.successors(step.left).size
      and (at >= taken or step.tried > 0)
  }
}
