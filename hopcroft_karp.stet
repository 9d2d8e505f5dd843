// The Hopcroft-Karp search for a largest pairing.
//
// An alternating path starts at an unpaired left node, goes right along any link, comes back along
// a pair, and so on. If it reaches an unpaired right node, then swapping its pairs for its other
// links makes one more pair. Each round measures how deep the right nodes are along such paths, and
// then swaps along as many of the shortest paths as it can. That leaves only longer paths, so there
// are O(sqrt(nodes)) rounds, and each looks at a link at most twice. No round looks at a node that
// has no links.
//
// The textbook's round stops at the nearest unpaired right node. Here it goes on to those further
// away, each by a shortest path to it. That keeps the bound, and takes far fewer rounds.

import graph as directed
import ./partners { Partners, unpaired }

// The depth of a right node that no path reaches, or that this round has already tried.
const unreached: u32 = 0xffff_ffff

pub data Found {
  partners: Partners,

  // Whether an alternating path still reaches each right node. All that it reaches are paired.
  is_right_reached: List<Bool>,

  // How many rounds added pairs. Only the tests look at this.
  rounds: Size,
}

// A left node on the path, the right node that it's trying, and how many of its edges are untried.
type Step { left: u32, right: u32, untried: Size }

type Search {
  partners: Partners,

  // For each right node, the number of pairs on the shortest alternating path to it.
  depths: List<u32>,

  // The right nodes that this round gave a depth. The next round resets only those.
  reached: List<u32> = [],

  // These are scratch space. The path is a list and not a recursion, as it can pass every node.
  queue: List<u32> = [],
  path: List<Step> = [],
}

// Grows a pairing into a largest one. An edge leads from a left node's number to a right node's.
pub fn search(edges: directed.Graph, take partners: Partners) -> Found {
  require partners.fit(edges)
  claim result.partners.left.all(right => right == unpaired or right < result.is_right_reached.size)
  claim result.partners.fit(edges) and result.is_right_reached.size == result.partners.right.size
  claim result.partners.left.size == old partners.left.size
  claim result.partners.right.size == old partners.right.size

  var starts = List<u32>()
  for left, right in partners.left {
    if right == unpaired and not edges.successors(left).is_empty() { starts.push(u32(left)) }
  }

  var state = Search { depths: List.filled(partners.right.size, unreached), partners }
  var rounds: Size = 0
  start_count = starts.size
  while state.measure_depths(edges, starts) {
    decreases starts.size
    invariant rounds + starts.size <= start_count

    // This is why every index in a round is in range.
    invariant state.fits(edges, starts)

    waiting = starts.size
    state.pair_up(edges, edit starts)
    if starts.size == waiting {
      panic("a round missed the unpaired node that it had reached")
    }

    rounds += 1
  }

  Found {
    is_right_reached: state.depths.map(depth => depth != unreached),
    partners: take state.partners,
    rounds,
  }
}

// Searches breadth first from the unpaired left nodes, and returns whether that reached an unpaired
// right node.
//
// This and `pair_up` are `inline` so that their indexes are proved from what `search` knows.
inline fn Search.measure_depths(edit self, edges: directed.Graph, starts: [u32]) -> Bool {
  proved require @fits(edges, starts)
  claim @fits(edges, starts)

  for right in @reached { @depths[right] = unreached }
  @reached.clear()
  @queue.clear()
  @queue.extend(starts)

  // Each layer but the last reaches a new right node.
  var can_grow = false, layer_start = 0
  for depth in 0..@depths.size + 1 {
    invariant layer_start == @queue.size
      or depth + @depths.count(each => each == unreached) <= @depths.size

    layer_end = @queue.size
    if layer_start == layer_end { break }
    spec before = @depths.count(each => each == unreached) + @queue.size
    for at in layer_start..layer_end {
      for right in edges.successors(@queue[at]) {
        invariant @depths.count(each => each == unreached) + @queue.size <= before

        if @depths[right] != unreached { continue }
        @depths[right] = u32(depth)
        @reached.push(right)
        partner = @partners.right[right]
        if partner == unpaired { can_grow = true } else { @queue.push(partner) }
      }
    }

    layer_start = layer_end
  }

  // So the loop's limit never cuts the search short.
  prove layer_start == @queue.size
  can_grow
}

// From each start, this searches depth first for a path that goes one deeper at each step, and ends
// at an unpaired right node. If there is one, it swaps along it, and drops that start.
inline fn Search.pair_up(edit self, edges: directed.Graph, edit starts: List<u32>) {
  proved require @fits(edges, starts)
  claim @fits(edges, starts) and starts.size <= old starts.size

  for start in starts {
    invariant @fits(edges, starts)

    @path.clear()
    var left = start, untried = edges.successors(start)

    // The path goes forward through a right node at most once, and back through it at most once. So
    // this always ends by a break, as its first invariant shows.
    for moves in 0..2 * @depths.size + 1 {
      invariant moves + @path.size + 2 * @depths.count(each => each != unreached)
        <= 2 * @depths.size

      depth = @path.size
      skipped = untried.find_where(right => @depths[right] == depth) else {
        step = @path.pop() else break
        left = step.left
        untried = edges.successors(left).last_items(step.untried)
        continue
      }

      right = untried[skipped]
      @go_through(Step { left, right, untried: untried.size - skipped - 1 })

      left = @partners.right[right]
      if left == unpaired { break }
      untried = edges.successors(left)
    }

    // The path is empty if it led nowhere.
    for step in @path {
      @partners.left[step.left] = step.right
      @partners.right[step.right] = step.left
    }
  }

  starts.retain(start => @partners.left[start] == unpaired)
}

// Adds a step to the path. Nothing else will try its right node in this round.
inline fn Search.go_through(edit self, step: Step) {
  require step.left < @partners.left.size

  @path.push(step)
  @depths[step.right] = unreached
}

fn Search.fits(self, edges: directed.Graph, starts: [u32]) -> Bool {
  @partners.fit(edges)
    and @depths.size == @partners.right.size
    and @reached.all(right => right < @depths.size)
    and starts.all(start => start < @partners.left.size)
}
