// The Karp-Sipser guess at a pairing, which leaves Hopcroft-Karp little or nothing to do.
//
// If a node has only one unpaired neighbor, some largest pairing pairs the two, so that choice is
// safe. This makes every safe choice that it can, and only guesses when there's none. It takes
// linear time, and is exact on chains, trees and triangular systems, whose long paths are slow to
// search.

import graph as directed
import ./partners { Partners, unpaired }
import ./reach { has_targets_below }

type Side {
  // For each node, the number of its neighbors that are unpaired, or 0 once it's paired.
  choices: List<u32>,

  partners: List<u32>,

  // The nodes whose choices have come down to one. They may have lost that one since.
  waiting: List<u32>,
}

// An edge leads from a left node's number to a right node's, and none should be repeated.
pub fn guess(edges: directed.Graph, left_count: Size, right_count: Size) -> Partners {
  require max(left_count, right_count) <= edges.node_count, has_targets_below(edges, right_count)
  claim result.fit(edges)

  back_edges = edges.reversed()
  if not has_targets_below(back_edges, left_count)
      or max(edges.targets.size, back_edges.targets.size) > u32.max_value() {
    panic("a graph has at most 2^30 edges, which all start at left nodes")
  }

  var left = Side(edges, left_count), right = Side(back_edges, right_count), next_guess = 0

  // Each node waits at most once, and each left node is guessed at once.
  turns = 2 * left_count + right_count
  for turn in 0..turns {
    invariant turn + left.waits_left() + right.waits_left() + left_count - next_guess <= turns
    invariant next_guess <= left_count

    // This is why every index in `pair_off` is in range.
    invariant left.is_within(left_count, right_count) and right.is_within(right_count, left_count)

    if left.waiting.pop() is some(node) {
      pair_off(node, edit left, edit right, edges, back_edges)
    } else if right.waiting.pop() is some(node) {
      pair_off(node, edit right, edit left, back_edges, edges)
    } else if next_guess < left_count {
      pair_off(u32(next_guess), edit left, edit right, edges, back_edges)
      next_guess += 1
    } else {
      break
    }
  }

  // So the loop's limit never cuts the guess short.
  prove left.waiting.is_empty() and right.waiting.is_empty() and next_guess == left_count
  Partners { left: take left.partners, right: take right.partners }
}

fn Side.new(edges: directed.Graph, count: Size) -> Side {
  require count <= edges.node_count, edges.targets.size <= u32.max_value()
  claim result.is_within(count, 0)
  claim result.waits_left() <= count

  choices = List.filled_by(count, node => u32(edges.successors(node).size))
  var waiting = List<u32>()
  for node in 0..count {
    invariant choices[..node].count(each => each > 1) + waiting.size <= node

    if choices[node] == 1 { waiting.push(u32(node)) }
  }

  Side { choices, partners: List.filled(count, unpaired), waiting }
}

// Pairs a node of the near side with the neighbor that has the fewest choices, if it still can.
// It's `inline` so that its indexes are proved from what `guess` knows.
inline fn pair_off(
  node: u32,
  edit near: Side,
  edit far: Side,
  edges: directed.Graph,
  back_edges: directed.Graph,
) {
  claim near.waits_left() <= (old near).waits_left() and far.waits_left() <= (old far).waits_left()

  if near.choices[node] == 0 { return }

  var partner = unpaired, fewest = u32.max_value()
  for neighbor in edges.successors(node) {
    choices = far.choices[neighbor]
    if 0 < choices < fewest { (partner, fewest) = (neighbor, choices) }
  }

  if partner == unpaired { panic("a node that has a choice has an unpaired neighbor") }
  near.partners[node] = partner
  far.partners[partner] = node
  near.choices[node] = 0
  far.choices[partner] = 0
  far.lose_a_choice(edges.successors(node))
  near.lose_a_choice(back_edges.successors(partner))
}

inline fn Side.lose_a_choice(edit self, nodes: [u32]) {
  claim @waits_left() <= (old self).waits_left()

  for node in nodes {
    if @choices[node] == 0 { continue }
    @choices[node] -= 1
    if @choices[node] == 1 { @waiting.push(node) }
  }
}

// This side has `count` nodes, and names no node that doesn't exist.
fn Side.is_within(self, count: Size, other_count: Size) -> Bool {
  @choices.size == count
    and @partners.size == count
    and @waiting.all(node => node < count)
    and @partners.all(partner => partner == unpaired or partner < other_count)
}

// A node only starts to wait when its choices come down to one, so this never grows.
spec fn Side.waits_left(self) -> Int { @choices.count(each => each > 1) + @waiting.size }
