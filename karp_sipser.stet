// The Karp-Sipser guess at a pairing, which leaves Hopcroft-Karp little or nothing to do.
//
// If a node has only one unpaired neighbor, some largest pairing pairs the two, so that choice is
// safe. This makes every safe choice that it can, and only guesses when there's none. It takes
// linear time, and is exact on chains, trees and triangular systems, whose long paths are slow to
// search.

import graph as directed
import ./hopcroft_karp { Partners, unpaired }

type Side {
  // For each node, the number of its neighbors that are unpaired, or 0 once it's paired.
  choices: List<u32>,

  partners: List<u32>,

  // The nodes whose choices have come down to one. They may have lost that one since.
  waiting: List<u32>,
}

// An edge leads from a left node's number to a right node's, and none should be repeated.
pub fn guess(edges: directed.Graph, left_count: Size, right_count: Size) -> Partners {
  back_edges = edges.reversed()
  var left = Side(edges, left_count), right = Side(back_edges, right_count), next_guess = 0
  loop {
    if left.waiting.pop() is some(node) {
      pair_off(node, edit left, edit right, edges, back_edges)
    } else if right.waiting.pop() is some(node) {
      pair_off(node, edit right, edit left, back_edges, edges)
    } else if next_guess < left_count {
      pair_off(u32(next_guess), edit left, edit right, edges, back_edges)
      next_guess += 1
    } else {
      return Partners { left: take left.partners, right: take right.partners }
    }
  }
}

fn Side.new(edges: directed.Graph, count: Size) -> Side {
  choices = List.filled_by(count, node => u32(edges.successors(node).size))
  var waiting = List<u32>()
  for node in 0..count {
    if choices[node] == 1 { waiting.push(u32(node)) }
  }

  Side { choices, partners: List.filled(count, unpaired), waiting }
}

// Pairs a node of the near side with the neighbor that has the fewest choices, if it still can.
fn pair_off(
  node: u32,
  edit near: Side,
  edit far: Side,
  edges: directed.Graph,
  back_edges: directed.Graph,
) {
  if near.choices[node] == 0 { return }

  var partner = unpaired, fewest = u32.max_value()
  for neighbor in edges.successors(node) {
    choices = far.choices[neighbor]
    if 0 < choices < fewest { (partner, fewest) = (neighbor, choices) }
  }

  near.partners[node] = partner
  far.partners[partner] = node
  near.choices[node] = 0
  far.choices[partner] = 0
  far.lose_a_choice(edges.successors(node))
  near.lose_a_choice(back_edges.successors(partner))
}

fn Side.lose_a_choice(edit self, nodes: [u32]) {
  for node in nodes {
    if @choices[node] == 0 { continue }
    @choices[node] -= 1
    if @choices[node] == 1 { @waiting.push(node) }
  }
}
