// Helpers for the searches' tests, which turn a Problem into what a search takes, and back.

import graph as directed
import ./model { Problem }
import ./partners { Partners, unpaired }

pub fn edges_of(problem: Problem) -> directed.Graph {
  node_count = max(problem.left_count, problem.right_count)
  directed.Graph.from_edges(node_count, problem.links) else panic("the links are in range")
}

// A pair that shares a node with an earlier one is skipped.
pub fn partners_of(problem: Problem, pairs: [(Int, Int)]) -> Partners {
  var partners = Partners(problem.left_count, problem.right_count)
  for (left, right) in pairs {
    if partners.left[left] != unpaired or partners.right[right] != unpaired { continue }
    partners.left[left] = u32(right)
    partners.right[right] = u32(left)
  }

  partners
}

// Fails the test unless the lists of the two sides agree.
pub fn pairs_in(partners: Partners) -> List<(Int, Int)> {
  var pairs = List<(Int, Int)>()
  for left, right in partners.left {
    if right != unpaired { pairs.push((left, Int(right))) }
  }

  expect pairs.all(((left, right)) => partners.right[right] == left)
  expect partners.right.count(left => left != unpaired) == pairs.size
  pairs
}
