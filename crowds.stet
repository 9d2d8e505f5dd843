// Gives some of a graph's nodes new numbers, so that nodes that are close in the graph are close in
// memory. That makes a search several times as fast on a grid that's numbered at random.

import graph as directed
import ./partners { Partners, unpaired }
import ./reach { has_targets_below }

const unnumbered = -1

pub type Crowd {
  // The node that each new number stands for. A right node has the same number as its partner.
  pub readonly lefts: List<u32>,

  pub readonly edges: directed.Graph,
} where edges.node_count == lefts.size, has_targets_below(edges, lefts.size)

// Searches breadth first along alternating paths, from each unpaired left node in turn, or with
// `has_everyone`, from each left node. One that has no links is left out. No such path may lead to
// an unpaired right node.
pub fn Crowd.new(edges: directed.Graph, partners: Partners, has_everyone: Bool) -> Crowd {
  require partners.fit(edges)
  claim result.lefts.all(left => left < partners.left.size)

  var lefts = List<u32>(), inside = directed.Graph.new()
  var numbers = List.filled(partners.right.size, unnumbered)
  for start, partner in partners.left {
    if edges.successors(start).is_empty() { continue }
    if partner != unpaired {
      if not has_everyone or numbers[partner] != unnumbered { continue }
      numbers[partner] = lefts.size
    }

    lefts.push(u32(start))
    while lefts.get(inside.node_count) is some(left) {
      decreases u32.max_value() - inside.node_count
      invariant inside.node_count <= lefts.size

      for right in edges.successors(left) {
        invariant numbers.all(number => number < lefts.size)
          and has_targets_below(inside, lefts.size)

        if numbers[right] == unnumbered {
          holder = partners.right[right]
          if holder == unpaired { panic("a largest pairing has no path to an unpaired node") }
          numbers[right] = lefts.size
          lefts.push(holder)
        }

        inside.add(numbers[right])
      }

      inside.end_node()
    }
  }

  Crowd { lefts, edges: inside }
}
