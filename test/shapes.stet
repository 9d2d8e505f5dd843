// The large graphs that the scripts beside this file time. Each script draws its random numbers in
// a fixed order, so that its graphs stay the same and its times can be compared with earlier ones.
import bipartite { Count }
import random { Rng }

pub type Shape =
  | sparse  // Three random links for each node, which leaves both sides short.
  | dense  // Ten of them.
  | mesh  // Each left node has up to seven random links, which leaves both sides short.
  | ring  // One long cycle, so one block, with just two largest pairings.
  | chain  // Each node needs the one before it.
  | path  // One path through every node, with one left node too many.
  | band  // Each needs three of the hundred before it.
  | wide_band  // Each is linked to three of the 3,000 before it.
  | grid  // Each is linked to its neighbors on a square grid, so one block.
  | holed_grid  // Four neighbors each, but for the holes. Gaps have to move a long way.
  | honeycomb  // Three neighbors each, which leaves the searches by far the most rounds and phases.
  | hub  // The first needs all the others.
  | star  // Every left node wants the same partner.
  | couples  // Blocks of two, each of which needs the one before it.
  | crowds  // Two left nodes for each even right node, so every piece is a small shortage.

// The links of a graph with `count` nodes on each side. `holes` are the right nodes that a holed
// grid lacks.
pub fn links_of(
  shape: Shape,
  count: Count,
  edit rng: Rng,
  holes: Set<Int> = Set(),
) -> List<(Int, Int)> {
  width = count.isqrt()
  var links = List<(Int, Int)>()
  for left in 0..count {
    rights: List<Int> = match shape {
      :sparse | :dense => {
        for _ in 0..if shape == :sparse { 3 } else { 10 } {
          links.push((rng.below(count), rng.below(count)))
        }

        continue
      }
      :mesh => List.filled_by(rng.below(8), _ => rng.below(count))
      :ring => [left, (left + 1) % count]
      :chain => [left, left - 1]
      :path => [left, left + 1].filter(right => right > 0)
      :band => [left] + List.filled_by(3, _ => left - rng.below(100))
      :wide_band => [left] + List.filled_by(3, _ => left - 1 - rng.below(3000))
      :grid => [left, left - 1, left + 1, left - width, left + width]
      :holed_grid =>
        [left, left + 1, left + width, left + width + 1].filter(right => not holes.has(right))
      :honeycomb => [left, left + 1, left - width]
      :hub => if left == 0 { List.filled_by(count, right => right) } else { [left] }
      :star => [0]
      :couples => [left, left ^ 1, left - 2]
      :crowds => [left - left % 2]
    }

    for right in rights {
      if 0 <= right < count { links.push((left, right)) }
    }
  }

  links
}

// About one in a thousand of the nodes from `first` up to `count`.
pub fn random_holes(first: Size, count: Count, edit rng: Rng) -> Set<Int> {
  var holes = Set<Int>()
  for node in first..count {
    if rng.below(1000) == 0 { holes.add(node) }
  }

  holes
}

// A random number for the node at each place along a shape.
pub data Numbering { lefts: List<Int>, rights: List<Int> }

pub fn Numbering.new(count: Count, edit rng: Rng) -> Numbering {
  var lefts = List.filled_by(count, node => node), rights = List.filled_by(count, node => node)
  rng.shuffle(edit lefts)
  rng.shuffle(edit rights)
  Numbering { lefts, rights }
}

// Renumbers the nodes and reorders the links, so that their order gives the search no help.
pub fn Numbering.scrambled(self, links: [(Int, Int)], edit rng: Rng) -> List<(Int, Int)> {
  var renumbered = links.map(((left, right)) => (@lefts[left], @rights[right]))
  rng.shuffle(edit renumbered)
  renumbered
}
