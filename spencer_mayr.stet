// Spencer and Mayr's search for the largest pairing that keeps the left nodes of highest priority.
//
// The left nodes take turns, from the highest down, and each is kept if those before it can make
// room. A search for each turn would take quadratic time. So this finds each right node's cutoff,
// which is the first turn at which a node reaches it by an alternating path and is still left out.
// From then on, nobody can take that right node from those who hold it.
//
// One largest pairing of the first half of the turns shows which cutoffs are in that half: those of
// the right nodes that an unpaired node still reaches. That splits the graph in two, and each piece
// is halved in the same way. The pieces share no node, so one run of Hopcroft-Karp halves them all.

import graph as directed
import ./hopcroft_karp { Partners, unpaired }
import ./reach { has_targets_below }

// The rival of a node that every largest pairing pairs.
pub const nobody: u32 = 0xffff_ffff

const unnumbered: u32 = 0xffff_ffff

pub data Favored {
  partners: Partners,

  // For each left node, the highest of the unpaired nodes that could take its place. An unpaired
  // node is its own rival.
  rivals: List<u32>,
}

// The left nodes that compete for partners, which are those that an alternating path reaches. They
// get new numbers, so that nodes that are close in the graph are close in memory. That makes the
// search several times as fast on a grid that's numbered at random.
type Crowd {
  // The node that each new number stands for. A right node has the same number as its partner.
  lefts: List<u32>,

  edges: directed.Graph,
}

// Turns a largest pairing into one that favors the higher priorities, and then the lower numbers.
// The same right nodes stay paired.
pub fn search(edges: directed.Graph, priorities: [Int], take partners: Partners) -> Favored {
  require partners.fit(edges), priorities.size == partners.left.size

  crowd = Crowd(edges, partners)
  count = crowd.lefts.size

  // Negating the smallest priority would overflow.
  var queue =
    List.filled_by(count, node => (-1 - priorities[crowd.lefts[node]], crowd.lefts[node], node))
  queue.sort()
  var turns = List.filled(count, u32(0))
  for turn, (_, _, node) in queue { turns[node] = u32(turn) }

  rights = crowd.lefts.map(left => partners.left[left])
  same = List.filled_by(count, node => if rights[node] == unpaired { unpaired } else { u32(node) })
  var found = Partners { left: same, right: same }, cutoffs = List.filled(count, u32(0))
  for bit in reverse 0..30 {
    half = u32(1) << bit
    if half < count { halve(crowd.edges, turns, half, edit found, edit cutoffs) }
  }

  for left in crowd.lefts { partners.left[left] = unpaired }

  var rivals = List.filled_by(partners.left.size, left => if partners.left[left] == unpaired {
    u32(left)
  } else {
    nobody
  })

  for node, holder in found.right {
    if holder == unpaired { continue }
    left = crowd.lefts[holder]
    partners.left[left] = rights[node]
    partners.right[rights[node]] = left
    rivals[left] = queue[cutoffs[node]].1
  }

  Favored { partners, rivals }
}

// Searches breadth first from each unpaired node in turn. One that has no links is no competition.
fn Crowd.new(edges: directed.Graph, partners: Partners) -> Crowd {
  require partners.fit(edges)

  var lefts = List<u32>(), inside = directed.Graph.new()
  var numbers = List.filled(partners.right.size, unnumbered)
  for start, partner in partners.left {
    if partner != unpaired or edges.successors(start).is_empty() { continue }
    lefts.push(u32(start))
    while lefts.get(inside.node_count) is some(left) {
      for right in edges.successors(left) {
        if numbers[right] == unnumbered {
          numbers[right] = u32(lefts.size)
          lefts.push(partners.right[right])
        }

        inside.add(numbers[right])
      }

      inside.end_node()
    }
  }

  Crowd { lefts, edges: inside }
}

// The cutoffs are known but for their low bits, so each stands for a range of `2 * half` turns, and
// the nodes of one range are a piece. This finds the next bit. The pairing stays a largest one.
fn halve(
  edges: directed.Graph,
  turns: [u32],
  half: u32,
  edit partners: Partners,
  edit cutoffs: [u32],
) {
  // The nodes whose turns come after the middle of their range let go of their partners.
  var early_edges = directed.Graph.new(), early = partners
  for left, turn in turns {
    partner = partners.left[left]
    range = if partner == unpaired { turn & ~(2 * half - 1) } else { cutoffs[partner] }
    if turn < (range | half) {
      for right in edges.successors(left) {
        if cutoffs[right] == range { early_edges.add(right) }
      }
    } else if partner != unpaired {
      early.left[left] = unpaired
      early.right[partner] = unpaired
    }

    early_edges.end_node()
  }

  found = hopcroft_karp.search(early_edges, early)
  for right, is_reached in found.is_right_reached {
    if not is_reached { cutoffs[right] |= half }
  }

  // They get back those that no earlier node took.
  before = replace(edit partners, found.partners)
  for right, left in before.right {
    if left == unpaired or partners.right[right] != unpaired { continue }
    partners.left[left] = u32(right)
    partners.right[right] = left
  }
}
