// Spencer and Mayr's search for the largest pairing that keeps the left nodes of highest priority.
//
// The left nodes take turns, from the highest down, and each is kept if those before it can make
// room. A search for each turn would take quadratic time. So this finds each right node's cutoff,
// which is the first turn at which a node reaches it by an alternating path and is still left out.
// From then on, nobody can take that right node from those who hold it.
//
// One largest pairing of the first half of the turns shows which cutoffs are in that half: those of
// the right nodes that an unpaired node still reaches. That splits the graph in two, and each piece
// is halved in the same way. The pieces share no node, so one run of Hopcroft-Karp halves them all.

import graph as directed
import ./crowds { Crowd }
import ./hopcroft_karp
import ./partners { Partners, unpaired }
import ./standing { Ties, are_priorities_for, nobody, priority_at }

pub data Favored {
  partners: Partners,

  // A left node's rival is the highest of the unpaired nodes that could take its place, or
  // `nobody`. An unpaired node is its own. If ties are unbroken, any node of the same priority may
  // stand in.
  rivals: List<u32>,
}

// Turns a largest pairing into one that favors the higher nodes. The same right nodes stay paired.
pub fn search(
  edges: directed.Graph,
  priorities: [Int]?,
  ties: Ties,
  take partners: Partners,
) -> Favored {
  require partners.fit(edges), are_priorities_for(priorities, partners.left.size)
  claim result.partners.fit(edges)
  claim result.partners.left.size == old partners.left.size
  claim result.partners.right.size == old partners.right.size

  // The nodes that compete for partners are those that an unpaired one reaches.
  crowd = Crowd(edges, partners, has_everyone: false)
  (ranked, turns) = take_turns(crowd.lefts, priorities, ties)
  count = turns.size

  rights = crowd.lefts.map(left => partners.left[left])
  same = List.filled_by(count, node => if rights[node] == unpaired { unpaired } else { u32(node) })
  var found = Partners { left: same, right: same }, cutoffs = List.filled(count, u32(0))
  for bit in reverse 0..30 {
    half = u32(1) << bit
    if half < ranked.size { halve(crowd.edges, turns, half, edit found, edit cutoffs) }
  }

  for left in crowd.lefts { partners.left[left] = unpaired }

  var rivals = List.filled_by(partners.left.size, left => if partners.left[left] == unpaired {
    u32(left)
  } else {
    nobody
  })

  for node, right in rights {
    if right == unpaired { continue }
    left = crowd.lefts.get(found.right[node]) else panic("a right node stays paired")
    partners.left[left] = right
    partners.right[right] = left
    rivals[left] = ranked.get(cutoffs[node]) else panic("a cutoff is some node's turn")
  }

  Favored { partners, rivals }
}

// Returns a node for each turn, from the highest down, and the turn that each of these nodes has.
// The nodes of an unbroken tie share a turn, and the search keeps whichever it comes to.
fn take_turns(lefts: [u32], priorities: [Int]?, ties: Ties) -> (List<u32>, List<u32>) {
  require lefts.size <= u32.max_value()
  require if priorities is some(given) { lefts.all(left => left < given.size) } else { true }
  claim result.1.size == lefts.size

  // Negating the smallest priority would overflow.
  var queue =
    List.filled_by(lefts.size, at => (-1 - priority_at(priorities, lefts[at]), lefts[at], at))
  queue.sort()

  var ranked = List<u32>(), turns = List.filled(lefts.size, u32(0))
  for position, (key, left, at) in queue {
    shares_turn = ties == :unbroken and position > 0 and queue[position - 1].0 == key
    if not shares_turn { ranked.push(left) }
    edit slot = turns.get(at) else panic("a sort keeps its items")
    slot = u32(ranked.size - 1)
  }

  (ranked, turns)
}

// The cutoffs are known but for their low bits, so each stands for a range of `2 * half` turns, and
// the nodes of one range are a piece. This finds the next bit. The pairing stays a largest one.
fn halve(
  edges: directed.Graph,
  turns: [u32],
  half: u32,
  edit partners: Partners,
  edit cutoffs: [u32],
) {
  require partners.fit(edges), 0 < half <= 1 << 30
  require turns.size == edges.node_count, partners.left.size == turns.size
  require partners.right.size == cutoffs.size
  claim partners.fit(edges)
  claim partners.left.size == turns.size and partners.right.size == cutoffs.size

  // The nodes whose turns come after the middle of their range let go of their partners.
  var early_edges = directed.Graph.new(), early = partners
  for left, turn in turns {
    partner = partners.left[left]
    range = if partner == unpaired { turn & ~(2 * half - 1) } else { cutoffs[partner] }
    if turn < (range | half) {
      for right in edges.successors(left) {
        if cutoffs[right] == range { early_edges.add(right) }
      }
    } else if partner != unpaired {
      early.left[left] = unpaired
      early.right[partner] = unpaired
    }

    early_edges.end_node()
  }

  found = hopcroft_karp.search(early_edges, early)
  for right, is_reached in found.is_right_reached {
    if not is_reached { cutoffs[right] |= half }
  }

  // They get back those that no earlier node took.
  before = replace(edit partners, found.partners)
  partners.restore(before)
}
