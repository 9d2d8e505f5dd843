// Finds the weakest node in each left node's reach. That's the lowest of the paired nodes whose
// place it could take, by an alternating path.

import graph as directed
import ./crowds { Crowd }
import ./partners { Partners, unpaired }
import ./standing { are_priorities_for, nobody, priority_at }

// The pairing has to be a largest one. A paired node is in its own reach, and so is one that has no
// links. A node that every largest pairing pairs competes with no other, and gets `nobody`.
pub fn search(edges: directed.Graph, priorities: [Int]?, partners: Partners) -> List<u32> {
  require partners.fit(edges), are_priorities_for(priorities, partners.left.size)
  claim result.size == partners.left.size

  var weakest = List.filled_by(partners.left.size, left => if partners.left[left] == unpaired {
    u32(left)
  } else {
    nobody
  })

  crowd = Crowd(edges, partners, has_everyone: false)
  var order =
    List.filled_by(crowd.lefts.size, node => (priority_at(priorities, crowd.lefts[node]), node))
  order.sort()

  // This goes back along the alternating paths from each paired node, from the lowest up.
  back_edges = crowd.edges.reversed()
  var is_marked = List.filled(crowd.lefts.size, false)
  for (_, node) in order {
    left = crowd.lefts.get(node) else panic("a sort keeps its items")
    if is_marked[node] or partners.left[left] == unpaired { continue }
    for each in back_edges.mark_reached(edit is_marked, [node], (_, _) => true) {
      weakest[crowd.lefts.get(each) else panic("an edge starts at a node")] = left
    }
  }

  weakest
}
