// The check that a pairing keeps the right nodes.
//
// The evidence is a threshold for each node: a node that marks how high it has to stand to be
// paired, or `nobody` if every largest pairing pairs it. The check accepts two kinds. One is each
// node's rival, from spencer_mayr.stet, and the other is the weakest in its reach, from
// weakest.stet.

part of bipartite

// `ties` says how nodes of the same priority are to be compared.
data Thresholds { ties: Ties, left: List<u32>, right: List<u32> }

// Checks that no unpaired node of this side could take the place of a lower one. An unpaired node
// isn't above its threshold, the thresholds only get higher along an alternating path, and no
// paired node is below its threshold. This side is the left one of `partners`.
fn Graph.check_thresholds(
  self,
  side: Side,
  priorities: [Int]?,
  ties: Ties,
  partners: Partners,
  thresholds: [u32],
) -> Bool {
  require partners.left.size == @near_count(side), partners.right.size == @far_count(side)
  claim if result {
    @are_thresholds(side, priorities, ties, partners, thresholds)
  }

  if thresholds.size != partners.left.size { return false }
  for node, threshold in thresholds {
    if threshold != nobody and threshold >= thresholds.size { return false }
    if partners.left[node] == unpaired {
      if threshold == nobody or not is_as_high(priorities, ties, threshold, node) { return false }
    } else if threshold != nobody and not is_as_high(priorities, ties, node, threshold) {
      return false
    }
  }

  @links.all(link => {
    threshold = thresholds[link.near(side)]
    holder = partners.right[link.far(side)]
    threshold == nobody
      or (thresholds.get(holder) is some(next)
        and next != nobody
        and is_as_high(priorities, ties, next, threshold))
  })
}

spec fn Graph.are_thresholds(
  self,
  side: Side,
  priorities: [Int]?,
  ties: Ties,
  partners: Partners,
  thresholds: [u32],
) -> Bool {
  thresholds.size == @near_count(side)
    and (every threshold in thresholds { threshold == nobody or threshold < thresholds.size })
    and partners.left.size == @near_count(side)
    and partners.right.size == @far_count(side)
    and (every node, threshold in thresholds {
      if partners.left[node] == unpaired {
        threshold != nobody and not is_above(priorities, ties, node, threshold)
      } else {
        threshold == nobody or not is_above(priorities, ties, threshold, node)
      }
    })
    and every link in @links {
      threshold = thresholds[link.end(side)]
      holder = partners.right[link.end(side.other())]
      threshold == nobody
        or (holder < thresholds.size
          and thresholds[holder] != nobody
          and not is_above(priorities, ties, threshold, thresholds[holder]))
    }
}

spec fn is_above(priorities: [Int]?, ties: Ties, node: Int, other: Int) -> Bool {
  match ties {
    :by_number => outranks(priorities, node, other)
    :unbroken => priority_of(priorities, node) > priority_of(priorities, other)
  }
}
