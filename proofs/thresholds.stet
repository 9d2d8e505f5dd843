// Why thresholds that pass the check show that the right nodes are kept, and that no pairing does
// better.

part of bipartite

// An unpaired node, and the paired ones whose thresholds are at least as high as it is.
spec fn blockers(
  priorities: [Int]?,
  ties: Ties,
  partners: Partners,
  thresholds: [u32],
  node: Int,
) -> [Int] {
  range_list(0, min(thresholds.size, partners.left.size)).filter(
    other => other == node
      or (partners.left[other] != unpaired
        and thresholds[other] != nobody
        and not is_above(priorities, ties, node, thresholds[other]))
  )
}

// No blocker is below the node, and they hold every neighbor that any of them has.
proof fn blockers_are_closed(
  graph: Graph,
  side: Side,
  priorities: [Int]?,
  ties: Ties,
  pairs: [Link],
  partners: Partners,
  thresholds: [u32],
  node: Int,
) {
  require graph.has_partners(side, pairs, partners),
    graph.are_thresholds(side, priorities, ties, partners, thresholds)
  require 0 <= node < partners.left.size, partners.left[node] == unpaired

  spec group = blockers(priorities, ties, partners, thresholds, node)
  claim group.has(node) and group.size <= max_count and group.all_distinct(member => member)
  claim every member in group {
    0 <= member < partners.left.size
      and (member == node
        or (is_paired(pairs, side, member) and not is_above(priorities, ties, node, member)))
  }

  claim every link in graph.links {
    if group.has(link.end(side)) { group.has(partners.right[link.end(side.other())]) }
  }

  prove every holder in partners.right {
    holder == unpaired or (holder < partners.left.size and partners.left[holder] != unpaired)
  }

  prove every other, threshold in thresholds {
    if partners.left[other] != unpaired
        and threshold != nobody
        and not is_above(priorities, ties, node, threshold) {
      group.has(other)
    }
  }
}

// A pairing of all the blockers would need one neighbor more than they have.
proof fn blockers_leave_no_room(
  graph: Graph,
  side: Side,
  priorities: [Int]?,
  ties: Ties,
  pairs: [Link],
  partners: Partners,
  thresholds: [u32],
  node: Int,
  other: [Link],
) {
  require graph.has_partners(side, pairs, partners),
    graph.are_thresholds(side, priorities, ties, partners, thresholds)
  require ties == :by_number, 0 <= node < partners.left.size
  require graph.makes_room(side, priorities, pairs, node, other)
  claim is_paired(pairs, side, node)

  if partners.left[node] != unpaired { return }
  blockers_are_closed(graph, side, priorities, ties, pairs, partners, thresholds, node)
  group = blockers(priorities, ties, partners, thresholds, node)
  inside = other.filter(pair => group.has(pair.end(side)))
  pigeonhole(group, member => member, inside.map(pair => pair.end(side)))
  pigeonhole(inside, pair => Int(partners.right.get(pair.end(side.other())) else unpaired), group)
}

proof fn thresholds_show_who_is_kept(
  graph: Graph,
  side: Side,
  priorities: [Int]?,
  ties: Ties,
  pairs: List<Link>,
  partners: Partners,
  thresholds: [u32],
) {
  require graph.is_pairing(pairs)
  require graph.has_partners(side, pairs, partners),
    graph.are_thresholds(side, priorities, ties, partners, thresholds)
  claim if ties == :by_number { graph.keeps_by_rank(side, priorities, pairs) }

  if ties != :by_number { return }
  prove every node in 0..graph.near_count(side) {
    every other: List<Link> {
      if graph.makes_room(side, priorities, pairs, node, other) { is_paired(pairs, side, node) }
    }
  } by {
    blockers_leave_no_room(graph, side, priorities, ties, pairs, partners, thresholds, node, other)
  }
}

spec fn has_threshold_from(priorities: [Int]?, thresholds: [u32], least: Int, node: Int) -> Bool {
  0 <= node < thresholds.size
    and thresholds[node] != nobody
    and priority_of(priorities, thresholds[node]) >= least
}

// The paired node that a pair of another pairing uses up. If its own node has a high enough
// threshold, that's the holder of its partner, and otherwise it's the node itself.
spec fn used_node(
  side: Side,
  priorities: [Int]?,
  partners: Partners,
  thresholds: [u32],
  least: Int,
  pair: Link,
) -> Int {
  if has_threshold_from(priorities, thresholds, least, pair.end(side)) {
    partners.right.get(pair.end(side.other())) else unpaired
  } else {
    pair.end(side)
  }
}

// At or above any priority, each pair of another pairing uses up a different paired node. So if it
// has as many there, it uses them all.
proof fn high_nodes_are_used_up(
  graph: Graph,
  side: Side,
  priorities: [Int]?,
  pairs: [Link],
  partners: Partners,
  thresholds: [u32],
  other: [Link],
  least: Int,
) {
  require graph.has_partners(side, pairs, partners), graph.is_pairing(other)
  require graph.are_thresholds(side, priorities, :unbroken, partners, thresholds)
  claim count_from(side, priorities, least, other) <= count_from(side, priorities, least, pairs)
  claim if count_from(side, priorities, least, other)
      == count_from(side, priorities, least, pairs) {
    every node, partner in partners.left {
      if partner != unpaired and priority_of(priorities, node) >= least {
        any user in other {
          priority_of(priorities, user.end(side)) >= least
            and used_node(side, priorities, partners, thresholds, least, user) == node
        }
      }
    }
  }

  users = other.filter(pair => priority_of(priorities, pair.end(side)) >= least)
  high = pairs.filter(pair => priority_of(priorities, pair.end(side)) >= least)
  nodes = high.map(pair => pair.end(side))
  prove every node, partner in partners.left {
    if partner != unpaired and priority_of(priorities, node) >= least { nodes.has(node) }
  }

  prove every neighbor, holder in partners.right {
    holder == unpaired or (holder < partners.left.size and partners.left[holder] == neighbor)
  }

  pigeonhole(users, pair => used_node(side, priorities, partners, thresholds, least, pair), nodes)
}

proof fn thresholds_show_none_does_better(
  graph: Graph,
  side: Side,
  priorities: [Int]?,
  ties: Ties,
  pairs: [Link],
  partners: Partners,
  thresholds: [u32],
) {
  require graph.has_partners(side, pairs, partners)
  require graph.are_thresholds(side, priorities, ties, partners, thresholds)
  claim graph.favors_side(side, priorities, pairs)

  prove every other: List<Link> {
    every least: Int {
      if graph.is_pairing(other) {
        count_from(side, priorities, least, other) <= count_from(side, priorities, least, pairs)
      }
    }
  } by {
    high_nodes_are_used_up(graph, side, priorities, pairs, partners, thresholds, other, least)
  }
}
