// Why rivals that pass the check show that the right nodes are kept.

part of bipartite

// An unpaired node, and the paired ones whose rivals are at least as high as it is.
spec fn blockers(
  priorities: [Int]?,
  ties: Ties,
  partners: Partners,
  rivals: [u32],
  node: Int,
) -> [Int] {
  range_list(0, min(rivals.size, partners.left.size)).filter(
    other => other == node
      or (partners.left[other] != unpaired
        and rivals[other] != nobody
        and not is_above(priorities, ties, node, rivals[other]))
  )
}

// No blocker is below the node, and they hold every neighbor that any of them has.
proof fn blockers_are_closed(
  graph: Graph,
  side: Side,
  priorities: [Int]?,
  ties: Ties,
  pairs: [Link],
  partners: Partners,
  rivals: [u32],
  node: Int,
) {
  require graph.has_partners(side, pairs, partners),
    graph.are_rivals(side, priorities, ties, partners, rivals)
  require 0 <= node < partners.left.size, partners.left[node] == unpaired

  spec group = blockers(priorities, ties, partners, rivals, node)
  claim group.has(node) and group.size <= max_count and group.all_distinct(member => member)
  claim every member in group {
    0 <= member < partners.left.size
      and (member == node
        or (is_paired(pairs, side, member) and not is_above(priorities, ties, node, member)))
  }

  claim every link in graph.links {
    if group.has(link.end(side)) { group.has(partners.right[link.end(side.other())]) }
  }

  prove every holder in partners.right {
    holder == unpaired or (holder < partners.left.size and partners.left[holder] != unpaired)
  }

  prove every other, rival in rivals {
    if partners.left[other] != unpaired
        and rival != nobody
        and not is_above(priorities, ties, node, rival) {
      group.has(other)
    }
  }
}

// A pairing of all the blockers would need one neighbor more than they have.
proof fn blockers_leave_no_room(
  graph: Graph,
  side: Side,
  priorities: [Int]?,
  ties: Ties,
  pairs: [Link],
  partners: Partners,
  rivals: [u32],
  node: Int,
  other: [Link],
) {
  require graph.has_partners(side, pairs, partners),
    graph.are_rivals(side, priorities, ties, partners, rivals)
  require ties == :by_number, 0 <= node < partners.left.size
  require graph.makes_room(side, priorities, pairs, node, other)
  claim is_paired(pairs, side, node)

  if partners.left[node] != unpaired { return }
  blockers_are_closed(graph, side, priorities, ties, pairs, partners, rivals, node)
  group = blockers(priorities, ties, partners, rivals, node)
  inside = other.filter(pair => group.has(pair.end(side)))
  pigeonhole(group, member => member, inside.map(pair => pair.end(side)))
  pigeonhole(inside, pair => Int(partners.right.get(pair.end(side.other())) else unpaired), group)
}

proof fn rivals_show_who_is_kept(
  graph: Graph,
  side: Side,
  priorities: [Int]?,
  ties: Ties,
  pairs: List<Link>,
  partners: Partners,
  rivals: [u32],
) {
  require graph.is_pairing(pairs)
  require graph.has_partners(side, pairs, partners),
    graph.are_rivals(side, priorities, ties, partners, rivals)
  claim if ties == :by_number { graph.keeps_by_rank(side, priorities, pairs) }

  if ties != :by_number { return }
  prove every node in 0..graph.near_count(side) {
    every other: List<Link> {
      if graph.makes_room(side, priorities, pairs, node, other) { is_paired(pairs, side, node) }
    }
  } by {
    blockers_leave_no_room(graph, side, priorities, ties, pairs, partners, rivals, node, other)
  }
}
