// Why the nodes that a left-out node reaches are its reason.

part of bipartite

// Each neighbor is held by a different member, so there's nothing else for the search to find.
proof fn neighbors_are_few(neighbors: Set<Int>, count: Int) {
  require count >= 0, every neighbor in neighbors { 0 <= neighbor < count }
  claim neighbors.size <= count

  pigeonhole_in_range(neighbors.keys(), neighbor => neighbor, 0, count)
}

proof fn holder_is_reached(
  reasons: Reasons,
  node: Int,
  members: [Int],
  neighbors: [Int],
  member: Int,
  neighbor: Int,
) {
  require reasons.are_reached(node, members, neighbors), members.has(member)
  require has_edge(reasons.edges, member, neighbor), 0 <= neighbor < reasons.partners.right.size

  spec holder = Int(reasons.partners.right[neighbor])
  claim holder != unpaired
  claim neighbors.has(neighbor)
    or reasons.are_reached(node, members + [holder], neighbors + [neighbor])

  // A node holds only one neighbor, so a new neighbor brings a new member.
  prove neighbors.has(neighbor) or not members.has(holder)
}

proof fn sorting_keeps_reach(
  reasons: Reasons,
  node: Int,
  members: [Int],
  neighbors: [Int],
  found: Shortage,
) {
  require reasons.are_reached(node, members, neighbors)
  require is_permutation(found.members, members), is_permutation(found.neighbors, neighbors)
  require found.side == reasons.side, is_ascending(found.members), is_ascending(found.neighbors)
  require every member in members {
    every neighbor in reasons.edges.successors(member) { neighbors.has(neighbor) }
  }

  claim reasons.is_reach(node, found)
}

proof fn blockers_leave_no_way_out(
  graph: Graph,
  side: Side,
  priorities: [Int]?,
  ties: Ties,
  pairs: [Link],
  edges: directed.Graph,
  partners: Partners,
  thresholds: [u32],
) {
  require graph.has_partners(side, pairs, partners), graph.has_edges(side, edges)
  require graph.are_thresholds(side, priorities, ties, partners, thresholds)
  claim has_no_way_out(edges, partners)

  prove every node, partner in partners.left {
    if partner == unpaired {
      any group: List<Int> { group.has(node) and is_closed(edges, partners, group) }
    }
  } by {
    blockers_are_closed(graph, side, priorities, ties, pairs, partners, thresholds, node)
  }
}

// The kept members of a short group have a partner each. So the group has the unpaired node too,
// and no neighbors but those partners.
proof fn short_group_is_closed(
  graph: Graph,
  pairs: [Link],
  reasons: Reasons,
  node: Int,
  group: Shortage,
) {
  spec side = reasons.side

  require graph.is_pairing(pairs), graph.has_reasons(pairs, reasons)
  require group.side == side, graph.is_shortage(group), is_kept_but_for(pairs, node, group)

  claim group.members.has(node) and is_closed(reasons.edges, reasons.partners, group.members)

  inside = pairs.filter(pair => group.members.has(pair.end(side)))
  holders = inside.map(pair => pair.end(side))
  pigeonhole(inside, pair => pair.end(side.other()), group.neighbors)
  if not group.members.has(node) { pigeonhole(group.members, member => member, holders) }
  pigeonhole(group.members, member => member, holders + [node])
  prove every neighbor in group.neighbors {
    0 <= neighbor < reasons.partners.right.size
      and group.members.has(reasons.partners.right[neighbor])
  }
}

proof fn reach_is_reason(
  graph: Graph,
  priorities: [Int]?,
  ties: Ties,
  pairs: [Link],
  reasons: Reasons,
  thresholds: [u32],
  node: Int,
  found: Shortage,
) {
  require graph.is_pairing(pairs), graph.has_reasons(pairs, reasons)
  require graph.are_thresholds(reasons.side, priorities, ties, reasons.partners, thresholds)
  require reasons.is_reach(node, found)
  claim graph.is_smallest_short_group(pairs, node, found)
  claim every member in found.members { not is_above(priorities, ties, node, member) }

  blockers_are_closed(
    graph, reasons.side, priorities, ties, pairs, reasons.partners, thresholds, node,
  )
  reach_is_within(
    reasons,
    node,
    found,
    blockers(priorities, ties, reasons.partners, thresholds, node),
  )
  prove every group: Shortage {
    if group.side == found.side
        and graph.is_shortage(group)
        and is_kept_but_for(pairs, node, group) {
      every member in found.members { group.members.has(member) }
    }
  } by {
    short_group_is_closed(graph, pairs, reasons, node, group)
  }
}

proof fn reach_is_within(reasons: Reasons, node: Int, found: Shortage, group: List<Int>) {
  require reasons.is_reach(node, found),
    group.has(node),
    is_closed(reasons.edges, reasons.partners, group)
  claim every member in found.members { group.has(member) }
}

proof fn every_reach_is_reason(
  graph: Graph,
  priorities: [Int]?,
  ties: Ties,
  pairs: [Link],
  reasons: Reasons,
  thresholds: [u32],
) {
  require graph.is_pairing(pairs), graph.has_reasons(pairs, reasons)
  require graph.are_thresholds(reasons.side, priorities, ties, reasons.partners, thresholds)
  claim graph.gives_true_reasons(priorities, ties, pairs, reasons)

  prove every node: Int {
    every found: Shortage {
      if reasons.is_reach(node, found) {
        graph.is_smallest_short_group(pairs, node, found)
          and every member in found.members { not is_above(priorities, ties, node, member) }
      }
    }
  } by {
    reach_is_reason(graph, priorities, ties, pairs, reasons, thresholds, node, found)
  }
}
