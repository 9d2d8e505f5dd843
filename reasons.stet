// Why a node is left out. Reasons can overlap and be long, so each is found when it's asked for.

part of bipartite

// What it takes to find the reasons of one side. That side is the left one of `edges` and
// `partners`.
type Reasons { side: Side, edges: directed.Graph, partners: Partners } where partners.fit(edges)
  claim has_no_way_out(@edges, @partners)
  claim every neighbor, holder in @partners.right {
    holder == unpaired or @partners.left[holder] == neighbor
  }

// Returns none unless the thresholds show that the pairing keeps the right nodes of this side.
fn Graph.checked_reasons(
  self,
  side: Side,
  priorities: [Int]?,
  ties: Ties,
  pairing: Pairing,
  take edges: directed.Graph,
  thresholds: [u32],
) -> Reasons? {
  require @has_room_in(pairing.partners)
  require edges.node_count == @edges.node_count, has_targets_below(edges, @far_count(side))
  proved require @is_pairing(pairing.pairs), @has_edges(side, edges)
  claim if result is not none { @favors_side(side, priorities, pairing.pairs) }
  claim if result is not none and ties == :by_number {
    @keeps_by_rank(side, priorities, pairing.pairs)
  }

  claim if result is some(reasons) {
    reasons.side == side and @has_partners(side, pairing.pairs, reasons.partners)
  }

  claim if result is some(reasons) {
    @gives_true_reasons(priorities, ties, pairing.pairs, reasons)
  }

  partners = pairing.partners_from(side)
  if not @check_thresholds(side, priorities, ties, partners, thresholds) { return none }

  proof thresholds_show_none_does_better(
    self, side, priorities, ties, pairing.pairs, partners, thresholds,
  )
  proof thresholds_show_who_is_kept(
    self, side, priorities, ties, pairing.pairs, partners, thresholds,
  )
  proof blockers_leave_no_way_out(
    self, side, priorities, ties, pairing.pairs, edges, partners, thresholds,
  )
  reasons = Reasons { side, edges, partners }
  proof every_reach_is_reason(self, priorities, ties, pairing.pairs, reasons, thresholds)
  reasons
}

// An unpaired node could take the place of any that it reaches by an alternating path, and those
// are its reason. Nothing here may take time that goes with the whole graph.
fn Reasons.find(self, node: Int) -> Shortage? {
  require 0 <= node < @partners.left.size
  claim never panics
  claim terminates
  claim (result is none) == (@partners.left[node] != unpaired)
  claim if result is some(found) { @is_reach(node, found) }

  if @partners.left[node] != unpaired { return none }

  var members: List<Int> = [node], neighbors = Set<Int>()
  for done in 0..@partners.right.size + 1 {
    invariant done <= members.size and @are_reached(node, members, neighbors.keys())
    invariant every member in members[..done] {
      every neighbor in @edges.successors(member) { neighbors.has(neighbor) }
    }

    member = members.get(done) else break
    prove 0 <= member < @partners.left.size <= @edges.node_count
    for tried, neighbor in @edges.successors(member) {
      invariant done < members.size
        and members[done] == member
        and @are_reached(node, members, neighbors.keys())
      invariant every each in members[..done] {
        every other in @edges.successors(each) { neighbors.has(other) }
      }

      invariant every other in @edges.successors(member)[..tried] { neighbors.has(other) }

      proof holder_is_reached(self, node, members, neighbors.keys(), member, neighbor)
      holder = @partners.right[neighbor]
      if holder == unpaired { panic("a largest pairing has no path to an unpaired node") }
      if neighbors.add(neighbor) { members.push(holder) }
    }
  }

  proof neighbors_are_few(neighbors, @partners.right.size)
  prove every member in members {
    every neighbor in @edges.successors(member) { neighbors.has(neighbor) }
  }

  spec unsorted = members
  found = Shortage { side: @side, members: members.sorted(), neighbors: neighbors.keys().sorted() }
  proof sorting_keeps_reach(self, node, unsorted, neighbors.keys(), found)
  found
}

// This is the node's smallest short group, and the node ranks last in it.
pub spec fn Graph.is_reason(
  self,
  priorities: [Int]?,
  kept: [Link],
  node: Int,
  reason: Shortage,
) -> Bool {
  @is_smallest_short_group(kept, node, reason)
    and every member in reason.members { member == node or outranks(priorities, member, node) }
}

// A kept node has no reason. Any other has its smallest short group, in which nobody has a lower
// priority.
pub spec fn Graph.is_answer(
  self,
  side: Side,
  priorities: [Int]?,
  kept: [Link],
  node: Int,
  answer: Shortage?,
) -> Bool {
  reason = answer else return is_paired(kept, side, node)
  reason.side == side
    and not is_paired(kept, side, node)
    and @is_smallest_short_group(kept, node, reason)
    and every member in reason.members {
      priority_of(priorities, member) >= priority_of(priorities, node)
    }
}

// This is a group with one neighbor fewer than members, made of the node and kept ones. Every short
// group that's made of those has all of its members. So it's the only smallest one, and no smaller
// group within it is short.
pub spec fn Graph.is_smallest_short_group(self, kept: [Link], node: Int, reason: Shortage) -> Bool {
  Shortage { side, members, neighbors } = reason
  @is_shortage(reason)
    and is_ascending(members)
    and is_ascending(neighbors)
    and (every neighbor in neighbors { @is_neighbor(side, members, neighbor) })
    and neighbors.size == members.size - 1
    and members.has(node)
    and is_kept_but_for(kept, node, reason)
    and every group: Shortage {
      if group.side == side and @is_shortage(group) and is_kept_but_for(kept, node, group) {
        every member in members { group.members.has(member) }
      }
    }
}

pub spec fn is_kept_but_for(kept: [Link], node: Int, group: Shortage) -> Bool {
  every member in group.members { member == node or is_paired(kept, group.side, member) }
}

spec fn Graph.gives_true_reasons(
  self,
  priorities: [Int]?,
  ties: Ties,
  kept: [Link],
  reasons: Reasons,
) -> Bool {
  every node: Int {
    every found: Shortage {
      if reasons.is_reach(node, found) {
        @is_smallest_short_group(kept, node, found)
          and every member in found.members { not is_above(priorities, ties, node, member) }
      }
    }
  }
}

// The edges are the graph's links, and the partners are those of the pairs.
spec fn Graph.has_reasons(self, pairs: [Link], reasons: Reasons) -> Bool {
  @has_partners(reasons.side, pairs, reasons.partners) and @has_edges(reasons.side, reasons.edges)
}

// These are all the nodes that alternating paths reach from an unpaired node.
spec fn Reasons.is_reach(self, node: Int, found: Shortage) -> Bool {
  Shortage { side, members, neighbors } = found
  side == @side
    and is_ascending(members)
    and is_ascending(neighbors)
    and @are_reached(node, members, neighbors)
    and every member in members {
      every neighbor in @edges.successors(member) { neighbors.has(neighbor) }
    }
}

// These are some of them: the node itself, and those that hold the neighbors.
spec fn Reasons.are_reached(self, node: Int, members: [Int], neighbors: [Int]) -> Bool {
  0 <= node < @partners.left.size
    and @partners.left[node] == unpaired
    and members.has(node)
    and members.size == neighbors.size + 1
    and members.all_distinct(member => member)
    and (every member in members {
      0 <= member < @partners.left.size
        and (member == node or neighbors.has(@partners.left[member]))
    })
    and (every neighbor in neighbors {
      0 <= neighbor < @partners.right.size
        and members.has(@partners.right[neighbor])
        and any member in members { has_edge(@edges, member, neighbor) }
    })
    and every group: List<Int> {
      if group.has(node) and is_closed(@edges, @partners, group) {
        every member in members { group.has(member) }
      }
    }
}

// The group holds every neighbor that it has.
spec fn is_closed(edges: directed.Graph, partners: Partners, group: [Int]) -> Bool {
  every member in 0..edges.node_count {
    every neighbor in edges.successors(member) {
      if group.has(member) {
        neighbor < partners.right.size
          and partners.right[neighbor] != unpaired
          and group.has(partners.right[neighbor])
      }
    }
  }
}

// No alternating path leads from an unpaired node to another.
spec fn has_no_way_out(edges: directed.Graph, partners: Partners) -> Bool {
  every node, partner in partners.left {
    if partner == unpaired {
      any group: List<Int> { group.has(node) and is_closed(edges, partners, group) }
    }
  }
}
