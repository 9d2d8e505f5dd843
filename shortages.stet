// The groups that keep a pairing from being larger.

part of bipartite

// Some nodes of one side that have too few neighbors between them to all be paired. Every largest
// pairing leaves out `members.size - neighbors.size` of them, and any member can be one of those.
pub data Shortage {
  // The side that the members are on.
  side: Side,

  // These are both in ascending order. The neighbors are all the nodes that any member is linked
  // to.
  members: List<Int>,
  neighbors: List<Int>,
}

// Splits an unbalanced part into its connected pieces, in order of their first members. `members`
// and `neighbors` are the part's nodes on its larger and its smaller side.
fn Graph.shortages(self, side: Side, members: [Int], neighbors: [Int]) -> List<Shortage> {
  require members.all(node => 0 <= node < @near_count(side))
  require neighbors.all(node => 0 <= node < @far_count(side))
  proved require @is_unbalanced(side, members, neighbors), @uses_up(side, members, neighbors)
  claim never panics
  claim every shortage in result {
    shortage.side == side and @is_shortage(shortage) and @is_piece(shortage)
  }

  claim @lists_every_spare(side, result) and are_apart(result)
  claim are_listed_in_order(result)

  if members.is_empty() { return [] }

  first_far = @near_count(side)
  roots = @roots(side, flags_of(members, first_far))

  // A piece's root is its first member, so that's the one that starts its shortage.
  var shortages = List<Shortage>(), position_of_root = List.filled(first_far, -1)
  spec var firsts = List<Int>()
  for done, member in members {
    invariant firsts.size == shortages.size and is_ascending(firsts)
    invariant every at, first in firsts {
      members[..done].has(first) and roots[first] == first and position_of_root[first] == at
    }

    invariant every each in members[..done] { firsts.has(roots[each]) }
    invariant every at, shortage in shortages {
      shortage.side == side
        and shortage.neighbors.is_empty()
        and has_root(members[..done], 0, roots, firsts[at], shortage.members)
    }

    root = roots[member]
    if root == member {
      position_of_root[member] = shortages.size
      shortages.push(Shortage { side, members: [], neighbors: [] })
      spec firsts = firsts + [root]
    }

    shortage_of(edit shortages, position_of_root, root).members.push(member)
  }

  for done, neighbor in neighbors {
    invariant every at, shortage in shortages {
      shortage.side == side
        and has_root(members, 0, roots, firsts[at], shortage.members)
        and has_root(neighbors[..done], first_far, roots, firsts[at], shortage.neighbors)
    }

    shortage_of(edit shortages, position_of_root, roots[first_far + neighbor]).neighbors
      .push(neighbor)
  }

  prove every at, shortage in shortages { @is_shortage(shortage) and @is_piece(shortage) } by {
    piece_is_shortage(self, side, members, neighbors, roots, firsts[at], shortage)
  }

  shortages
}

fn shortage_of(shortages: [Shortage], position_of_root: [Int], root: Size) -> edit Shortage {
  shortages.get(position_of_root.get(root) else -1) else panic("a root has started its shortage")
}

// Here the nodes of both sides are numbered together, and the members' side comes first. This gives
// each node the lowest number that the members' links connect it to.
fn Graph.roots(self, side: Side, is_member: [Bool]) -> List<Size> {
  require is_member.size == @near_count(side)
  proved require every node, is_flagged in is_member { is_flagged == @can_spare(side, node) }
  claim result.size == @near_count(side) + @far_count(side)
  claim @are_roots(side, @links, result)

  first_far = @near_count(side)
  count = first_far + @far_count(side)
  var pieces = directed.UnionFind.new()
  for done, link in @links {
    invariant @are_roots(side, @links[..done], roots_in(pieces, count))

    if is_member[link.near(side)] {
      spec before = roots_in(pieces, count)
      _ = pieces.union(link.near(side), first_far + link.far(side))
      proof union_keeps_roots(self, side, done, before, roots_in(pieces, count))
    }
  }

  pieces.labels(count)
}

// Two nodes have the same root if one of the members' links joins them, and only if some chain of
// those links does.
spec fn Graph.are_roots(self, side: Side, links: [Link], roots: [Int]) -> Bool {
  first_far = @near_count(side)
  roots.size == first_far + @far_count(side)
    and (every node, root in roots {
      0 <= root <= node and roots[root] == root and (root == node or @can_spare(side, root))
    })
    and (every link in links {
      if @can_spare(side, link.end(side)) and 0 <= link.end(side.other()) < @far_count(side) {
        roots[link.end(side)] == roots[first_far + link.end(side.other())]
      }
    })
    and every group: Nodes {
      if @has_whole_pieces(side, group) {
        every node, root in roots {
          @has_number(side, group, node) == @has_number(side, group, root)
        }
      }
    }
}

spec fn roots_in(pieces: directed.UnionFind, count: Int) -> [Int] {
  range_list(0, count).map(node => pieces.smallest_in_set(node))
}

spec fn Graph.has_number(self, side: Side, group: Nodes, number: Int) -> Bool {
  if number < @near_count(side) {
    group.on(side).has(number)
  } else {
    group.on(side.other()).has(number - @near_count(side))
  }
}

// `listed` has exactly those of `nodes` that have this root. Their numbers start at `first`.
spec fn has_root(nodes: [Int], first: Int, roots: [Int], root: Int, listed: [Int]) -> Bool {
  is_ascending(listed)
    and (every node in listed {
      nodes.has(node) and 0 <= first + node < roots.size and roots[first + node] == root
    })
    and every node in nodes {
      0 <= first + node < roots.size and (roots[first + node] != root or listed.has(node))
    }
}

// Every largest pairing pairs each of the neighbors with one of the members.
spec fn Graph.uses_up(self, side: Side, members: [Int], neighbors: [Int]) -> Bool {
  every pairs: List<Link> {
    if @is_largest(pairs) {
      every neighbor in neighbors {
        any pair in pairs {
          pair.end(side.other()) == neighbor and members.has(pair.end(side))
        }
      }
    }
  }
}

// The members are different nodes of the graph, all their neighbors are listed, and that list is
// shorter than theirs.
pub spec fn Graph.is_shortage(self, shortage: Shortage) -> Bool {
  Shortage { side, members, neighbors } = shortage
  members.all_distinct(node => node) and neighbors.size < members.size and match side {
    :left => (every node in members { 0 <= node < @left_count }) and every link in @links {
      if members.has(link.left) { neighbors.has(link.right) }
    }
    :right => (every node in members { 0 <= node < @right_count }) and every link in @links {
      if members.has(link.right) { neighbors.has(link.left) }
    }
  }
}

// Any member can be left out, each neighbor is linked to a member, and the members are connected.
pub spec fn Graph.is_piece(self, shortage: Shortage) -> Bool {
  Shortage { side, members, neighbors } = shortage
  is_ascending(members)
    and is_ascending(neighbors)
    and (every member in members { @can_spare(side, member) })
    and (every neighbor in neighbors { @is_neighbor(side, members, neighbor) })
    and every group: Nodes {
      if @has_whole_pieces(side, group) {
        every member in members { group.on(side).has(member) == group.on(side).has(members[0]) }
      }
    }
}

// No link of this side's unbalanced part leads into the group or out of it.
pub spec fn Graph.has_whole_pieces(self, side: Side, group: Nodes) -> Bool {
  every link in @links {
    if @can_spare(side, link.end(side)) { group.left.has(link.left) == group.right.has(link.right) }
  }
}

// Each node of this side that some largest pairing leaves out is a member of a shortage.
pub spec fn Graph.lists_every_spare(self, side: Side, shortages: [Shortage]) -> Bool {
  every node: Int {
    if @can_spare(side, node) {
      any shortage in shortages { shortage.side == side and shortage.members.has(node) }
    }
  }
}

// No two shortages of one side share a member or a neighbor.
pub spec fn are_apart(shortages: [Shortage]) -> Bool {
  every later, shortage in shortages {
    every at in 0..later {
      if shortages[at].side == shortage.side {
        (every member in shortage.members { not shortages[at].members.has(member) })
          and every neighbor in shortage.neighbors { not shortages[at].neighbors.has(neighbor) }
      }
    }
  }
}

// The left side's shortages come first, and each side's are in order of their first members.
pub spec fn are_listed_in_order(shortages: [Shortage]) -> Bool {
  every later, shortage in shortages {
    every at in 0..later {
      if shortages[at].side == shortage.side {
        shortages[at].members.first() is some(first)
          and every member in shortage.members { first < member }
      } else {
        shortages[at].side == :left
      }
    }
  }
}

// The members are exactly the nodes of this side that some largest pairing leaves out, and the
// neighbors are exactly theirs.
pub spec fn Graph.is_unbalanced(self, side: Side, members: [Int], neighbors: [Int]) -> Bool {
  is_ascending(members)
    and is_ascending(neighbors)
    and (every node: Int { members.has(node) == @can_spare(side, node) })
    and every node: Int { neighbors.has(node) == @is_neighbor(side, members, node) }
}

pub spec fn Graph.is_neighbor(self, side: Side, members: [Int], node: Int) -> Bool {
  any link in @links {
    members.has(link.end(side)) and link.end(side.other()) == node
  }
}
