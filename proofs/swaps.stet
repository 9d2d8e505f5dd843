// Why a walk along the needs gives another largest pairing.

part of bipartite

// Each node of the walk takes the next one's partner. If a node comes twice, the loop is left out.
spec fn shifted(pairs: [Link], walk: [Int]) -> [Link] {
  decreases walk.size

  if walk.size <= 1 { return pairs }
  before = walk[..walk.size - 1]
  last = walk[walk.size - 1]
  if before.find(last) is some(at) { return shifted(pairs, walk[..at + 1]) }
  taker = walk[walk.size - 2]
  if not 0 <= taker < max_count { return pairs }
  shifted(pairs, before)
    .map(pair => if pair.left == last { Link { ..pair, left: taker } } else { pair })
}

// If the walk's first node was unpaired, then its last one is now. The right nodes stay paired.
proof fn shift_frees_last(graph: Graph, pairs: [Link], walk: [Int]) {
  require walk.size > 0, every node in walk { 0 <= node < max_count }
  require graph.is_pairing(pairs), not pairs_left(pairs, walk[0])
  require every at in 1..walk.size {
    walk[at] == walk[0] or graph.can_take_partner(pairs, walk[at - 1], walk[at])
  }

  decreases walk.size

  spec other = shifted(pairs, walk)
  claim graph.frees(pairs, other, walk[walk.size - 1])
  claim every at, pair in pairs { other[at] == pair or walk.has(pair.left) }

  if walk.size == 1 { return }
  before = walk[..walk.size - 1]
  if before.find(walk[walk.size - 1]) is some(at) {
    shift_frees_last(graph, pairs, walk[..at + 1])
  } else {
    shift_frees_last(graph, pairs, before)
  }
}

// `other` pairs the same right nodes as `pairs`, and leaves out `left`.
spec fn Graph.frees(self, pairs: [Link], other: [Link], left: Int) -> Bool {
  @is_pairing(other)
    and not pairs_left(other, left)
    and other.size == pairs.size
    and every at, pair in pairs { other[at].right == pair.right }
}

// `rest` has all the pairs but that of `from`, so `from` can pass its freedom on to `to`.
proof fn freedom_is_passed_on(
  graph: Graph,
  pairs: List<Link>,
  needs: directed.Graph,
  rest: List<Link>,
  from: Int,
  to: Int,
) {
  require graph.are_needs(pairs, needs), reaches(needs, from, to), graph.is_pairing(rest)
  require not pairs_left(rest, from), every pair in pairs { pair.left == from or rest.has(pair) }
  claim any other: List<Link> { graph.frees(rest, other, to) }

  if from == to { return }

  prove every walk: Walk {
    if leads(needs, walk, from, to) {
      any other: List<Link> { graph.frees(rest, other, to) }
    }
  } by {
    // Each edge of the walk lets one node take the next one's partner.
    prove every at in 1..walk.nodes.size {
      graph.can_take_partner(pairs, walk.nodes[at - 1], walk.nodes[at])
    }

    shift_frees_last(graph, rest, walk.nodes)
  }
}

// An unpaired left node can free any that it reaches.
proof fn reached_left_is_spare(
  graph: Graph,
  pairs: List<Link>,
  needs: directed.Graph,
  from: Int,
  to: Int,
) {
  require graph.is_largest(pairs), graph.are_needs(pairs, needs), reaches(needs, from, to)
  require not pairs_left(pairs, from), 0 <= to < graph.left_count
  claim graph.can_spare_left(to)

  freedom_is_passed_on(graph, pairs, needs, pairs, from, to)
}

// A pair can be given up for a link whose left node it reaches, if that link's right node is then
// free.
proof fn pair_is_traded(
  graph: Graph,
  pairs: List<Link>,
  needs: directed.Graph,
  pair: Link,
  link: Link,
) {
  require graph.is_largest(pairs),
    graph.are_needs(pairs, needs),
    pairs.has(pair),
    graph.links.has(link)
  require reaches(needs, pair.left, link.left)
  require link.right == pair.right or not pairs_right(pairs, link.right)
  claim graph.can_use(link) and (link.right == pair.right or graph.can_spare_right(pair.right))

  if pairs.find(pair) is some(at) {
    rest = pairs.without(at)
    freedom_is_passed_on(graph, pairs, needs, rest, pair.left, link.left)
    prove every other: List<Link> {
      if graph.frees(rest, other, link.left) {
        graph.can_use(link) and (link.right == pair.right or graph.can_spare_right(pair.right))
      }
    } by {
      as_large_is_largest(graph, pairs, other + [link])
    }
  }
}

proof fn as_large_is_largest(graph: Graph, pairs: List<Link>, other: List<Link>) {
  require graph.is_largest(pairs), graph.is_pairing(other), other.size >= pairs.size
  claim graph.is_largest(other)
}

proof fn ends_can_be_spared(
  graph: Graph,
  pairs: List<Link>,
  needs: directed.Graph,
  is_unpaired: [Bool],
  has_spare_link: [Bool],
  levels: Levels,
) {
  require graph.is_largest(pairs), graph.are_levels(pairs, levels), graph.are_needs(pairs, needs)
  require graph.have_spare_links(pairs, has_spare_link)
  require every left, is_flagged in is_unpaired {
    if is_flagged { not pairs_left(pairs, left) }
  }

  require every left, level in levels.left {
    if level == 0 { is_reached(needs, is_unpaired, left) }
  }

  require every left, level in levels.left {
    if level == levels.last { reaches_goal(needs, has_spare_link, left) }
  }

  claim graph.can_spare_ends(levels)

  prove every left in 0..graph.left_count {
    every start in 0..is_unpaired.size {
      if is_unpaired[start] and reaches(needs, start, left) { graph.can_spare_left(left) }
    }
  } by {
    reached_left_is_spare(graph, pairs, needs, start, left)
  }

  prove every pair in pairs {
    every link in graph.links {
      if reaches(needs, pair.left, link.left) and not pairs_right(pairs, link.right) {
        graph.can_spare_right(pair.right)
      }
    }
  } by {
    pair_is_traded(graph, pairs, needs, pair, link)
  }
}

// A link can take the place of a pair, if a largest pairing leaves out one of its two nodes.
proof fn link_is_swapped_in(graph: Graph, pairs: List<Link>, link: Link) {
  require graph.is_largest(pairs), graph.links.has(link)
  require not pairs_left(pairs, link.left) or not pairs_right(pairs, link.right)
  claim graph.can_use(link)

  if pairs.find_where(pair => pair.left == link.left or pair.right == link.right) is some(at) {
    as_large_is_largest(graph, pairs, pairs.with_item_at(at, link))
  } else {
    as_large_is_largest(graph, pairs, pairs + [link])
  }
}

// In an unbalanced part, one of a link's nodes can be freed. In a block, the link closes a cycle.
proof fn level_links_are_usable(
  graph: Graph,
  pairs: List<Link>,
  needs: directed.Graph,
  levels: Levels,
) {
  require graph.is_largest(pairs), graph.are_levels(pairs, levels), graph.are_needs(pairs, needs)
  require graph.can_spare_ends(levels), blocks_are_connected(needs, levels.left, levels.last)
  claim graph.can_use_level_links(levels)

  prove every link in graph.links {
    every other: List<Link> {
      if graph.is_largest(other)
          and (not pairs_left(other, link.left) or not pairs_right(other, link.right)) {
        graph.can_use(link)
      }
    }
  } by {
    link_is_swapped_in(graph, other, link)
  }

  cycles_are_usable(graph, pairs, needs)
}

proof fn cycles_are_usable(graph: Graph, pairs: List<Link>, needs: directed.Graph) {
  require graph.is_largest(pairs), graph.are_needs(pairs, needs)
  claim every link in graph.links {
    every pair in pairs {
      if pair.right == link.right and reaches(needs, pair.left, link.left) { graph.can_use(link) }
    }
  } by {
    pair_is_traded(graph, pairs, needs, pair, link)
  }
}

// An edge that left the group would be on a cycle, so its link would be usable.
proof fn group_has_cycles(
  graph: Graph,
  pairs: List<Link>,
  needs: directed.Graph,
  group: Nodes,
  from: Int,
  to: Int,
) {
  require graph.is_largest(pairs), graph.are_needs(pairs, needs), graph.keeps_together(group)
  require reaches(needs, from, to), reaches(needs, to, from), group.left.has(from)
  claim group.left.has(to)

  if group.left.has(to) { return }
  reach.walk_leaves_by_edge(needs, group.left, from, to)
  cycles_are_usable(graph, pairs, needs)
}

proof fn blocks_are_whole(graph: Graph, pairs: List<Link>, needs: directed.Graph, levels: Levels) {
  require graph.is_largest(pairs), graph.are_needs(pairs, needs)
  require blocks_are_connected(needs, levels.left, levels.last)
  claim graph.has_whole_blocks(levels)

  prove every group: Nodes {
    every from in 0..levels.left.size {
      every to in 0..levels.left.size {
        if graph.keeps_together(group)
            and reaches(needs, from, to)
            and reaches(needs, to, from)
            and group.left.has(from) {
          group.left.has(to)
        }
      }
    }
  } by {
    group_has_cycles(graph, pairs, needs, group, from, to)
  }
}
