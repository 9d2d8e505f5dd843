// Levels say which part or block each node is in, and the rest of a Structure is read off them.

part of bipartite

// The oversupplied part has level 0, and the undersupplied part has the last level. The blocks come
// between them, in dependency order. So no link leads from a left node to a higher right node.
type Levels { left: List<u32>, right: List<u32>, last: u32 } where last > 0

// The level of a node that hasn't been given one. It's past the last, so the check refuses it.
const no_level: u32 = 0xffff_ffff

fn Graph.find_levels(self, pairing: Pairing) -> Levels {
  require @has_room_in(pairing.partners)
  proved require @is_largest(pairing.pairs)
  claim result.left.size == @left_count and result.right.size == @right_count
  claim @are_levels(pairing.pairs, result) and result.has_no_gap()
  claim @can_spare_ends(result) and @can_use_level_links(result) and @has_whole_blocks(result)

  (needs, has_spare_link) = @needs(pairing)
  components = reach.components_of(needs)

  // An unpaired left node can take the partner of any node that it needs, which is then unpaired in
  // its turn. In the same way, a node with a spare link can give up its partner to one that needs
  // it.
  is_unpaired = pairing.partners.left.map(right => right == unpaired)
  is_oversupplied = reach.descendants(needs, components, is_unpaired)
  is_undersupplied = reach.ancestors(needs, components, has_spare_link)

  // The other nodes make up the blocks. A component comes after all those that it needs.
  var left_levels = is_oversupplied.map(is_first => if is_first { u32(0) } else { no_level })
  var level: u32 = 1
  for component in 0..components.count {
    invariant every left, other in left_levels {
      other == no_level or 0 < other < level or (other == 0 and is_oversupplied[left])
    }

    // Each level so far went to the members of one component.
    invariant blocks_are_connected(needs, left_levels, level)

    members = components.members(component)
    if members.all(left => is_oversupplied[left] or is_undersupplied[left]) { continue }
    spec before = left_levels
    for left in members {
      invariant every node, other in left_levels {
        other == before[node] or (other == level and members.has(u32(node)))
      }

      left_levels[left] = level
    }

    level += 1
  }

  for left, is_last in is_undersupplied {
    if is_last { left_levels[left] = level }
  }

  right_levels =
    pairing.partners.right.map(left => if left == unpaired { level } else { left_levels[left] })

  levels = Levels { left: left_levels, right: right_levels, last: level }
  if not @check_levels(pairing.pairs, levels) { panic("the order of the blocks fails its check") }

  proof ends_can_be_spared(self, pairing.pairs, needs, is_unpaired, has_spare_link, levels)
  proof level_links_are_usable(self, pairing.pairs, needs, levels)
  proof blocks_are_whole(self, pairing.pairs, needs, levels)
  levels
}

// One left node needs another if it's linked to that one's partner. This also flags the left nodes
// that have a spare link, which is one to an unpaired node.
fn Graph.needs(self, pairing: Pairing) -> (directed.Graph, List<Bool>) {
  require @has_room_in(pairing.partners)
  claim result.0.node_count == @left_count and has_targets_below(result.0, @left_count)
  claim result.1.size == @left_count
  claim @are_needs(pairing.pairs, result.0) and @have_spare_links(pairing.pairs, result.1)

  var needs = directed.Graph.new(), has_spare_link = List.filled(@left_count, false)
  for left in 0..@left_count {
    invariant needs.first_edge(left) == needs.targets.size

    spec before = needs
    for right in @edges.successors(left) {
      invariant every to in needs.targets[before.targets.size..] {
        @can_take_partner(pairing.pairs, left, to)
      }

      partner = pairing.partners.right[right]
      if partner == unpaired { has_spare_link[left] = true } else { needs.add(partner) }
    }

    needs.end_node()
  }

  (needs, has_spare_link)
}

fn Graph.check_levels(self, pairs: [Link], levels: Levels) -> Bool {
  require are_within(pairs, @left_count, @right_count)
  claim if result { @are_levels(pairs, levels) and levels.has_no_gap() }

  if levels.left.size != @left_count or levels.right.size != @right_count { return false }

  var is_left_paired = List.filled(@left_count, false)
  var is_right_paired = List.filled(@right_count, false)
  for pair in pairs {
    invariant every left, is_paired in is_left_paired {
      if is_paired { pairs_left(pairs, left) }
    }

    invariant every right, is_paired in is_right_paired {
      if is_paired { pairs_right(pairs, right) }
    }

    if levels.left[pair.left] != levels.right[pair.right] { return false }
    is_left_paired[pair.left] = true
    is_right_paired[pair.right] = true
  }

  for left, level in levels.left {
    if level > levels.last or (level > 0 and not is_left_paired[left]) { return false }
  }

  for right, level in levels.right {
    if level != levels.last and not is_right_paired[right] { return false }
  }

  @links.all(link => levels.right[link.right] <= levels.left[link.left]) and levels.check_no_gap()
}

fn Levels.check_no_gap(self) -> Bool {
  claim if result { @has_no_gap() }

  var is_used = List.filled(@last, false)
  for level in @left {
    invariant every each in 0..@last {
      if is_used[each] {
        any other in @left { other == each }
      }
    }

    if level < @last { is_used[level] = true }
  }

  for level in 1..@last {
    if not is_used[level] { return false }
  }

  true
}

fn Levels.is_block(self, level: u32) -> Bool { 0 < level < @last }

fn Levels.place(self, level: u32) -> Place {
  if @is_block(level) {
    :block(level - 1)
  } else if level == 0 {
    :oversupplied
  } else {
    :undersupplied
  }
}

fn Levels.nodes_at(self, level: u32) -> Nodes {
  claim result.left.all(left => 0 <= left < @left.size)
  claim result.right.all(right => 0 <= right < @right.size)
  claim @lists_level(result, level)

  Nodes { left: positions_of(level, @left), right: positions_of(level, @right) }
}

// These are exactly the nodes that have this level.
spec fn Levels.lists_level(self, nodes: Nodes, level: u32) -> Bool {
  are_positions_of(level, @left, nodes.left) and are_positions_of(level, @right, nodes.right)
}

// Every node has a level, no link leads up, and the levels fit the pairs.
spec fn Graph.are_levels(self, pairs: [Link], levels: Levels) -> Bool {
  levels.left.size == @left_count
    and levels.right.size == @right_count
    and (every link in @links { levels.right[link.right] <= levels.left[link.left] })
    and levels.fits(pairs)
}

// Each pair is level. A left node can only be unpaired at the first level, and a right node at the
// last.
spec fn Levels.fits(self, pairs: [Link]) -> Bool {
  (every pair in pairs { is_level(pair, self) })
    and (every left, level in @left { level <= @last and (level == 0 or pairs_left(pairs, left)) })
    and every right, level in @right { level == @last or pairs_right(pairs, right) }
}

spec fn is_level(link: Link, levels: Levels) -> Bool {
  0 <= link.left < levels.left.size
    and 0 <= link.right < levels.right.size
    and levels.left[link.left] == levels.right[link.right]
}

// Each edge leads from a left node to the partner of a node that it's linked to.
spec fn Graph.are_needs(self, pairs: [Link], needs: directed.Graph) -> Bool {
  needs.node_count == @left_count and every from in 0..needs.node_count {
    every to in needs.successors(from) { @can_take_partner(pairs, from, to) }
  }
}

spec fn Graph.can_take_partner(self, pairs: [Link], from: Int, to: Int) -> Bool {
  0 <= from < @left_count and any pair in pairs {
    pair.left == to and @links.has(Link { left: from, right: pair.right })
  }
}

spec fn Graph.have_spare_links(self, pairs: [Link], flags: [Bool]) -> Bool {
  every left, is_flagged in flags {
    if is_flagged {
      any link in @links { link.left == left and not pairs_right(pairs, link.right) }
    }
  }
}

// Some largest pairing leaves out any one left node of the first level, or right node of the last.
spec fn Graph.can_spare_ends(self, levels: Levels) -> Bool {
  (every left, level in levels.left {
    if level == 0 { @can_spare_left(left) }
  })
    and every right, level in levels.right {
      if level == levels.last { @can_spare_right(right) }
    }
}

spec fn Levels.has_no_gap(self) -> Bool {
  every level in 1..@last {
    any other in @left { other == level }
  }
}

// The left nodes of each block all reach one another.
spec fn blocks_are_connected(needs: directed.Graph, levels: [u32], last: u32) -> Bool {
  every from, level in levels {
    every to, other in levels {
      if 0 < level < last and level == other { reaches(needs, from, to) }
    }
  }
}

spec fn Graph.can_use_level_links(self, levels: Levels) -> Bool {
  every link in @links {
    if is_level(link, levels) { @can_use(link) }
  }
}

// A group that's always paired among itself has all of a block's left nodes, or none.
spec fn Graph.has_whole_blocks(self, levels: Levels) -> Bool {
  every group: Nodes {
    if @keeps_together(group) {
      every from, level in levels.left {
        every to, other in levels.left {
          if 0 < level < levels.last and level == other and group.left.has(from) {
            group.left.has(to)
          }
        }
      }
    }
  }
}
