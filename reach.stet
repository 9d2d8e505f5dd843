// Which nodes of a directed graph lead to which. The package `graph` proposes the strongly
// connected components, and claims nothing about them, so they're checked here.

part proofs/reach

import graph as directed

// Components whose members are known to all reach one another. Each comes after the others that it
// reaches.
pub fn components_of(graph: directed.Graph) -> directed.Components {
  require has_targets_below(graph, graph.node_count)
  claim result.labels.size == graph.node_count
  claim are_strongly_connected(graph, result)

  components = graph.strongly_connected_components()
  if not check_components(graph, components) { panic("a component fails its check") }
  components
}

// Flags the nodes that a start reaches. This goes down the components, which have to be in order.
// It isn't `pub`, or each program that adds the package would have to prove its `proved require`.
internal fn descendants(
  graph: directed.Graph,
  components: directed.Components,
  is_start: [Bool],
) -> List<Bool> {
  require has_targets_below(graph, graph.node_count)
  require components.labels.size == graph.node_count, is_start.size == graph.node_count
  proved require are_strongly_connected(graph, components)
  claim result.size == graph.node_count
  claim every node, is_flagged in result {
    if is_flagged { is_reached(graph, is_start, node) }
  }

  var flags = copy is_start
  for component in reverse 0..components.count {
    members = components.members(component)
    if not members.any(member => flags[member]) { continue }
    for member in members {
      flags[member] = true
      for target in graph.successors(member) {
        proof edge_reaches(graph, member, target)
        flags[target] = true
      }
    }
  }

  flags
}

// Flags the nodes that reach a goal. This goes up the components, so it needs no reversed graph.
internal fn ancestors(
  graph: directed.Graph,
  components: directed.Components,
  is_goal: [Bool],
) -> List<Bool> {
  require has_targets_below(graph, graph.node_count)
  require components.labels.size == graph.node_count, is_goal.size == graph.node_count
  proved require are_strongly_connected(graph, components)
  claim result.size == graph.node_count
  claim every node, is_flagged in result {
    if is_flagged { reaches_goal(graph, is_goal, node) }
  }

  var flags = copy is_goal
  for component in 0..components.count {
    invariant every node, is_flagged in flags {
      if is_flagged { reaches_goal(graph, is_goal, node) }
    }

    members = components.members(component)
    exit = members.first_where(
      member => flags[member] or graph.successors(member).any(target => flags[target])
    ) else continue
    prove every target in graph.successors(exit) { reaches(graph, exit, target) } by {
      edge_reaches(graph, exit, target)
    }

    prove reaches_goal(graph, is_goal, exit)
    for member in members { flags[member] = true }
  }

  flags
}

// The last member of a component is its root. This checks that the root reaches each of the others,
// and that each reaches the root. One pass is enough for either, since the members are in the
// reverse of the order that a depth-first search entered them.
fn check_components(graph: directed.Graph, components: directed.Components) -> Bool {
  require has_targets_below(graph, graph.node_count)
  require components.labels.size == graph.node_count
  claim if result { are_strongly_connected(graph, components) }

  var sources = List.filled_by(graph.node_count, node => u32(node))
  var furthest = List.filled(graph.node_count, 0)
  for component in 0..components.count {
    members = components.members(component)
    if members.size <= 1 { continue }
    if not root_reaches_all(graph, members, edit sources) { return false }
    if not all_reach_root(graph, members, edit furthest) { return false }
  }

  true
}

// Each member has to have an edge from a later one. `sources` has a node that reaches each node.
inline fn root_reaches_all(graph: directed.Graph, members: [u32], edit sources: [u32]) -> Bool {
  require sources.size == graph.node_count
  require members.size > 0, members.all(member => member < graph.node_count)
  proved require are_sources(graph, sources)
  claim are_sources(graph, sources)
  claim if result {
    every member in members { reaches(graph, members[members.size - 1], member) }
  }

  root = members[members.size - 1]
  sources[root] = root
  for at, member in reverse members {
    // So whatever this member's edges lead to, the root reaches too.
    invariant every later in at..members.size { reaches(graph, root, members[later]) }

    if sources[member] != root { return false }
    for target in graph.successors(member) {
      proof edge_reaches(graph, member, target)
      sources[target] = root
    }
  }

  true
}

// Each member but the root has to reach a later one. `furthest` has the position of the last member
// that a node is known to reach, counted from 1. It's all 0 between calls.
inline fn all_reach_root(graph: directed.Graph, members: [u32], edit furthest: [Int]) -> Bool {
  require furthest.size == graph.node_count
  require members.size > 0, members.all(member => member < graph.node_count)
  proved require every position in furthest { position == 0 }
  claim if result {
    every position in furthest { position == 0 }
  }

  claim if result {
    every member in members { reaches(graph, member, members[members.size - 1]) }
  }

  for at, member in members { furthest[member] = at + 1 }

  for at, member in members[..members.size - 1] {
    invariant are_furthest(graph, members, furthest)
    invariant every done in 0..at { reaches_later(graph, members, done) }

    var position = 0
    for target in graph.successors(member) {
      invariant position == 0
        or (0 < position <= members.size and reaches(graph, member, members[position - 1]))

      proof edge_reaches(graph, member, target)
      position = max(position, furthest[target])
    }

    if position <= at + 1 { return false }
    furthest[member] = position
  }

  // Going on to a later member each time has to end at the root.
  prove every at in 0..members.size { reaches(graph, members[at], members[members.size - 1]) }

  for member in members { furthest[member] = 0 }
  true
}

pub fn has_targets_below(graph: directed.Graph, count: Size) -> Bool {
  graph.targets.all(target => target < count)
}

pub spec fn has_edge(graph: directed.Graph, from: Int, to: Int) -> Bool {
  0 <= from < graph.node_count and any target in graph.successors(from) { target == to }
}

// Nodes that each have an edge to the next. They may repeat.
pub spec data Walk { nodes: List<Int> }

pub spec fn is_walk(graph: directed.Graph, nodes: [Int]) -> Bool {
  nodes.size > 0 and every at in 1..nodes.size { has_edge(graph, nodes[at - 1], nodes[at]) }
}

pub spec fn leads(graph: directed.Graph, walk: Walk, from: Int, to: Int) -> Bool {
  is_walk(graph, walk.nodes) and walk.nodes[0] == from and walk.nodes[walk.nodes.size - 1] == to
}

// A node reaches itself, and wherever a walk from it leads.
pub spec fn reaches(graph: directed.Graph, from: Int, to: Int) -> Bool {
  opaque
  from == to or any walk: Walk { leads(graph, walk, from, to) }
}

pub spec fn is_reached(graph: directed.Graph, is_start: [Bool], node: Int) -> Bool {
  any start in 0..is_start.size { is_start[start] and reaches(graph, start, node) }
}

pub spec fn reaches_goal(graph: directed.Graph, is_goal: [Bool], node: Int) -> Bool {
  any goal in 0..is_goal.size { is_goal[goal] and reaches(graph, node, goal) }
}

pub spec fn all_reach(graph: directed.Graph, nodes: [u32]) -> Bool {
  every from in nodes {
    every to in nodes { reaches(graph, from, to) }
  }
}

pub spec fn are_strongly_connected(graph: directed.Graph, components: directed.Components) -> Bool {
  every component in 0..components.count { all_reach(graph, components.members(component)) }
}

spec fn are_sources(graph: directed.Graph, sources: [u32]) -> Bool {
  every node, source in sources { reaches(graph, source, node) }
}

spec fn are_furthest(graph: directed.Graph, members: [u32], furthest: [Int]) -> Bool {
  every node, position in furthest {
    position == 0
      or (0 < position <= members.size
        and reaches(graph, node, members[position - 1])
        and any member in members { member == node })
  }
}

spec fn reaches_later(graph: directed.Graph, members: [u32], at: Int) -> Bool {
  0 <= at and any later in at + 1..members.size { reaches(graph, members[at], members[later]) }
}
