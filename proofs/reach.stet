// Why walks can be joined, and what follows from that.

part of reach

pub proof fn reaches_itself(graph: directed.Graph, from: Int, to: Int) {
  about reaches(graph, from, to)
  claim if from == to { reaches(graph, from, to) }
}

proof fn walk_reaches(graph: directed.Graph, walk: Walk, from: Int, to: Int) {
  require leads(graph, walk, from, to)
  claim reaches(graph, from, to)
}

pub proof fn edge_reaches(graph: directed.Graph, from: Int, to: Int) {
  require has_edge(graph, from, to)
  claim reaches(graph, from, to)

  walk_reaches(graph, Walk { nodes: [from, to] }, from, to)
}

pub proof fn reach_joins(graph: directed.Graph, from: Int, through: Int, to: Int) {
  about reaches(graph, from, through), reaches(graph, through, to)

  require reaches(graph, from, through), reaches(graph, through, to)

  claim reaches(graph, from, to)

  unfold reaches(graph, from, through)
  unfold reaches(graph, through, to)
  prove every first: Walk {
    every second: Walk {
      if leads(graph, first, from, through) and leads(graph, second, through, to) {
        reaches(graph, from, to)
      }
    }
  } by {
    walk_reaches(graph, Walk { nodes: first.nodes + second.nodes[1..] }, from, to)
  }
}

// A walk that leaves a group of nodes has an edge that leaves it.
pub proof fn walk_leaves_by_edge(graph: directed.Graph, group: [Int], from: Int, to: Int) {
  require reaches(graph, from, to), group.has(from), not group.has(to)
  claim has_exit(graph, group, from, to)

  prove every walk: Walk {
    if leads(graph, walk, from, to) { has_exit(graph, group, from, to) }
  } by {
    if walk.nodes.find_where(node => not group.has(node)) is some(at) {
      walk_reaches(graph, Walk { nodes: walk.nodes[..at] }, from, walk.nodes[at - 1])
      walk_reaches(graph, Walk { nodes: walk.nodes[at..] }, walk.nodes[at], to)
    }
  }
}

pub spec fn has_exit(graph: directed.Graph, group: [Int], from: Int, to: Int) -> Bool {
  any inside in 0..graph.node_count {
    any outside in graph.successors(inside) {
      group.has(inside)
        and not group.has(outside)
        and reaches(graph, from, inside)
        and reaches(graph, outside, to)
    }
  }
}
