// Why walks can be joined, and what follows from that.

part of reach

pub proof fn reaches_itself(graph: directed.Graph, from: Int, to: Int) {
  about reaches(graph, from, to)
  claim if from == to { reaches(graph, from, to) }

  unfold reaches(graph, from, to)
}

proof fn walk_reaches(graph: directed.Graph, walk: Walk, from: Int, to: Int) {
  require leads(graph, walk, from, to)
  claim reaches(graph, from, to)

  unfold reaches(graph, from, to)
}

pub proof fn edge_reaches(graph: directed.Graph, from: Int, to: Int) {
  require has_edge(graph, from, to)
  claim reaches(graph, from, to)

  walk_reaches(graph, Walk { nodes: [from, to] }, from, to)
}

pub proof fn reach_joins(graph: directed.Graph, from: Int, through: Int, to: Int) {
  about reaches(graph, from, through), reaches(graph, through, to)

  require reaches(graph, from, through), reaches(graph, through, to)

  claim reaches(graph, from, to)

  unfold reaches(graph, from, through)
  unfold reaches(graph, through, to)
  prove every first: Walk {
    every second: Walk {
      if leads(graph, first, from, through) and leads(graph, second, through, to) {
        reaches(graph, from, to)
      }
    }
  } by {
    walk_reaches(graph, Walk { nodes: first.nodes + second.nodes[1..] }, from, to)
  }
}

proof fn later_leads_to_last(graph: directed.Graph, members: [u32], at: Int) {
  require 0 <= at < members.size,
    every each in 0..members.size - 1 { reaches_later(graph, members, each) }
  decreases members.size - at
  claim reaches(graph, members[at], members[members.size - 1])

  prove every later in at + 1..members.size {
    reaches(graph, members[later], members[members.size - 1])
  } by {
    later_leads_to_last(graph, members, later)
  }
}
