// The graph that has an edge for each bit that's set.
fn graph_from_bits(count: Size, bits: Int) -> directed.Graph {
  directed.Graph.filled_by(count, (edit edges, from) => {
    for to in 0..count {
      if (bits >> (from * count + to)) & 1 == 1 { edges.add(to) }
    }
  })
}

test "the check accepts the components of every small graph" {
  for bits in 0..1 << 16 {
    graph = graph_from_bits(4, bits)
    expect check_components(graph, graph.strongly_connected_components())
  }
}

test "the check refuses a component whose members don't all reach one another" {
  ring = directed.Graph.of_lists([[1], [2], [0]])
  whole = ring.strongly_connected_components()
  expect check_components(ring, whole)
  expect not check_components(directed.Graph.of_lists([[1], [2], []]), whole)   // No way back.
  expect not check_components(directed.Graph.of_lists([[1], [2], [1]]), whole)  // Nor here.
  expect not check_components(directed.Graph.of_lists([[1], [0], [0]]), whole)  // No way there.
}

test "descendants and ancestors are those that the package `graph` finds" (edges: u32, chosen: u8) {
  graph = graph_from_bits(5, Int(edges) & (Int(edges) >> 7))
  flags = List.filled_by(5, node => (Int(chosen) >> node) & 1 == 1)
  components = components_of(graph)
  expect descendants(graph, components, flags) == graph.descendants(flags)
  expect ancestors(graph, components, flags) == graph.ancestors(flags)
}
