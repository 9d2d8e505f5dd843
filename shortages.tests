test "groups that compete for different nodes are separate shortages" {
  graph = Graph(6, 4, [(0, 0), (2, 0), (1, 1), (3, 1), (4, 1), (5, 1), (5, 2), (5, 3)])
  expect graph.structure().shortages == [
    Shortage { side: :left, members: [0, 2], neighbors: [0] },
    Shortage { side: :left, members: [1, 3, 4], neighbors: [1] },
    Shortage { side: :right, members: [2, 3], neighbors: [5] },
  ]
}

test "a node with no links is a shortage by itself" {
  expect Graph(2, 1, [(0, 0)]).structure().shortages
    == [Shortage { side: :left, members: [1], neighbors: [] }]
}
