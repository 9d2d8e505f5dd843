// The only largest pairing is (0, 0) and (1, 1), and the second needs the first. Left node 2 and
// right node 2 have no links.
fn passes(left: List<u32>, right: List<u32>) -> Bool {
  graph = Graph(3, 3, [(0, 0), (1, 0), (1, 1)])
  graph.check_levels(graph.largest_pairing().pairs, Levels { left, right, last: 3 })
}

test "the check refuses levels that are out of order" {
  expect passes([1, 2, 0], [1, 2, 3])
  expect not passes([2, 1, 0], [2, 1, 3])  // A block needs a later one.
  expect not passes([1, 2, 0], [1, 1, 3])  // A pair is split.
  expect not passes([1, 2, 1], [1, 2, 3])  // An unpaired left node is in a block.
  expect not passes([1, 2, 0], [1, 2, 2])  // An unpaired right node is in a block.
  expect not passes([1, 4, 0], [1, 4, 3])  // A level is past the last.
  expect not passes([0, 2, 0], [0, 2, 3])  // A block has no nodes.
  expect not passes([1, 2], [1, 2, 3])     // A node has no level.
}
