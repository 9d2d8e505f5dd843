// Left nodes 2 and 3 compete for right node 0. Left nodes 0 and 4 share two more, and 1 has no
// links.
fn sample(has_everyone: Bool) -> Crowd {
  edges = directed.Graph.of_lists([[2, 1], [], [0], [0], [1, 2]])
  partners = Partners { left: [2, unpaired, 0, unpaired, 1], right: [2, 4, 0] }
  Crowd(edges, partners, has_everyone)
}

test "a crowd has the nodes that an unpaired one reaches" {
  crowd = sample(has_everyone: false)
  expect crowd.lefts == [3, 2] and crowd.edges.to_lists() == [[1], [1]]
}

test "a crowd of everyone has each node that has links, once" {
  crowd = sample(has_everyone: true)
  expect crowd.lefts == [0, 4, 2, 3] and crowd.edges.to_lists() == [[0, 1], [1, 0], [2], [2]]
}
