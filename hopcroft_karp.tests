import ./model { Problem }

fn search_in(problem: Problem) -> Found {
  node_count = max(problem.left_count, problem.right_count)
  edges = directed.Graph.from_edges(node_count, problem.links) else panic("the links are in range")
  search(edges, problem.left_count, problem.right_count)
}

test "on every small graph, it finds one of the largest pairings" {
  model.each_small_problem(problem => {
    found = search_in(problem)
    var pairs = List<(Int, Int)>()
    for left, right in found.left_partners {
      if right != unpaired { pairs.push((left, Int(right))) }
    }

    expect model.largest_pairings(problem).has(pairs)
    expect pairs.all(((left, right)) => found.right_partners[right] == left)
    expect found.right_partners.count(left => left != unpaired) == pairs.size
  })
}

test "a path can pass through every node" {
  // Each left node takes its first choice, and then the last one makes them all move over.
  count = 100_000
  var links = List<(Int, Int)>()
  for left in 0..count {
    if left + 1 < count { links.push((left, left + 1)) }
    links.push((left, left))
  }

  found = search_in(Problem { left_count: count, right_count: count, links })
  expect found.left_partners == List.filled_by(count, left => u32(left))
}
