import ./model { Problem }

fn search_in(problem: Problem) -> Found {
  node_count = max(problem.left_count, problem.right_count)
  edges = directed.Graph.from_edges(node_count, problem.links) else panic("the links are in range")
  no_pairs = Partners {
    left: List.filled(problem.left_count, unpaired),
    right: List.filled(problem.right_count, unpaired),
  }

  search(edges, no_pairs)
}

test "on every small graph, it finds one of the largest pairings" {
  model.each_small_problem(problem => {
    found = search_in(problem)
    var pairs = List<(Int, Int)>()
    for left, right in found.partners.left {
      if right != unpaired { pairs.push((left, Int(right))) }
    }

    expect model.largest_pairings(problem).has(pairs)
    expect pairs.all(((left, right)) => found.partners.right[right] == left)
    expect found.partners.right.count(left => left != unpaired) == pairs.size
  })
}

test "on larger graphs, it finds as many pairs as the model does" (seed: Int) {
  problem = model.random_problem(seed)
  expect search_in(problem).partners.left.count(right => right != unpaired)
    == model.largest_size(problem.links)
}

test "a path can pass through every node" {
  // Each left node takes its first choice, and then the last one makes them all move over.
  count = 100_000
  var links = List<(Int, Int)>()
  for left in 0..count {
    if left + 1 < count { links.push((left, left + 1)) }
    links.push((left, left))
  }

  found = search_in(Problem { left_count: count, right_count: count, links })
  expect found.partners.left == List.filled_by(count, left => u32(left))
}
