import ./model { Problem }

fn guessed_pairs(problem: Problem) -> List<(Int, Int)> {
  node_count = max(problem.left_count, problem.right_count)
  edges = directed.Graph.from_edges(node_count, problem.links) else panic("the links are in range")
  partners = guess(edges, problem.left_count, problem.right_count)

  var pairs = List<(Int, Int)>()
  for left, right in partners.left {
    if right != unpaired { pairs.push((left, Int(right))) }
  }

  expect pairs.all(((left, right)) => partners.right[right] == left)
  expect partners.right.count(left => left != unpaired) == pairs.size
  pairs
}

test "the guess is a pairing, and no link could be added to it" {
  model.each_small_problem(problem => {
    pairs = guessed_pairs(problem)
    expect pairs.all(pair => problem.links.has(pair))
    expect problem.links.all(link => pairs.any(pair => pair.0 == link.0 or pair.1 == link.1))
  })
}

test "the guess is exact on a triangular system" (seed: Int) {
  problem = model.random_problem(seed)
  count = min(problem.left_count, problem.right_count)
  diagonal = model.numbers(count).map(node => (node, node))
  above = problem.links.filter(((left, right)) => left < right < count)
  links = Set.of(above + diagonal).keys()
  expect guessed_pairs(Problem { left_count: count, right_count: count, links }) == diagonal
}
