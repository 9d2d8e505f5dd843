import ./model { Problem }
import ./searches { edges_of, pairs_in }

fn guessed_pairs(problem: Problem) -> List<(Int, Int)> {
  pairs_in(guess(edges_of(problem), problem.left_count, problem.right_count))
}

test "the guess is a pairing, and no link could be added to it" {
  model.each_small_problem(problem => {
    pairs = guessed_pairs(problem)
    expect pairs.all(pair => problem.links.has(pair))
    expect problem.links.all(link => pairs.any(pair => pair.0 == link.0 or pair.1 == link.1))
  })
}

test "the guess is exact on a triangular system" (seed: Int) {
  problem = model.random_problem(seed)
  count = min(problem.left_count, problem.right_count)
  diagonal = model.numbers(count).map(node => (node, node))
  above = problem.links.filter(((left, right)) => left < right < count)
  links = Set.of(above + diagonal).keys()
  expect guessed_pairs(Problem { left_count: count, right_count: count, links }) == diagonal
}
