import ./model { Problem }

fn partners_of(problem: Problem, pairs: [(Int, Int)]) -> Partners {
  var partners = Partners {
    left: List.filled(problem.left_count, unpaired),
    right: List.filled(problem.right_count, unpaired),
  }

  for (left, right) in pairs {
    partners.left[left] = u32(right)
    partners.right[right] = u32(left)
  }

  partners
}

fn edges_in(problem: Problem) -> directed.Graph {
  directed.Graph.from_edges(max(problem.left_count, problem.right_count), problem.links)
    else panic("the links are in range")
}

// The search needs every right node that has a link to be paired, so the others lose their links.
fn expect_most_agreed(whole: Problem, agreed: [(Int, Int)]) {
  start = hopcroft_karp.search(edges_in(whole), partners_of(whole, [])).partners
  problem = Problem { ..whole, links: whole.links.filter(link => start.right[link.1] != unpaired) }
  Priced { partners, prices } = search(edges_in(problem), partners_of(problem, agreed).left, start)

  pairs = Set.of(problem.links.filter(link => partners.left[link.0] == link.1)).keys()
  expect partners == partners_of(problem, pairs)
  expect partners.right.map(left => left == unpaired) == start.right.map(left => left == unpaired)

  kept = pairs.count(pair => agreed.has(pair))
  expect kept == model.most_agreed(problem, agreed)
  expect prices.left.all(price => price >= 0) and prices.left.sum() + prices.right.sum() == kept
  for link in problem.links {
    expect prices.left[link.0] + prices.right[link.1] >= if agreed.has(link) { 1 } else { 0 }
  }
}

test "it takes a longer path if that breaks fewer agreed pairs" {
  // Right node 2 can be reached from left node 2 through two agreed pairs, or from 5 through one.
  links: List<(Int, Int)> = [
    (2, 0),
    (0, 0),
    (0, 1),
    (1, 1),
    (1, 2),
    (5, 3),
    (3, 3),
    (3, 4),
    (4, 4),
    (4, 5),
    (6, 5),
    (6, 2),
  ]
  problem = Problem { left_count: 7, right_count: 6, links }
  agreed = partners_of(problem, [(0, 0), (1, 1), (3, 3)])
  start = partners_of(problem, [(2, 0), (0, 1), (1, 2), (3, 3), (4, 4), (6, 5)])
  expect search(edges_in(problem), agreed.left, start).partners
    == partners_of(problem, [(0, 0), (1, 1), (5, 3), (3, 4), (4, 5), (6, 2)])
}

test "it keeps as many agreed pairs as the model does, and its prices show that" (
  seed: Int,
  agreed_seed: Int,
) {
  problem = model.random_problem(seed)
  expect_most_agreed(problem, model.random_agreed(problem, agreed_seed))
}
