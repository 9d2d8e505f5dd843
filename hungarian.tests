import random
import ./model { Problem }
import ./searches { edges_of, partners_of }

// The search needs every right node that has a link to be paired, so the others lose their links.
// A left node is essential if it's wanted, and starts with a partner.
fn expect_most_agreed(whole: Problem, agreed: [(Int, Int)], is_wanted: [Bool]) {
  start = hopcroft_karp.search(edges_of(whole), partners_of(whole, [])).partners
  problem = Problem { ..whole, links: whole.links.filter(link => start.right[link.1] != unpaired) }
  is_essential =
    List.filled_by(whole.left_count, left => is_wanted[left] and start.left[left] != unpaired)
  Priced { partners, prices } =
    search(edges_of(problem), partners_of(problem, agreed).left, is_essential, start)

  pairs = Set.of(problem.links.filter(link => partners.left[link.0] == link.1)).keys()
  expect partners == partners_of(problem, pairs)
  expect partners.right.map(left => left == unpaired) == start.right.map(left => left == unpaired)
  for left, right in partners.left {
    expect if is_essential[left] { right != unpaired } else { prices.left[left] >= 0 }
  }

  // One essential node outweighs all the agreed pairs.
  best = model.heaviest(problem, link => {
    bonus = if is_essential[link.0] { problem.left_count + 1 } else { 0 }
    bonus + if agreed.has(link) { 1 } else { 0 }
  })

  kept = pairs.count(pair => agreed.has(pair))
  expect kept == best.count(pair => agreed.has(pair))
  expect prices.left.sum() + prices.right.sum() == kept
  for link in problem.links {
    expect prices.left[link.0] + prices.right[link.1] >= if agreed.has(link) { 1 } else { 0 }
  }
}

test "it takes a longer path if that breaks fewer agreed pairs" {
  // Right node 2 can be reached from left node 2 through two agreed pairs, or from 5 through one.
  links: List<(Int, Int)> = [
    (2, 0),
    (0, 0),
    (0, 1),
    (1, 1),
    (1, 2),
    (5, 3),
    (3, 3),
    (3, 4),
    (4, 4),
    (4, 5),
    (6, 5),
    (6, 2),
  ]
  problem = Problem { left_count: 7, right_count: 6, links }
  agreed = partners_of(problem, [(0, 0), (1, 1), (3, 3)])
  start = partners_of(problem, [(2, 0), (0, 1), (1, 2), (3, 3), (4, 4), (6, 5)])
  expect search(edges_of(problem), agreed.left, List.filled(7, false), start).partners
    == partners_of(problem, [(0, 0), (1, 1), (5, 3), (3, 4), (4, 5), (6, 2)])
}

test "an essential node takes the place that breaks the fewest agreed pairs" {
  // Left node 0 can take the place of 1, or move 2 on to that of 3, unless 3 is essential too.
  links: List<(Int, Int)> = [(0, 0), (1, 0), (0, 1), (2, 1), (2, 2), (3, 2)]
  problem = Problem { left_count: 4, right_count: 3, links }
  agreed = partners_of(problem, [(1, 0), (3, 2)])
  start = partners_of(problem, [(0, 0), (2, 1), (3, 2)])
  expect search(edges_of(problem), agreed.left, [true, false, true, true], start).partners == start

  only_first = partners_of(problem, [(1, 0)])
  expect search(edges_of(problem), only_first.left, [true, false, true, false], start).partners
    == partners_of(problem, [(1, 0), (0, 1), (2, 2)])
}

test "it keeps as many agreed pairs as the model does, and its prices show that" (
  seed: Int,
  agreed_seed: Int,
  essential_seed: Int,
) {
  problem = model.random_problem(seed)
  percent = each(0, 50, 90)
  var rng = random.new(essential_seed)
  is_wanted = List.filled_by(problem.left_count, _ => rng.below(100) < percent)
  expect_most_agreed(problem, model.random_agreed(problem, agreed_seed), is_wanted)
}
