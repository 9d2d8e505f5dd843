import ./model { Problem }

const square: List<(Int, Int)> = [(0, 0), (0, 1), (1, 0), (1, 1)]
const square_and_one: List<(Int, Int)> = [(0, 0), (0, 1), (1, 0), (1, 1), (2, 2)]

fn as_tuples(pairs: [Link]) -> List<(Int, Int)> { pairs.map(pair => (pair.left, pair.right)) }

fn expect_pairs(pairing: Pairing, pairs: [(Int, Int)], dropped: [(Int, Int)]) {
  expect as_tuples(pairing.pairs) == pairs
  expect as_tuples(pairing.dropped) == dropped
}

test "the other nodes are paired around an agreed pair" {
  graph = Graph(2, 2, square)
  expect_pairs(graph.largest_pairing_keeping([(0, 1)]), [(0, 1), (1, 0)], dropped: [])
  expect_pairs(graph.largest_pairing_keeping([(0, 0)]), [(0, 0), (1, 1)], dropped: [])
}

test "a pair that's given twice counts once, and an empty list changes nothing" {
  graph = Graph(3, 3, [(0, 0), (0, 1), (1, 1), (1, 2), (2, 2), (2, 0)])
  expect_pairs(
    graph.largest_pairing_keeping([(1, 2), (1, 2)]),
    [(0, 1), (1, 2), (2, 0)],
    dropped: [],
  )
  expect graph.largest_pairing_keeping([]) == graph.largest_pairing()
  expect graph.largest_pairing().dropped.is_empty()
}

test "an agreed pair decides who is left out of a pairing" {
  pairing = Graph(3, 1, [(0, 0), (1, 0), (2, 0)]).largest_pairing_keeping([(2, 0)])
  expect_pairs(pairing, [(2, 0)], dropped: [])
  expect pairing.cover == Nodes { left: [], right: [0] }
}

test "pairs that aren't links are dropped, in the order given" {
  pairing = Graph(3, 3, square_and_one).largest_pairing_keeping([(2, 0), (0, 1), (1, 2), (2, 0)])
  expect_pairs(pairing, [(0, 1), (1, 0), (2, 2)], dropped: [(2, 0), (1, 2)])
}

test "the first pair that names no node, or shares one, is refused by its position" {
  graph = Graph(3, 3, square_and_one)
  cases: List<(List<(Int, Int)>, Int)> = [
    ([(0, 0), (3, 1)], 1),
    ([(0, -1)], 0),
    ([(0, 0), (0, 0), (1, 0), (9, 9)], 2),
    ([(0, 2), (0, 1)], 1),
    ([(1, 1), (-1, 0)], 1),
    ([(0, 3)], 0),
    ([(0, 0xffff_ffff)], 0),
    ([(Int.min_value(), Int.max_value())], 0),
  ]

  (agreed, expected) = each(cases)
  expect graph.largest_pairing_keeping(agreed) fails BadAgreedPair { position: expected }
}

expect "{BadAgreedPair { position: 2 }}"
  == "agreed pair 2 names a node that doesn't exist, or that an earlier pair has"

test "an agreed pair is dropped if it would cost a pair" {
  pairing = Graph(2, 2, [(0, 0), (0, 1), (1, 0)]).largest_pairing_keeping([(0, 0)])
  expect_pairs(pairing, [(0, 1), (1, 0)], dropped: [(0, 0)])
}

test "if some agreed pairs have to go, the fewest do" {
  // The ring has two largest pairings. One has the first agreed pair, and one has the other two.
  ring = model.numbers(5).flat_map(node => [(node, node), (node, (node + 1) % 5)])
  pairing =
    Graph(5, 5, each(ring, ring.reversed())).largest_pairing_keeping([(0, 0), (2, 3), (3, 4)])
  expect_pairs(pairing, [(0, 1), (1, 2), (2, 3), (3, 4), (4, 0)], dropped: [(0, 0)])
}

test "on every small graph, with any pairing agreed, no largest pairing has more of it" {
  model.each_small_problem(problem => {
    graph = Graph(problem.left_count, problem.right_count, problem.links)
    largest = model.largest_pairings(problem)
    for agreed in model.all_pairings(problem) {
      pairing = graph.largest_pairing_keeping(agreed)
      pairs = as_tuples(pairing.pairs)
      expect largest.has(pairs)
      expect as_tuples(pairing.dropped) == agreed.filter(pair => not pairs.has(pair))
      expect pairing.dropped.size
        == largest.map(other => agreed.count(pair => not other.has(pair))).min()
    }
  })
}

test "on larger graphs, the pairing agrees with the model, and is kept if it's given back" (
  seed: Int,
  agreed_seed: Int,
) {
  problem = model.random_problem(seed)
  agreed = model.random_agreed(problem, agreed_seed)
  graph = Graph(problem.left_count, problem.right_count, problem.links)
  pairing = graph.largest_pairing_keeping(agreed)
  expect_most_kept(problem, agreed, pairing)
  expect pairing.cover == graph.largest_pairing().cover
  expect graph.largest_pairing_keeping(agreed.reversed()).pairs == pairing.pairs

  pairs = as_tuples(pairing.pairs)
  twin = Graph(problem.left_count, problem.right_count, problem.links.reversed() + problem.links)
  expect_pairs(twin.largest_pairing_keeping(pairs), pairs, dropped: [])
}

fn expect_most_kept(problem: Problem, agreed: [(Int, Int)], pairing: Pairing) {
  pairs = as_tuples(pairing.pairs)
  expect pairs.is_sorted() and pairs.all(pair => problem.links.has(pair))
  expect pairs.size == model.largest_size(problem.links)
  expect pairs.count(pair => agreed.has(pair)) == model.most_agreed(problem, agreed)
  expect as_tuples(pairing.dropped) == Set.of(agreed).keys().filter(pair => not pairs.has(pair))
  for left in 0..problem.left_count {
    expect pairing.partner_of_left(left) == pairs.first_where(p => p.0 == left).map(p => p.1)
  }

  for right in 0..problem.right_count {
    expect pairing.partner_of_right(right) == pairs.first_where(p => p.1 == right).map(p => p.0)
  }
}

// Two nodes want one partner, and the second is agreed. `side` is the side that they're on.
fn passes_as_most_kept(side: Side, chosen: Int, near: List<i32>, far: List<i32>) -> Bool {
  links: List<(Int, Int)> = [(0, 0), (1, 0)]
  graph = if side == :left { Graph(2, 1, links) } else { Graph(1, 2, model.mirrored(links)) }
  agreed = graph.agreement(as_tuples(graph.links[1..])).partners.left
  prices = if side == :left {
    Prices { left: near, right: far }
  } else {
    Prices { left: far, right: near }
  }

  graph.check_prices(
    graph.rank_nodes(graph.largest_pairing()),
    agreed,
    [graph.links[chosen]],
    prices,
  )
}

test "the check accepts the right choice, and refuses a needless drop whatever the prices" {
  side = each(Side.all)
  expect passes_as_most_kept(side, 1, [0, 0], [1])

  choices: List<i32> = [-1, 0, 1]
  expect not passes_as_most_kept(side, 0, [each(choices), each(choices)], [each(choices)])
}
