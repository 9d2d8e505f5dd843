import ./model
import ./test/tuples { links_of, tuples_of }

test "a first choice is given up to make room for another pair" {
  pairing = Graph(3, 2, [(0, 0), (0, 1), (1, 0)]).largest_pairing()
  expect pairing.pairs == links_of([(0, 1), (1, 0)])
  expect pairing.partner_of_left(0) == 1 and pairing.partner_of_right(0) == 1
  expect pairing.partner_of_left(2) is none
}

test "the cover may need nodes of both sides" {
  pairing = Graph(3, 3, [(0, 0), (1, 0), (2, 1), (2, 2)]).largest_pairing()
  expect pairing.cover == Nodes { left: [2], right: [0] }
}

test "on every small graph, the pairing is a largest one, and its cover and lookups agree" {
  model.each_small_problem(problem => {
    pairing = Graph(problem.left_count, problem.right_count, problem.links).largest_pairing()
    pairs = tuples_of(pairing.pairs)
    expect model.largest_pairings(problem).has(pairs)

    cover = pairing.cover
    expect cover.size() == pairs.size and cover.left.is_sorted() and cover.right.is_sorted()
    expect problem.links.all(((left, right)) => cover.left.has(left) or cover.right.has(right))

    for left in 0..problem.left_count {
      expect pairing.partner_of_left(left) == pairs.first_where(p => p.0 == left).map(p => p.1)
    }

    for right in 0..problem.right_count {
      expect pairing.partner_of_right(right) == pairs.first_where(p => p.1 == right).map(p => p.0)
    }
  })
}

test "the check refuses a node that's paired twice, and a pair that isn't a link" {
  graph = Graph(2, 2, [(0, 0), (0, 1), (1, 0)])
  expect graph.partners_in(links_of([(0, 1), (1, 0)])) == Partners { left: [1, 0], right: [1, 0] }
  expect graph.partners_in(links_of([(0, 0), (0, 1)])) is none
  expect graph.partners_in(links_of([(0, 0), (1, 0)])) is none
  expect graph.partners_in(links_of([(1, 1)])) is none
  expect graph.partners_in(links_of([(2, 0)])) is none
}

test "the check refuses a cover that misses a link, names no node, or is larger than the pairing" {
  graph = Graph(2, 2, [(0, 0), (0, 1), (1, 0)])
  good = graph.largest_pairing()
  expect graph.checked_pairing(good.pairs, good.cover) == good
  expect graph.checked_pairing(good.pairs, Nodes { left: [0], right: [1] }) is none
  expect graph.checked_pairing(good.pairs, Nodes { left: [0, 2], right: [] }) is none
  expect graph.checked_pairing(good.pairs, Nodes { left: [], right: [-1, 0] }) is none
  expect graph.checked_pairing(links_of([(0, 0)]), good.cover) is none
}
