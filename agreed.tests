import random
import ./model { Problem, Wishes }
import ./test/tuples { tuples_of }

const square: List<(Int, Int)> = [(0, 0), (0, 1), (1, 0), (1, 1)]
const square_and_one: List<(Int, Int)> = [(0, 0), (0, 1), (1, 0), (1, 1), (2, 2)]

fn expect_pairs(pairing: Pairing, pairs: [(Int, Int)], dropped: [(Int, Int)]) {
  expect tuples_of(pairing.pairs) == pairs
  expect tuples_of(pairing.dropped) == dropped
}

// The pairing by itself, and that of a settlement with no priorities.
fn both_ways(graph: Graph, agreed: [(Int, Int)]) -> List<Pairing> {
  [graph.largest_pairing_keeping(agreed), graph.settle_keeping(agreed).pairing]
}

test "the other nodes are paired around an agreed pair" {
  graph = Graph(2, 2, square)
  pairs: List<(Int, Int)> = each([(0, 1), (1, 0)], [(0, 0), (1, 1)])
  expect_pairs(each(both_ways(graph, pairs[..1])), pairs, dropped: [])
  expect graph.settle_keeping(pairs[..1]).steps.map(step => tuples_of(step.pairs)) == [pairs]
}

test "a pair that's given twice counts once, and an empty list changes nothing" {
  graph = Graph(3, 3, [(0, 0), (0, 1), (1, 1), (1, 2), (2, 2), (2, 0)])
  expect_pairs(each(both_ways(graph, [(1, 2), (1, 2)])), [(0, 1), (1, 2), (2, 0)], dropped: [])
  expect graph.largest_pairing_keeping([]) == graph.largest_pairing()
  expect graph.settle_keeping([]).pairing == graph.settle().pairing
  expect graph.settle_keeping([]).steps == graph.settle().steps
  expect graph.largest_pairing().dropped.is_empty() and graph.settle().pairing.dropped.is_empty()
}

test "an agreed pair decides who is left out of a pairing" {
  pairing = Graph(3, 1, [(0, 0), (1, 0), (2, 0)]).largest_pairing_keeping([(2, 0)])
  expect_pairs(pairing, [(2, 0)], dropped: [])
  expect pairing.cover == Nodes { left: [], right: [0] }
}

test "a settlement keeps an agreed pair only if the priorities keep its nodes" {
  graph = Graph(3, 1, [(0, 0), (1, 0), (2, 0)])
  favored = graph.settle_keeping([(2, 0)], each([0, 0, 5], [0, 0, 0]))
  expect_pairs(favored.pairing, [(2, 0)], dropped: [])
  expect favored.pairing.cover == Nodes { left: [], right: [0] }
  expect favored.left_out == Nodes { left: [0, 1], right: [] }

  // Left node 0 has the higher priority, so there would be no true reason to leave it out.
  outranked = graph.settle_keeping([(2, 0)], [5, 0, 0])
  expect_pairs(outranked.pairing, [(0, 0)], dropped: [(2, 0)])
  expect outranked.reason_for_left(2) == Shortage { side: :left, members: [0, 2], neighbors: [0] }
}

test "a settlement's steps hold the agreed pairs" {
  graph = Graph(5, 3, [(0, 0), (1, 0), (2, 0), (2, 1), (2, 2), (3, 1), (3, 2), (4, 2)])
  couple: List<(Int, Int)> = each([(2, 2), (3, 1)], [(2, 1), (3, 2)])
  settlement = graph.settle_keeping(couple[..1])
  expect settlement.steps.map(step => tuples_of(step.pairs)) == [[(0, 0)], couple]
  expect settlement.steps.map(step => step.needs) == [[], [0]]
  expect settlement.left_out == Nodes { left: [1, 4], right: [] }
  expect settlement.pairing.dropped.is_empty()
}

test "pairs that aren't links are dropped, in the order given" {
  pairing = each(both_ways(Graph(3, 3, square_and_one), [(2, 0), (0, 1), (1, 2), (2, 0)]))
  expect_pairs(pairing, [(0, 1), (1, 0), (2, 2)], dropped: [(2, 0), (1, 2)])
}

test "the first pair that names no node, or shares one, is refused by its position" {
  graph = Graph(3, 3, square_and_one)
  cases: List<(List<(Int, Int)>, Int)> = [
    ([(0, 0), (3, 1)], 1),
    ([(0, -1)], 0),
    ([(0, 0), (0, 0), (1, 0), (9, 9)], 2),
    ([(0, 2), (0, 1)], 1),
    ([(1, 1), (-1, 0)], 1),
    ([(0, 3)], 0),
    ([(0, 0xffff_ffff)], 0),
    ([(Int.min_value(), Int.max_value())], 0),
  ]

  (agreed, expected) = each(cases)
  expect graph.largest_pairing_keeping(agreed) fails BadAgreedPair { position: expected }
  expect graph.settle_keeping(agreed) fails BadAgreedPair { position: expected }
}

test "bad priorities are refused before a bad pair" {
  graph = Graph(3, 3, square_and_one)
  expect graph.settle_keeping([(0, -1)], [1, 5]) fails BadPriorities { side: :left }
  expect graph.settle_keeping([(0, -1)], right_priorities: []) fails BadPriorities { side: :right }
}

expect "{BadAgreedPair { position: 2 }}"
  == "agreed pair 2 names a node that doesn't exist, or that an earlier pair has"

test "an agreed pair is dropped if it would cost a pair" {
  pairing = each(both_ways(Graph(2, 2, [(0, 0), (0, 1), (1, 0)]), [(0, 0)]))
  expect_pairs(pairing, [(0, 1), (1, 0)], dropped: [(0, 0)])
}

test "if some agreed pairs have to go, the fewest do" {
  // The ring has two largest pairings. One has the first agreed pair, and one has the other two.
  ring = model.numbers(5).flat_map(node => [(node, node), (node, (node + 1) % 5)])
  pairing = each(both_ways(Graph(5, 5, each(ring, ring.reversed())), [(0, 0), (2, 3), (3, 4)]))
  expect_pairs(pairing, [(0, 1), (1, 2), (2, 3), (3, 4), (4, 0)], dropped: [(0, 0)])
}

test "a rota is redone after a link goes" {
  published = [("ann", "monday"), ("bo", "tuesday"), ("cy", "friday")]

  // Ann can no longer do Monday.
  var rota = Builder<Text, Text>.new()
  rota.link("ann", "tuesday")
  rota.link("bo", "monday")
  rota.link("bo", "tuesday")
  rota.link("cy", "thursday")
  rota.link("cy", "friday")

  // A new Builder may number the items differently, so carry the pairs over by name. Do that before
  // making the graph, since it adds any item that has lost its last link.
  agreed = published.map(((name, day)) => (rota.add_left(name), rota.add_right(day)))
  pairing = rota.graph().largest_pairing_keeping(agreed)

  expect pairing.pairs.map(pair => "{rota.lefts[pair.left]} on {rota.rights[pair.right]}")
    == ["ann on tuesday", "bo on monday", "cy on friday"]

  // These are the people to tell. Bo moves too, or Ann would have no shift.
  expect pairing.dropped.map(pair => rota.lefts[pair.left]) == ["ann", "bo"]
}

fn rota_of(links: [(Text, Text)]) -> Builder<Text, Text> {
  var rota = Builder<Text, Text>.new()
  for (name, day) in links { rota.link(name, day) }
  rota
}

test "the same links in another order take nobody's shift away" {
  var rota = rota_of([("bo", "mon"), ("ann", "mon")])
  (bo, ann, mon) = (rota.add_left("bo"), rota.add_left("ann"), rota.add_right("mon"))
  tied = rota.graph().settle_keeping([(ann, mon)])
  expect_pairs(tied.pairing, [(ann, mon)], dropped: [])
  expect tied.left_out == Nodes { left: [bo], right: [] }
  expect tied.reason_for_left(bo) == Shortage { side: :left, members: [bo, ann], neighbors: [mon] }

  outranked = rota.graph().settle_keeping([(ann, mon)], [5, 0])
  expect_pairs(outranked.pairing, [(bo, mon)], dropped: [(ann, mon)])
}

test "nobody moves when an unused link goes" {
  var rota = rota_of([("ann", "mon"), ("bo", "wed"), ("bo", "tue")])
  (ann, bo) = (rota.add_left("ann"), rota.add_left("bo"))
  (mon, wed, tue) = (rota.add_right("mon"), rota.add_right("wed"), rota.add_right("tue"))
  agreed = [(ann, mon), (bo, tue)]
  tied = rota.graph().settle_keeping(agreed)
  expect_pairs(tied.pairing, agreed, dropped: [])
  expect tied.left_out == Nodes { left: [], right: [wed] }

  outranked = rota.graph().settle_keeping(agreed, right_priorities: [0, 1, 0])
  expect_pairs(outranked.pairing, [(ann, mon), (bo, wed)], dropped: [(bo, tue)])
  expect outranked.left_out == Nodes { left: [], right: [tue] }
}

test "nobody moves when a link comes that gains no pair" {
  agreed = tuples_of(Graph(1, 2, [(0, 1)]).settle().pairing.pairs)
  expect_pairs(Graph(1, 2, [(0, 1), (0, 0)]).settle_keeping(agreed).pairing, [(0, 1)], dropped: [])
}

test "one lost shift moves nobody else, if a spare one is free" {
  graph = Graph(2, 3, [(0, 1), (0, 2), (1, 0), (1, 1)])
  settlement = graph.settle_keeping([(0, 0), (1, 1)], [3, 7])
  expect_pairs(settlement.pairing, [(0, 2), (1, 1)], dropped: [(0, 0)])
  expect settlement.left_out == Nodes { left: [], right: [0] }
  expect settlement.reason_for_right(0)
    == Shortage { side: :right, members: [0, 1, 2], neighbors: [0, 1] }

  expect settlement.steps.map(step => tuples_of(step.pairs)) == [[(1, 1)], [(0, 2)]]
  expect settlement.steps.map(step => step.needs) == [[], [0]]
}

test "an agreed pair comes before the node numbers, but after a priority" {
  graph = Graph(3, 2, [(0, 0), (1, 0), (1, 1), (2, 1)])
  tied = graph.settle_keeping([(1, 0)])
  expect_pairs(tied.pairing, [(1, 0), (2, 1)], dropped: [])
  expect tied.left_out == Nodes { left: [0], right: [] }
  expect tied.steps.map(step => tuples_of(step.pairs)) == [[(2, 1)], [(1, 0)]]
  expect tied.steps.map(step => step.needs) == [[], [0]]

  outranked = graph.settle_keeping([(1, 0)], [1, 0, 0])
  expect_pairs(outranked.pairing, [(0, 0), (1, 1)], dropped: [(1, 0)])
  expect outranked.left_out == Nodes { left: [2], right: [] }
}

test "the places that no agreed pair decides go to the lowest numbers" {
  graph = Graph(4, 2, model.numbers(4).flat_map(left => [(left, 0), (left, 1)]))
  settlement = graph.settle_keeping([(3, 0)])
  expect_pairs(settlement.pairing, [(0, 1), (3, 0)], dropped: [])
  expect settlement.steps.size == 1 and settlement.left_out == Nodes { left: [1, 2], right: [] }
  expect settlement.reason_for_left(1)
    == Shortage { side: :left, members: [0, 1, 3], neighbors: [0, 1] }

  expect graph.settle_keeping([]).left_out == Nodes { left: [2, 3], right: [] }
}

test "if one of two agreed pairs has to make way for a priority, the lower number stays" {
  graph = Graph(3, 2, [(0, 0), (1, 1), (2, 0), (2, 1)])
  one = graph.settle_keeping([(1, 1)], [0, 0, 9])
  expect_pairs(one.pairing, [(1, 1), (2, 0)], dropped: [])
  expect one.left_out == Nodes { left: [0], right: [] }

  both = graph.settle_keeping(each([(1, 1), (0, 0)], [(0, 0), (1, 1)]), [0, 0, 9])
  expect_pairs(both.pairing, [(0, 0), (2, 1)], dropped: [(1, 1)])
  expect both.left_out == Nodes { left: [1], right: [] }
}

test "a graph with no left nodes accepts an empty list, and no other" {
  graph = Graph(0, 2, [])
  settlement = graph.settle_keeping([])
  expect settlement.left_out == Nodes { left: [], right: [0, 1] } and settlement.steps.is_empty()
  expect settlement.reason_for_right(0) == Shortage { side: :right, members: [0], neighbors: [] }
  expect settlement.reason_for_right(1) == Shortage { side: :right, members: [1], neighbors: [] }

  expect graph.largest_pairing_keeping([(0, 0)]) fails BadAgreedPair { position: 0 }
  expect graph.settle_keeping([(0, 0)]) fails BadAgreedPair { position: 0 }
}

test "an agreed pair that isn't a link gives its node no place" {
  settlement = Graph(3, 1, [(0, 0), (1, 0)]).settle_keeping([(2, 0)])
  expect_pairs(settlement.pairing, [(0, 0)], dropped: [(2, 0)])
  expect settlement.left_out == Nodes { left: [1, 2], right: [] }
  expect settlement.reason_for_left(1) == Shortage { side: :left, members: [0, 1], neighbors: [0] }
  expect settlement.reason_for_left(2) == Shortage { side: :left, members: [2], neighbors: [] }
}

test "on the right side too, the places that no agreed pair decides go to the lowest numbers" {
  graph = Graph(2, 4, model.numbers(4).flat_map(right => [(0, right), (1, right)]))
  settlement = graph.settle_keeping([(0, 3)])
  expect_pairs(settlement.pairing, [(0, 3), (1, 0)], dropped: [])
  expect settlement.steps.size == 1 and settlement.left_out == Nodes { left: [], right: [1, 2] }
  expect settlement.reason_for_right(2)
    == Shortage { side: :right, members: [0, 2, 3], neighbors: [0, 1] }
}

test "agreed pairs break ties on both sides at once, but yield to the least gap in priority" {
  graph = Graph(3, 3, [(0, 0), (1, 0), (2, 1), (2, 2)])
  agreed = [(2, 2), (1, 0)]
  tied = graph.settle_keeping(agreed)
  expect_pairs(tied.pairing, [(1, 0), (2, 2)], dropped: [])
  expect tied.left_out == Nodes { left: [0], right: [1] }
  expect tied.steps.map(step => tuples_of(step.pairs)) == [[(1, 0)], [(2, 2)]]
  expect tied.steps.map(step => step.needs) == [[], []]

  (least, most) = (Int.min_value(), Int.max_value())
  outranked = graph.settle_keeping(agreed, [least + 1, least, 0], [0, most, most - 1])
  expect_pairs(outranked.pairing, [(0, 0), (2, 1)], dropped: [(2, 2), (1, 0)])
}

test "a priority moves a chain of agreed pairs only as far as the first node that it outranks" {
  agreed = [(1, 0), (2, 1), (3, 2)]
  graph = Graph(4, 3, [(0, 0), (1, 1), (2, 2), (1, 0), (2, 1), (3, 2)])
  near = graph.settle_keeping(agreed, [1, 0, 0, 0])
  expect_pairs(near.pairing, [(0, 0), (2, 1), (3, 2)], dropped: [(1, 0)])
  expect near.left_out == Nodes { left: [1], right: [] }

  far = graph.settle_keeping(agreed, [1, 1, 1, 0])
  expect_pairs(far.pairing, [(0, 0), (1, 1), (2, 2)], dropped: agreed)
  expect far.left_out == Nodes { left: [3], right: [] }
}

test "on every small graph, with any pairing agreed, no largest pairing has more of it" {
  model.each_small_problem(problem => {
    graph = Graph(problem.left_count, problem.right_count, problem.links)
    largest = model.largest_pairings(problem)
    for agreed in model.all_pairings(problem) {
      pairing = graph.largest_pairing_keeping(agreed)
      pairs = tuples_of(pairing.pairs)
      expect largest.has(pairs)
      expect tuples_of(pairing.dropped) == agreed.filter(pair => not pairs.has(pair))
      expect pairing.dropped.size
        == largest.map(other => agreed.count(pair => not other.has(pair))).min()
    }
  })
}

test "on larger graphs, the pairing agrees with the model, and is kept if it's given back" (
  seed: Int,
  agreed_seed: Int,
) {
  problem = model.random_problem(seed)
  agreed = model.random_agreed(problem, agreed_seed)
  graph = Graph(problem.left_count, problem.right_count, problem.links)
  pairing = graph.largest_pairing_keeping(agreed)
  expect_most_kept(problem, agreed, pairing)
  expect pairing.cover == graph.largest_pairing().cover
  expect graph.largest_pairing_keeping(agreed.reversed()).pairs == pairing.pairs

  pairs = tuples_of(pairing.pairs)
  twin = Graph(problem.left_count, problem.right_count, problem.links.reversed() + problem.links)
  expect_pairs(twin.largest_pairing_keeping(pairs), pairs, dropped: [])
}

test "on every small graph, with any pairing agreed, a settlement chooses by its rules in order" {
  set_time_limit(120s)
  (lefts, rights) = each(([0, 0, 0, 0], [0, 0, 0, 0]), ([1, 1, 0, 0], [0, 3, 0, 0]))
  model.each_small_problem(problem => {
    graph = Graph(problem.left_count, problem.right_count, problem.links)
    for agreed in model.all_pairings(problem) {
      wishes = Wishes {
        agreed,
        left_priorities: lefts.first_items(problem.left_count),
        right_priorities: rights.first_items(problem.right_count),
      }

      pairs = tuples_of(settled_with(graph, wishes).pairing.pairs)
      expect model.best_pairings(problem, wishes).has(pairs)
    }
  })
}

fn settled_with(graph: Graph, wishes: Wishes) -> Settlement {
  graph.settle_keeping(wishes.agreed, wishes.left_priorities, wishes.right_priorities)
}

test "on larger graphs, a settlement has the most agreed pairs that its nodes can, in any order" (
  seed: Int,
  wish_seed: Int,
) {
  problem = model.random_problem(seed)
  wishes = model.random_wishes(problem, wish_seed)
  graph = Graph(problem.left_count, problem.right_count, problem.links)
  pairing = settled_with(graph, wishes).pairing

  (lefts, rights) = model.both_kept_with(problem, wishes)
  links = problem.links.filter(link => lefts.has(link.0) and rights.has(link.1))
  expect_most_kept(Problem { ..problem, links }, wishes.agreed, pairing)

  reordered = Wishes { ..wishes, agreed: wishes.agreed.reversed() + wishes.agreed }
  expect settled_with(graph, reordered).pairing.pairs == pairing.pairs
}

test "a published rota comes back, however it's numbered, and even if unused links have gone" (
  seed: Int,
  wish_seed: Int,
  change_seed: Int,
) {
  problem = model.random_problem(seed)
  wishes = model.random_wishes(problem, wish_seed)
  graph = Graph(problem.left_count, problem.right_count, problem.links)
  first = settled_with(graph, Wishes { ..wishes, agreed: each([], wishes.agreed) })
  published = tuples_of(first.pairing.pairs)

  // The old numbers are now just names.
  var rng = random.new(change_seed), rota = Builder<Int, Int>.new()
  percent_lost = each(0, 30)
  var links = problem.links.filter(link => published.has(link) or rng.below(100) >= percent_lost)
  rng.shuffle(edit links)
  for (left, right) in links { rota.link(left, right) }

  again = Wishes {
    agreed: published.map(((left, right)) => (rota.add_left(left), rota.add_right(right))),
    left_priorities: rota.lefts.map(name => wishes.left_priorities[name]),
    right_priorities: rota.rights.map(name => wishes.right_priorities[name]),
  }

  pairs = again.agreed.sorted()
  expect_pairs(settled_with(rota.graph(), again).pairing, pairs, dropped: [])
  expect_pairs(rota.graph().largest_pairing_keeping(again.agreed), pairs, dropped: [])

  // Nor does it matter how the links are listed.
  twin = Graph(problem.left_count, problem.right_count, problem.links.reversed() + problem.links)
  expect_pairs(settled_with(twin, Wishes { ..wishes, agreed: published }).pairing, published, [])
}

fn expect_most_kept(problem: Problem, agreed: [(Int, Int)], pairing: Pairing) {
  pairs = tuples_of(pairing.pairs)
  expect pairs.is_sorted() and pairs.all(pair => problem.links.has(pair))
  expect pairs.size == model.largest_size(problem.links)
  expect pairs.count(pair => agreed.has(pair)) == model.most_agreed(problem, agreed)
  expect tuples_of(pairing.dropped) == Set.of(agreed).keys().filter(pair => not pairs.has(pair))
  for left in 0..problem.left_count {
    expect pairing.partner_of_left(left) == pairs.first_where(p => p.0 == left).map(p => p.1)
  }

  for right in 0..problem.right_count {
    expect pairing.partner_of_right(right) == pairs.first_where(p => p.1 == right).map(p => p.0)
  }
}
