import ./model { Problem, Wishes }
import ./test/tuples { tuples_of }

const short_chain: List<(Int, Int)> = [(0, 0), (1, 0), (1, 1), (2, 1)]

// Left nodes 0 and 1 want one partner, and 2, 3 and 4 want two more.
const two_clashes: List<(Int, Int)> = [
  (0, 0),
  (1, 0),
  (2, 0),
  (2, 1),
  (2, 2),
  (3, 1),
  (3, 2),
  (4, 2),
]

// A step of one pair.
fn single(left: Int, right: Int, needs: [Int]) -> Block {
  Block { pairs: [Link { left, right }], needs }
}

test "the lowest priority is left out" {
  settlement = Graph(3, 2, short_chain).settle([1, 5, 3])
  expect settlement.left_out == Nodes { left: [0], right: [] }
  expect settlement.reason_for_left(0)
    == Shortage { side: :left, members: [0, 1, 2], neighbors: [0, 1] }
  expect settlement.reason_for_left(1) is none
  expect settlement.step_of_left(0) is none
  expect settlement.steps == [single(2, 1, []), single(1, 0, [0])]
}

test "the two highest aren't paired with each other if that would cost a pair" {
  settlement = Graph(2, 2, [(0, 0), (0, 1), (1, 0)]).settle([9, -9], [9, -9])
  expect settlement.left_out.size() == 0
  expect tuples_of(settlement.pairing.pairs) == [(0, 1), (1, 0)]
  expect settlement.steps == [single(1, 0, []), single(0, 1, [0])]
}

test "a tie goes to the lower number, and one low priority moves a whole chain over" {
  graph = Graph(4, 3, short_chain + [(2, 2), (3, 2)])
  reason = Shortage { side: :left, members: [0, 1, 2, 3], neighbors: [0, 1, 2] }

  tied = graph.settle()
  expect tied.left_out == Nodes { left: [3], right: [] }
  expect tied.reason_for_left(3) == reason
  expect tied.steps == [single(0, 0, []), single(1, 1, [0]), single(2, 2, [1])]

  moved = graph.settle([-1, 0, 0, 0])
  expect moved.left_out == Nodes { left: [0], right: [] }
  expect moved.reason_for_left(0) == reason
  expect moved.steps == [single(3, 2, []), single(2, 1, [0]), single(1, 0, [1])]
}

// This step pairs left nodes 2 and 3 with right nodes 1 and 2, either way round, and needs step 0.
fn is_the_couple(step: Block) -> Bool {
  pairs = tuples_of(step.pairs)
  step.needs == [0] and (pairs == [(2, 1), (3, 2)] or pairs == [(2, 2), (3, 1)])
}

test "one shortage can hold two clashes, however the links are listed" {
  graph =
    Graph(5, 3, each(two_clashes, two_clashes.reversed().flat_map(link => List.filled(2, link))))
  settlement = graph.settle()
  expect settlement.left_out == Nodes { left: [1, 4], right: [] }
  expect settlement.reason_for_left(1) == Shortage { side: :left, members: [0, 1], neighbors: [0] }
  expect settlement.reason_for_left(4)
    == Shortage { side: :left, members: [0, 2, 3, 4], neighbors: [0, 1, 2] }

  expect settlement.steps.size == 2 and settlement.steps[0] == single(0, 0, [])
  expect is_the_couple(settlement.steps[1])

  structure = graph.structure()
  expect structure.shortages.map(shortage => shortage.members.size) == [5]
  expect structure.blocks.is_empty()
}

test "both sides are settled at once" {
  settlement = Graph(5, 5, two_clashes + [(4, 3), (4, 4)]).settle([0, 1, 0, 0, 0], [0, 0, 0, 0, 1])
  expect settlement.left_out == Nodes { left: [0], right: [3] }
  expect settlement.reason_for_left(0) == Shortage { side: :left, members: [0, 1], neighbors: [0] }
  expect settlement.reason_for_right(3)
    == Shortage { side: :right, members: [3, 4], neighbors: [4] }
  expect settlement.pairing.cover.size() == 4
  expect settlement.steps.size == 3 and settlement.steps[0] == single(1, 0, [])
  expect is_the_couple(settlement.steps[1]) and settlement.steps[2] == single(4, 4, [1])
}

test "a node with no links is left out, and is its own reason" {
  settlement = Graph(2, 1, []).settle()
  expect settlement.left_out == Nodes { left: [0, 1], right: [0] }
  expect settlement.reason_for_left(0) == Shortage { side: :left, members: [0], neighbors: [] }
  expect settlement.reason_for_left(1) == Shortage { side: :left, members: [1], neighbors: [] }
  expect settlement.reason_for_right(0) == Shortage { side: :right, members: [0], neighbors: [] }
  expect settlement.steps.is_empty()
}

test "a graph with no nodes settles" {
  settlement = Graph(0, 0, []).settle()
  expect settlement.left_out == Nodes { left: [], right: [] }
  expect settlement.steps.is_empty()
}

test "the steps are in order of their parts, even if none needs another" {
  settlement = Graph(4, 4, [(0, 0), (0, 1), (1, 2), (2, 3), (3, 3)]).settle()
  expect settlement.steps == [single(2, 3, []), single(1, 2, []), single(0, 0, [])]
}

test "a list of the wrong size is refused for its side, and the left comes first" {
  graph = Graph(3, 2, short_chain)
  expect graph.settle([1, 5]) fails BadPriorities { side: :left }
  expect graph.settle([1, 5, 3], [0, 0, 0]) fails BadPriorities { side: :right }
  expect graph.settle([1, 5], [0, 0, 0]) fails BadPriorities { side: :left }
  expect graph.settle([]) fails BadPriorities { side: :left }
  expect graph.settle(right_priorities: []) fails BadPriorities { side: :right }
  expect Graph(0, 1, []).settle([], [7]).left_out.right == [0]
}

expect "{BadPriorities { side: :right }}"
  == "the right side needs exactly one priority for each node"

test "priorities can be as low or as high as an Int goes" {
  graph = Graph(1, 2, [(0, 0), (0, 1)])
  (least, most) = (Int.min_value(), Int.max_value())
  (low, high) = each((least, least + 1), (least, most), (most - 1, most))
  expect graph.settle(right_priorities: [low, high]).left_out.right == [0]
  expect graph.settle(right_priorities: [high, low]).left_out.right == [1]
}

test "on every small graph, the settlement agrees with the model" {
  model.each_small_problem(
    problem => expect_settled(
      problem,
      [1, 2, 0, 1].first_items(problem.left_count),
      [0, 0, 3, -1].first_items(problem.right_count),
    )
  )
}

test "on larger graphs, the settlement agrees with the model" (
  seed: Int,
  left_seed: Int,
  right_seed: Int,
) {
  problem = model.random_problem(seed)
  expect_settled(
    Problem { ..problem, links: each(problem.links, problem.links.reversed() + problem.links) },
    model.random_priorities(problem.left_count, left_seed),
    model.random_priorities(problem.right_count, right_seed),
  )
}

test "with agreed pairs, the settlement agrees with the model too" (seed: Int, wish_seed: Int) {
  problem = model.random_problem(seed)
  wishes = model.random_wishes(problem, wish_seed)
  Wishes { agreed, left_priorities, right_priorities } = wishes
  (left, right) = model.both_kept_with(problem, wishes)
  for links in [problem.links, problem.links.reversed() + problem.links] {
    graph = Graph(problem.left_count, problem.right_count, links)
    settlement = graph.settle_keeping(agreed, left_priorities, right_priorities)
    expect_explained(problem, Nodes { left, right }, settlement)

    // Agreed pairs don't change how many of each priority are kept, the cover, or the parts' order.
    plain = graph.settle(left_priorities, right_priorities)
    expect model.priorities_of(settlement.left_out.left, left_priorities)
      == model.priorities_of(plain.left_out.left, left_priorities)
    expect model.priorities_of(settlement.left_out.right, right_priorities)
      == model.priorities_of(plain.left_out.right, right_priorities)
    expect settlement.pairing.cover == plain.pairing.cover
    expect places_in(graph.structure(), settlement) == places_in(graph.structure(), plain)
  }
}

// The place of each pair, step by step.
fn places_in(structure: Structure, settlement: Settlement) -> List<Place> {
  settlement.steps.flat_map(step => step.pairs.map(pair => structure.place_of_left(pair.left)))
}

fn expect_settled(problem: Problem, left_priorities: [Int], right_priorities: [Int]) {
  graph = Graph(problem.left_count, problem.right_count, problem.links)
  settlement = graph.settle(left_priorities, right_priorities)
  kept = Nodes {
    left: model.kept(problem.links, left_priorities),
    right: model.kept(model.mirrored(problem.links), right_priorities),
  }

  expect_explained(problem, kept, settlement)
  expect_parts_in_order(graph.structure(), settlement.steps)
}

// The left-out nodes, reasons, steps and lookups all go by these kept nodes.
fn expect_explained(problem: Problem, kept: Nodes, settlement: Settlement) {
  expect_kept(problem, kept, settlement)
  expect_steps(problem, kept, settlement)
  for left in 0..problem.left_count {
    expect settlement.reason_for_left(left) == reason_in(:left, problem.links, kept.left, left)
  }

  for right in 0..problem.right_count {
    expect settlement.reason_for_right(right)
      == reason_in(:right, model.mirrored(problem.links), kept.right, right)
  }
}

fn expect_kept(problem: Problem, kept: Nodes, settlement: Settlement) {
  expect settlement.left_out == Nodes {
    left: model.numbers(problem.left_count).filter(left => not kept.left.has(left)),
    right: model.numbers(problem.right_count).filter(right => not kept.right.has(right)),
  }

  Pairing { pairs, cover, .. } = settlement.pairing
  expect pairs.map(pair => pair.left) == kept.left
  expect pairs.map(pair => pair.right).sorted() == kept.right
  expect pairs.size == model.largest_size(problem.links) and cover.size() == pairs.size
  expect problem.links.all(((left, right)) => cover.left.has(left) or cover.right.has(right))
  for (left, right) in tuples_of(pairs) {
    expect problem.links.has((left, right))
    expect settlement.pairing.partner_of_left(left) == right
    expect settlement.pairing.partner_of_right(right) == left
  }
}

fn reason_in(side: Side, links: [(Int, Int)], kept: [Int], node: Int) -> Shortage? {
  if kept.has(node) { return none }
  members = (model.could_yield_to(links, kept, node) + [node]).sorted()
  Shortage { side, members, neighbors: model.neighbors(links, members) }
}

// A step is all that the usable links of the remaining graph connect to one of its nodes.
fn expect_steps(problem: Problem, kept: Nodes, settlement: Settlement) {
  links = problem.links.filter(((left, right)) => kept.left.has(left) and kept.right.has(right))
  usable = model.facts_by_removal(Problem { ..problem, links }).usable.keys()
  steps = settlement.steps
  expect steps.flat_map(step => tuples_of(step.pairs)).sorted()
    == tuples_of(settlement.pairing.pairs)
  for at, step in steps {
    lefts = step.pairs.map(pair => pair.left)
    expect lefts == model.connected(usable, lefts[0])

    rights = model.neighbors(links, lefts)
    linked = model.numbers(steps.size)
      .filter(other => steps[other].pairs.any(pair => rights.has(pair.right)))
    expect linked == step.needs + [at]
  }

  for left in 0..problem.left_count {
    expect settlement.step_of_left(left)
      == steps.find_where(step => step.pairs.any(pair => pair.left == left))
  }

  for right in 0..problem.right_count {
    expect settlement.step_of_right(right)
      == steps.find_where(step => step.pairs.any(pair => pair.right == right))
  }
}

fn expect_parts_in_order(structure: Structure, steps: [Block]) {
  places = steps.map(step => structure.place_of_left(step.pairs[0].left))
  first = places.count(place => place == :oversupplied)
  end = first + structure.blocks.size
  expect places[..first].all(place => place == :oversupplied)
  expect steps[first..end].map(step => step.pairs) == structure.blocks.map(block => block.pairs)
  expect places[end..].all(place => place == :undersupplied)
}
