import ./model { Facts, Problem }

test "blocks come in dependency order, between the two unbalanced parts" {
  structure = Graph(6, 6, [
    // Left nodes 0 and 1 share right nodes 1 and 2, and need 3.
    (0, 1),
    (0, 2),
    (0, 3),
    (1, 1),
    (1, 2),
    (2, 3),
    (2, 0),
    // These two compete for one partner.
    (3, 0),
    (4, 0),
    // This one has a choice.
    (5, 4),
    (5, 5),
    (5, 1),
  ]).structure()

  expect structure.oversupplied == Nodes { left: [3, 4], right: [0] }
  expect structure.undersupplied == Nodes { left: [5], right: [4, 5] }
  expect structure.blocks.map(block => block.pairs.map(pair => pair.left)) == [[2], [0, 1]]
  expect structure.blocks.map(block => block.needs) == [[], [0]]
  expect structure.place_of_left(1) == :block(1) and structure.place_of_right(3) == :block(0)
}

test "a node with no links makes its own side the larger one" {
  structure = Graph(1, 1, []).structure()
  expect structure.place_of_left(0) == :oversupplied
  expect structure.place_of_right(0) == :undersupplied
  expect structure.blocks.is_empty()
}

test "a link is forced, optional or unusable" {
  structure = Graph(3, 3, [(0, 0), (1, 0), (1, 1), (1, 2), (2, 1), (2, 2)]).structure()
  expect structure.usages == [:forced, :unusable, :optional, :optional, :optional, :optional]
}

test "a link that's listed twice is no alternative to itself" {
  expect Graph(1, 1, [(0, 0), (0, 0)]).structure().usages == [:forced, :forced]
}

test "on every small graph, the structure agrees with the list of all largest pairings" {
  model.each_small_problem(problem => expect_agreement(problem, model.facts_of(problem)))
}

test "on larger graphs, the structure agrees with what removing nodes and links shows" (seed: Int) {
  problem = model.random_problem(seed)
  expect_agreement(problem, model.facts_by_removal(problem))
}

fn expect_agreement(problem: Problem, facts: Facts) {
  structure = Graph(problem.left_count, problem.right_count, problem.links).structure()
  expect structure.usages == problem.links.map(link => usage_in(facts, link))
  expect_parts(problem, facts, structure)
  expect_places(problem, structure)
  expect_blocks(problem, facts, structure)
  expect_shortages(problem, facts, structure)
}

fn usage_in(facts: Facts, link: (Int, Int)) -> Usage {
  if facts.forced.has(link) { return :forced }
  if facts.usable.has(link) { :optional } else { :unusable }
}

fn expect_parts(problem: Problem, facts: Facts, structure: Structure) {
  expect structure.oversupplied.left == facts.spare_left
  expect structure.oversupplied.right == model.neighbors(problem.links, facts.spare_left)
  expect structure.undersupplied.right == facts.spare_right
  expect structure.undersupplied.left
    == model.neighbors(model.mirrored(problem.links), facts.spare_right)
}

// Each node is listed exactly once, and that's where its place says.
fn expect_places(problem: Problem, structure: Structure) {
  var lefts = List.filled(problem.left_count, List<Place>())
  var rights = List.filled(problem.right_count, List<Place>())
  for left in structure.oversupplied.left { lefts[left].push(:oversupplied) }
  for right in structure.oversupplied.right { rights[right].push(:oversupplied) }
  for left in structure.undersupplied.left { lefts[left].push(:undersupplied) }
  for right in structure.undersupplied.right { rights[right].push(:undersupplied) }
  for at, block in structure.blocks {
    for pair in block.pairs {
      lefts[pair.left].push(:block(at))
      rights[pair.right].push(:block(at))
    }
  }

  for left, places in lefts { expect places == [structure.place_of_left(left)] }
  for right, places in rights { expect places == [structure.place_of_right(right)] }
}

// A block is all that the usable links connect to one of its nodes.
fn expect_blocks(problem: Problem, facts: Facts, structure: Structure) {
  for at, block in structure.blocks {
    lefts = block.pairs.map(pair => pair.left)
    expect lefts == model.connected(facts.usable.keys(), lefts[0])
    expect block.pairs.all(pair => structure.pairing.pairs.has(pair))

    rights = model.neighbors(problem.links, lefts)
    linked = model.numbers(structure.blocks.size)
      .filter(other => structure.blocks[other].pairs.any(pair => rights.has(pair.right)))
    expect linked == block.needs + [at]
  }
}

fn expect_shortages(problem: Problem, facts: Facts, structure: Structure) {
  expect structure.shortages
    == pieces(:left, problem.links, facts.spare_left)
      + pieces(:right, model.mirrored(problem.links), facts.spare_right)

  missing = structure.shortages.sum(shortage => shortage.members.size - shortage.neighbors.size)
  expect missing == problem.left_count + problem.right_count - 2 * structure.pairing.pairs.size
}

fn pieces(side: Side, links: [(Int, Int)], spare: [Int]) -> List<Shortage> {
  inside = links.filter(link => spare.has(link.0))
  spare.filter_map(node => {
    members = model.connected(inside, node)
    if members[0] != node { return none }
    Shortage { side, members, neighbors: model.neighbors(links, members) }
  })
}
