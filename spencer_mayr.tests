import ./model { Problem }
import ./searches { edges_of, pairs_in, partners_of }

// Runs the search from a largest pairing that's grown from `start`.
fn expect_agreement(problem: Problem, priorities: [Int], ties: Ties, start: [(Int, Int)]) {
  edges = edges_of(problem)
  largest = hopcroft_karp.search(edges, partners_of(problem, start)).partners
  Favored { partners, rivals } = search(edges, priorities, ties, largest)
  expect partners.right.map(left => left == unpaired) == largest.right.map(left => left == unpaired)
  pairs = pairs_in(partners)
  expect pairs.all(pair => problem.links.has(pair))

  paired = pairs.map(pair => pair.0)
  kept = model.kept(problem.links, priorities)
  match ties {
    :by_number => expect paired == kept and rivals == rivals_in(problem, priorities, kept)
    :unbroken => {
      expect model.priorities_of(paired, priorities) == model.priorities_of(kept, priorities)
      expect rivals.map(rival => priorities.get(rival))
        == rivals_in(problem, priorities, paired).map(rival => priorities.get(rival))
    }
  }
}

fn rivals_in(problem: Problem, priorities: [Int], kept: [Int]) -> List<u32> {
  var rivals = List.filled(problem.left_count, nobody)
  var left_out = model.numbers(problem.left_count).filter(left => not kept.has(left))
  left_out.sort_with((node, other) => model.outranks(priorities, other, node))
  for node in left_out {
    for left in model.could_yield_to(problem.links, kept, node) + [node] {
      rivals[left] = u32(node)
    }
  }

  rivals
}

// The small graphs come in every numbering, so one order of the nodes stands for them all.
test "on every small graph, it keeps the highest nodes, from every largest pairing" {
  ties = each(Ties.all)
  model.each_small_problem(problem => {
    for start in model.largest_pairings(problem) {
      expect_agreement(problem, [1, 2, 0, 1].first_items(problem.left_count), ties, start)
    }
  })
}

test "on larger graphs, it keeps the nodes that the model does" (seed: Int, priority_seed: Int) {
  problem = model.random_problem(seed)
  priorities = model.random_priorities(problem.left_count, priority_seed)
  expect_agreement(problem, priorities, each(Ties.all), [])
}
