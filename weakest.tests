import ./hopcroft_karp
import ./model { Problem }
import ./searches { edges_of, pairs_in, partners_of }
import ./spencer_mayr

fn expect_agreement(problem: Problem, priorities: [Int], largest: Partners) {
  paired = pairs_in(largest).map(pair => pair.0)
  expect search(edges_of(problem), priorities, largest).map(node => priorities.get(node))
    == weakest_in(problem, priorities, paired)
}

// The lowest priority of the paired nodes that each node reaches, if any unpaired node reaches it.
fn weakest_in(problem: Problem, priorities: [Int], paired: [Int]) -> List<Int?> {
  contested = model.numbers(problem.left_count)
    .filter(left => not paired.has(left))
    .flat_map(left => model.could_yield_to(problem.links, paired, left) + [left])
  List.filled_by(problem.left_count, node => {
    if not contested.has(node) { return none }

    // A twin of the node is unpaired, and reaches the same nodes.
    twin = problem.left_count
    links = problem.links + model.neighbors(problem.links, [node]).map(right => (twin, right))
    model.priorities_of(model.could_yield_to(links, paired, twin), priorities).first()
      else priorities[node]
  })
}

test "on every small graph, it finds the weakest in reach, from every largest pairing" {
  model.each_small_problem(problem => {
    priorities = copy [1, 2, 0, 1].first_items(problem.left_count)
    for pairs in model.largest_pairings(problem) {
      expect_agreement(problem, priorities, partners_of(problem, pairs))
    }
  })
}

test "on larger graphs, it finds what the model does, before and after the search by priority" (
  seed: Int,
  priority_seed: Int,
) {
  problem = model.random_problem(seed)
  priorities = model.random_priorities(problem.left_count, priority_seed)
  edges = edges_of(problem)
  largest = hopcroft_karp.search(edges, partners_of(problem, [])).partners
  favored = spencer_mayr.search(edges, priorities, :unbroken, largest).partners
  expect_agreement(problem, priorities, each(largest, favored))
}
