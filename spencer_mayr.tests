import ./model { Problem }
import ./weakest

// Runs the search from a largest pairing that's grown from `start`.
fn expect_agreement(problem: Problem, priorities: [Int], ties: Ties, start: [(Int, Int)]) {
  node_count = max(problem.left_count, problem.right_count)
  edges = directed.Graph.from_edges(node_count, problem.links) else panic("the links are in range")
  var guess = Partners {
    left: List.filled(problem.left_count, unpaired),
    right: List.filled(problem.right_count, unpaired),
  }

  for (left, right) in start {
    guess.left[left] = u32(right)
    guess.right[right] = u32(left)
  }

  largest = hopcroft_karp.search(edges, guess).partners
  Favored { partners, rivals } = search(edges, priorities, ties, largest)
  expect partners.right.map(left => left == unpaired) == largest.right.map(left => left == unpaired)
  for left, right in partners.left {
    if right == unpaired { continue }
    expect problem.links.has((left, Int(right))) and partners.right[right] == left
  }

  paired = model.numbers(problem.left_count).filter(left => partners.left[left] != unpaired)
  kept = model.kept(problem.links, priorities)
  match ties {
    :by_number => expect paired == kept and rivals == rivals_in(problem, priorities, kept)
    :unbroken => {
      expect model.priorities_of(paired, priorities) == model.priorities_of(kept, priorities)
      expect rivals.map(rival => priorities.get(rival))
        == rivals_in(problem, priorities, paired).map(rival => priorities.get(rival))

      // The weakest nodes are found from this search's answer.
      expect weakest.search(edges, priorities, partners).map(node => priorities.get(node))
        == weakest_in(problem, priorities, paired)
    }
  }
}

// The lowest priority of the paired nodes that each node reaches, if any unpaired node reaches it.
fn weakest_in(problem: Problem, priorities: [Int], paired: [Int]) -> List<Int?> {
  contested = rivals_in(problem, priorities, paired).map(rival => rival != nobody)
  List.filled_by(problem.left_count, node => {
    if not contested[node] { return none }

    // A twin of the node is unpaired, and reaches the same nodes.
    twin = problem.left_count
    links = problem.links + model.neighbors(problem.links, [node]).map(right => (twin, right))
    model.priorities_of(model.could_yield_to(links, paired, twin), priorities).first()
      else priorities[node]
  })
}

fn rivals_in(problem: Problem, priorities: [Int], kept: [Int]) -> List<u32> {
  var rivals = List.filled(problem.left_count, nobody)
  var left_out = model.numbers(problem.left_count).filter(left => not kept.has(left))
  left_out.sort_with((node, other) => model.outranks(priorities, other, node))
  for node in left_out {
    for left in model.could_yield_to(problem.links, kept, node) + [node] {
      rivals[left] = u32(node)
    }
  }

  rivals
}

// The small graphs come in every numbering, so one order of the nodes stands for them all.
test "on every small graph, it keeps the highest nodes, from every largest pairing" {
  ties = each(Ties.all)
  model.each_small_problem(problem => {
    for start in model.largest_pairings(problem) {
      expect_agreement(problem, [1, 2, 0, 1].first_items(problem.left_count), ties, start)
    }
  })
}

test "on larger graphs, it keeps the nodes that the model does" (seed: Int, priority_seed: Int) {
  problem = model.random_problem(seed)
  priorities = model.random_priorities(problem.left_count, priority_seed)
  expect_agreement(problem, priorities, each(Ties.all), [])
}
