import sim
import tasks
import ./model

test "on every small graph, a reason is the smallest short group, and its node ranks last" {
  model.each_small_problem(problem => {
    priorities = copy [1, 2, 0, 1].first_items(problem.left_count)
    settlement = Graph(problem.left_count, problem.right_count, problem.links).settle(priorities)
    kept = settlement.pairing.pairs.map(pair => pair.left)
    for node in settlement.left_out.left {
      reason = settlement.reason_for_left(node) else panic("a left-out node has a reason")
      short = model.short_groups(problem.links, (kept + [node]).sorted())
      expect short.has(reason.members) and reason.neighbors.size == reason.members.size - 1
      expect short.all(group => reason.members.all(member => group.has(member)))
      expect reason.members.filter(member => not model.outranks(priorities, member, node)) == [node]
    }
  })
}

// The tests run in a development build, which also tests each `require` and `where`.
test "a great many short reasons don't each cost as much as the graph" {
  count = 300_000
  last = count - 1
  graph = Graph(count, 1, List.filled_by(count, left => (left, 0)))
  settlement = graph.settle(model.numbers(count))
  expect settlement.pairing.pairs == [Link { left: last, right: 0 }]
  for left in 0..last {
    expect settlement.reason_for_left(left)
      == Shortage { side: :left, members: [left, last], neighbors: [0] }
  }
}

test "asking the reason for a node that doesn't exist is the caller's bug" {
  settlement = Graph(2, 3, [(0, 0)]).settle()
  (left, right) = each((-1, -1), (2, 3))
  sim.allow_panics(2)
  expect tasks.isolated(() => settlement.reason_for_left(left)) fails tasks.StopReport { .. }
  expect tasks.isolated(() => settlement.reason_for_right(right)) fails tasks.StopReport { .. }
}
