import sim
import tasks
import ./test/tuples { tuples_of }

test "a graph keeps its links in the order given, with repeats" {
  graph = Graph(2, 3, [(1, 2), (0, 0), (1, 2)])
  expect graph.left_count == 2 and graph.right_count == 3
  expect tuples_of(graph.links) == [(1, 2), (0, 0), (1, 2)]
  expect graph.edges.to_lists() == [[0], [2], []]
}

test "a link to a node that doesn't exist is refused, by its position" {
  link = each((2, 0), (0, 3), (-1, 0), (0, -1), (Int.max_value(), Int.min_value()))
  expect Graph(2, 3, [(1, 2), link]) fails :bad_link(1)
}

test "a count that's negative or too large is refused" {
  expect Graph(-1, 0, []) fails :bad_count(-1)
  expect Graph(0, -2, []) fails :bad_count(-2)
  expect Graph(max_count + 1, 0, []) fails :bad_count(1_073_741_825)
  expect Graph(0, max_count + 1, []) fails :bad_count(1_073_741_825)
}

test "a graph with several faults is refused for the first" {
  expect Graph(-1, -2, [(5, 5)]) fails :bad_count(-1)
  expect Graph(1, -2, [(5, 5)]) fails :bad_count(-2)
  expect Graph(1, 1, [(0, 0), (1, 0), (0, 1)]) fails :bad_link(1)
}

expect "{GraphError.bad_link(4)}" == "link 4 names a node that doesn't exist"

expect "{GraphError.bad_count(-1)}"
  == "a count of nodes or links must be from 0 to 1073741824, not -1"

test "asking the partner, place or step of a node that doesn't exist is the caller's bug" {
  graph = Graph(2, 3, [(0, 0)])
  pairing = graph.largest_pairing()
  structure = graph.structure()
  settlement = graph.settle()
  (left, right) = each((-1, -1), (2, 3))
  sim.allow_panics(6)
  expect tasks.isolated(() => pairing.partner_of_left(left)) fails tasks.StopReport { .. }
  expect tasks.isolated(() => pairing.partner_of_right(right)) fails tasks.StopReport { .. }
  expect tasks.isolated(() => structure.place_of_left(left)) fails tasks.StopReport { .. }
  expect tasks.isolated(() => structure.place_of_right(right)) fails tasks.StopReport { .. }
  expect tasks.isolated(() => settlement.step_of_left(left)) fails tasks.StopReport { .. }
  expect tasks.isolated(() => settlement.step_of_right(right)) fails tasks.StopReport { .. }
}
