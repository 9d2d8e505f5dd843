import ./test/tuples { links_of }

// Left nodes 0, 1 and 2 are in a chain, with a right node between each two.
fn passes_as_settled(
  priorities: [Int],
  pairs: [(Int, Int)],
  thresholds: [u32],
  ties: Ties = :by_number,
) -> Bool {
  graph = Graph(3, 2, [(0, 0), (1, 0), (1, 1), (2, 1)])
  partners = graph.partners_in(links_of(pairs)) else panic("these are a pairing")
  graph.check_thresholds(:left, priorities, ties, partners, thresholds)
}

test "the check accepts the right choice, but only with its evidence" {
  expect passes_as_settled([1, 5, 3], [(1, 0), (2, 1)], [0, 0, 0])
  expect not passes_as_settled([1, 5, 3], [(1, 0), (2, 1)], [0, 0, nobody])
  expect not passes_as_settled([1, 5, 3], [(1, 0), (2, 1)], [0, 0])
}

test "the check refuses a wrong choice, whatever the thresholds" {
  choices: List<u32> = [0, 1, 2, 3, nobody]
  thresholds = [each(choices), each(choices), each(choices)]

  // The lowest is two steps away.
  expect not passes_as_settled([1, 5, 3], [(0, 0), (1, 1)], thresholds)

  // A tie goes the wrong way.
  expect not passes_as_settled([0, 0, 0], [(0, 0), (2, 1)], thresholds)
  expect not passes_as_settled([1, 5, 3], [(1, 1)], thresholds)  // There's room for another pair.
}

test "if ties are unbroken, the check accepts either choice, but no lower priority" {
  expect passes_as_settled([0, 0, 0], [(0, 0), (2, 1)], [0, 0, 2], :unbroken)
  expect passes_as_settled([0, 0, 0], [(1, 0), (2, 1)], [2, 2, 2], :unbroken)

  choices: List<u32> = [0, 1, 2, 3, nobody]
  thresholds = [each(choices), each(choices), each(choices)]
  expect not passes_as_settled([1, 5, 3], [(0, 0), (1, 1)], thresholds, :unbroken)
  expect not passes_as_settled([0, 0, 0], [(1, 1)], thresholds, :unbroken)
}
