test "an item with no links is still a node" {
  var builder = Builder<Text, Int>.new()
  builder.link("ann", 101)
  expect builder.add_left("bo") == 1 and builder.add_left("ann") == 0
  expect builder.add_right(102) == 1

  structure = builder.graph().structure()
  expect structure.oversupplied.left.map(left => builder.lefts[left]) == ["bo"]
  expect structure.undersupplied.right.map(right => builder.rights[right]) == [102]
}

test "the two sides are numbered apart, and later links don't change an earlier graph" {
  var builder = Builder<Text, Text>.new()
  builder.link("a", "b")
  first = builder.graph()
  builder.link("b", "b")
  builder.link("a", "a")
  second = builder.graph()

  expect builder.lefts == ["a", "b"] and builder.rights == ["b", "a"]
  expect first.left_count == 1 and first.right_count == 1
  expect first.structure().usages == [:forced]
  expect second.structure().usages == [:unusable, :forced, :forced]
}

// With so few items, they often repeat, and the two sides often have the same one.
type Item = Int where 10 <= it < 14

test "each item gets one number, and each link leads back to its items" (
  links: List<(Item, Item)>,
) {
  var builder = Builder<Int, Int>.new()
  for (left, right) in links { builder.link(left, right) }

  expect builder.lefts == Set.of(links.map(link => Int(link.0))).keys()
  expect builder.rights == Set.of(links.map(link => Int(link.1))).keys()

  graph = builder.graph()
  expect graph.links.size == links.size
  for at, link in graph.links {
    expect builder.lefts[link.left] == links[at].0 and builder.rights[link.right] == links[at].1
  }
}

test "seniority decides who gets a shift" {
  var rota = Builder<Text, Text>.new()
  rota.link("ann", "monday")
  rota.link("bo", "monday")
  rota.link("bo", "tuesday")
  rota.link("cy", "tuesday")
  years = Map<Text, Int>.of_pairs([("ann", 1), ("bo", 5), ("cy", 3)])

  settlement = rota.graph().settle(left_priorities: rota.lefts.map(name => years[name]))
  expect settlement.left_out.left.map(left => rota.lefts[left]) == ["ann"]

  // These three have only two shifts between them, and Ann ranks last.
  reason = try settlement.reason_for_left(settlement.left_out.left[0])
  expect reason.members.map(left => rota.lefts[left]) == ["ann", "bo", "cy"]
  expect reason.neighbors.map(right => rota.rights[right]) == ["monday", "tuesday"]

  pairs = settlement.steps.flat_map(step => step.pairs)
  expect pairs.map(pair => "{rota.lefts[pair.left]} on {rota.rights[pair.right]}")
    == ["cy on tuesday", "bo on monday"]
}
