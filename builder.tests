test "an item with no links is still a node" {
  var builder = Builder<Text, Int>.new()
  builder.link("ann", 101)
  expect builder.add_left("bo") == 1 and builder.add_left("ann") == 0
  expect builder.add_right(102) == 1

  structure = builder.graph().structure()
  expect structure.oversupplied.left.map(left => builder.lefts[left]) == ["bo"]
  expect structure.undersupplied.right.map(right => builder.rights[right]) == [102]
}

// With so few items, they often repeat, and the two sides often have the same one.
type Item = Int where 10 <= it < 14

test "each item gets one number, and each link leads back to its items" (
  links: List<(Item, Item)>,
) {
  var builder = Builder<Int, Int>.new()
  for (left, right) in links { builder.link(left, right) }

  expect builder.lefts == Set.of(links.map(link => Int(link.0))).keys()
  expect builder.rights == Set.of(links.map(link => Int(link.1))).keys()

  graph = builder.graph()
  expect graph.links.size == links.size
  for at, link in graph.links {
    expect builder.lefts[link.left] == links[at].0 and builder.rights[link.right] == links[at].1
  }
}
