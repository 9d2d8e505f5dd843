// Numbers a caller's own items, such as names, so that they can be a graph's nodes.

part of bipartite

// Collects items of two types, and the links between them. Each side's items are numbered in the
// order that they first appear, and so are the links.
pub type Builder<Left: Key + Copy + Owned, Right: Key + Copy + Owned> {
  // The item that each node stands for.
  pub readonly lefts: List<Left> = [],
  pub readonly rights: List<Right> = [],

  left_numbers: Map<Left, Int> = Map(),
  right_numbers: Map<Right, Int> = Map(),
  links: List<(Int, Int)> = [],
}

pub fn Builder.new() -> Builder<Left, Right> { Builder {} }

// Adds a link, and whichever of its items are new.
pub fn Builder.link(edit self, take left: Left, take right: Right) {
  link = (@add_left(left), @add_right(right))
  @links.push(link)
}

// Returns the item's number, and adds the item if it's new. An item that may have no links has to
// be added this way, or its shortage would go unnoticed.
pub fn Builder.add_left(edit self, take item: Left) -> Int {
  number_of(item, edit @lefts, edit @left_numbers)
}

pub fn Builder.add_right(edit self, take item: Right) -> Int {
  number_of(item, edit @rights, edit @right_numbers)
}

// The graph of all that has been added so far. This only fails past max_count.
pub fn Builder.graph(self) -> Graph fails GraphError { Graph(@lefts.size, @rights.size, @links) }

fn number_of<Item: Key + Copy + Owned>(
  take item: Item,
  edit items: List<Item>,
  edit numbers: Map<Item, Int>,
) -> Int {
  if numbers.get(item) is some(number) { return number }
  numbers[item] = items.size
  items.push(item)
  items.size - 1
}
