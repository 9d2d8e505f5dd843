// Numbers a caller's own items, such as names, so that they can be a graph's nodes.

part of bipartite

// Collects items of two types, and the links between them. Each side's items are numbered in the
// order that they first appear, and so are the links.
pub type Builder<Left: Key + Copy + Owned, Right: Key + Copy + Owned> {
  // The item that each node stands for.
  pub readonly lefts: List<Left> = [],
  pub readonly rights: List<Right> = [],

  left_numbers: Map<Left, Int> = Map(),
  right_numbers: Map<Right, Int> = Map(),
  links: List<(Int, Int)> = [],
}
  claim are_numbers_of(@lefts, @left_numbers) and are_numbers_of(@rights, @right_numbers)
  claim every link in @links { 0 <= link.0 < @lefts.size and 0 <= link.1 < @rights.size }

pub fn Builder.new() -> Builder<Left, Right> { Builder {} }

// Adds a link, and whichever of its items are new.
pub fn Builder.link(edit self, take left: Left, take right: Right) {
  claim is_added(left, old @lefts, @lefts) and is_added(right, old @rights, @rights)
  claim @links.size == old @links.size + 1 and (old @links).is_prefix_of(@links)
  claim @links.last() is some(last) and @lefts[last.0] == left and @rights[last.1] == right

  link = (@add_left(left), @add_right(right))
  @links.push(link)
}

// Returns the item's number, and adds the item if it's new. An item that may have no links has to
// be added this way, or its shortage would go unnoticed.
pub fn Builder.add_left(edit self, take item: Left) -> Int {
  claim is_added(item, old @lefts, @lefts) and @lefts[result] == item
  claim @rights == old @rights and @links == old @links

  number_of(item, edit @lefts, edit @left_numbers)
}

pub fn Builder.add_right(edit self, take item: Right) -> Int {
  claim is_added(item, old @rights, @rights) and @rights[result] == item
  claim @lefts == old @lefts and @links == old @links

  number_of(item, edit @rights, edit @right_numbers)
}

// The graph of all that has been added so far. This only fails past max_count.
pub fn Builder.graph(self) -> Graph fails GraphError {
  claim succeeds == (max(@lefts.size, @rights.size) <= max_count and @links.size <= max_count)
  claim if succeeds {
    result.left_count == @lefts.size
      and result.right_count == @rights.size
      and result.links.map(link => (link.left, link.right)) == @links
  }

  Graph(@lefts.size, @rights.size, @links)
}

fn number_of<Item: Key + Copy + Owned>(
  take item: Item,
  edit items: List<Item>,
  edit numbers: Map<Item, Int>,
) -> Int {
  if numbers.get(item) is some(number) { return number }
  numbers[item] = items.size
  items.push(item)
  items.size - 1
}

// A new item goes at the end, and one that's already there changes nothing.
pub spec fn is_added<Item: Exact>(item: Item, before: [Item], after: [Item]) -> Bool {
  after == if before.has(item) { before } else { before + [item] }
}

// Each item's number is its position.
spec fn are_numbers_of<Item: Key + Copy + Owned>(items: [Item], numbers: Map<Item, Int>) -> Bool {
  (every at, item in items { numbers.get(item) == at })
    and every item, at in numbers { 0 <= at < items.size and items[at] == item }
}
