// The choices that are left after each of a settlement's rules, when there are agreed pairs. First
// the priorities narrow them down, and then the agreed pairs do. The node numbers settle the rest.

part of bipartite

// The largest pairings of this graph that pair all the needed nodes.
type Choices { graph: Graph, needed: Needed }
  where needed.left.size == graph.left_count, needed.right.size == graph.right_count

// A flag for each node, which is set if the node has to be paired.
data Needed { left: List<Bool>, right: List<Bool> }

// What the priorities of one side leave open. That side is the left one of `partners`.
type Leeway { side: Side, priorities: [Int]?, partners: Partners, rivals: [u32] }
  where rivals.size == partners.left.size

// The pairings that are as good as this one by the priorities of both sides.
fn Graph.as_good_as(self, priorities: Priorities, pairing: Pairing, rivals: Rivals) -> Choices {
  require @has_room_in(pairing.partners)
  proved require @is_pairing(pairing.pairs)
  proved require @has_priorities(priorities)
  claim result.graph.left_count == @left_count and result.graph.right_count == @right_count
  claim result.graph.is_within(self)
  claim every other: List<Link> {
    if @is_as_good(priorities.left, priorities.right, other, pairing.pairs) { result.has(other) }
  }

  left = @leeway(:left, priorities.left, pairing, rivals.left)
  right = @leeway(:right, priorities.right, pairing, rivals.right)
  Choices {
    graph: @with_links(@links.filter(link => left.allows(link) and right.allows(link))),
    needed: Needed {
      left: List.filled_by(@left_count, node => left.needs(node)),
      right: List.filled_by(@right_count, node => right.needs(node)),
    },
  }
}

fn Graph.leeway(self, side: Side, priorities: [Int]?, pairing: Pairing, rivals: [u32]) -> Leeway {
  require @has_room_in(pairing.partners)
  proved require @is_pairing(pairing.pairs), has_one_each(priorities, @near_count(side))
  claim result.side == side and result.rivals.size == @near_count(side)
  claim result.partners.right.size == @far_count(side)
  claim every other: List<Link> {
    if @is_pairing(other) and does_as_well(side, priorities, other, pairing.pairs) {
      result.has(other)
    }
  }

  partners = pairing.partners_from(side)
  if rivals.size != @near_count(side)
      or not @check_rivals(side, priorities, :unbroken, partners, rivals) {
    panic("the choice of priorities fails its check")
  }

  leeway = Leeway { side, priorities, partners, rivals }
  proof as_good_stays_in_leeway(self, pairing.pairs, leeway)
  leeway
}

// A node that's above its rival could only be replaced by a lower one.
fn Leeway.needs(self, node: Int) -> Bool {
  require 0 <= node < @rivals.size

  rival = @rivals[node]
  rival == nobody or not is_as_high(@priorities, :unbroken, rival, node)
}

// Whether the link can be used without costing a priority. Its node has to be as high as its own
// rival, and that rival as high as the rival of whoever holds the link's other end.
fn Leeway.allows(self, link: Link) -> Bool {
  require 0 <= link.near(@side) < @rivals.size, 0 <= link.far(@side) < @partners.right.size

  node = link.near(@side)
  rival = @rivals[node]
  next = @rivals.get(@partners.right[link.far(@side)]) else return true
  next == nobody
    or (rival != nobody
      and is_as_high(@priorities, :unbroken, rival, next)
      and is_as_high(@priorities, :unbroken, node, rival))
}

// Narrows the choices down to those that have the most agreed pairs, by the prices of any one of
// them. They only use links that have no slack, and pair every node whose price is above 0.
fn Choices.at_prices(self, agreed: [u32], prices: Prices) -> Choices {
  require agreed.size == @graph.left_count
  require prices.left.size == @graph.left_count, prices.right.size == @graph.right_count
  claim result.graph.left_count == @graph.left_count
  claim result.graph.right_count == @graph.right_count
  claim result.graph.is_within(@graph)
  claim every other: List<Link> {
    if @has(other) and meets_prices(agreed, prices, other) { result.has(other) }
  }

  Choices {
    graph: @graph.with_links(@graph.links.filter(link => slack_of(link, agreed, prices) == 0)),
    needed: Needed {
      left: List.filled_by(prices.left.size, node => @needed.left[node] or prices.left[node] > 0),
      right: List.filled_by(
        prices.right.size,
        node => @needed.right[node] or prices.right[node] > 0,
      ),
    },
  }
}

// Turns one of these pairings into the one that keeps the lowest numbers. That's settling by a
// priority that only the needed nodes have.
fn Choices.lowest_numbered(self, start: Pairing) -> Pairing {
  require @graph.has_room_in(start.partners)
  claim @graph.has_room_in(result.partners)
  claim @graph.is_pairing(result.pairs) and are_in_order(result.pairs)
  claim result.cover == start.cover and result.cover.size() == result.pairs.size
  claim every other: List<Link> {
    if @has(result.pairs) and @has(other) {
      comes_first(:left, result.pairs, other) and comes_first(:right, result.pairs, other)
    }
  }

  lefts = as_priorities(@needed.left)
  rights = as_priorities(@needed.right)
  priorities = Priorities { left: lefts, right: rights }
  (pairing, rivals) = @graph.favoring(priorities, :by_number, start, @graph.back_edges())
  @graph.check_lowest(:left, @needed.left, pairing, rivals.left)
  @graph.check_lowest(:right, @needed.right, pairing, rivals.right)
  pairing
}

// Panics unless the rivals show that this side keeps the needed nodes, and then the lowest numbers.
fn Graph.check_lowest(self, side: Side, is_needed: [Bool], pairing: Pairing, rivals: [u32]) {
  require @has_room_in(pairing.partners), is_needed.size == @near_count(side)
  proved require @is_pairing(pairing.pairs)
  claim every other: List<Link> {
    if @is_pairing(other)
        and pairs_all(other, side, is_needed)
        and pairs_all(pairing.pairs, side, is_needed) {
      comes_first(side, pairing.pairs, other)
    }
  }

  priorities = as_priorities(is_needed)
  partners = pairing.partners_from(side)
  if not @check_rivals(side, priorities, :by_number, partners, rivals) {
    panic("the choice among ties fails its check")
  }

  proof rivals_show_who_is_kept(self, side, priorities, :by_number, pairing.pairs, partners, rivals)
}

fn as_priorities(is_needed: [Bool]) -> List<Int> {
  claim result.size == is_needed.size

  is_needed.map(flag => if flag { 1 } else { 0 })
}

// The same nodes, with just these of the links.
fn Graph.with_links(self, links: [Link]) -> Graph {
  claim result.left_count == @left_count and result.right_count == @right_count
  claim result.links == links

  Graph(@left_count, @right_count, links.map(link => (link.left, link.right))) catch _ {
    panic("the links were checked")
  }
}

spec fn Choices.has(self, pairs: [Link]) -> Bool { @graph.is_choice(@needed, pairs) }

spec fn Graph.is_choice(self, needed: Needed, pairs: [Link]) -> Bool {
  @is_largest(pairs)
    and pairs_all(pairs, :left, needed.left)
    and pairs_all(pairs, :right, needed.right)
}

spec fn pairs_all(pairs: [Link], side: Side, is_needed: [Bool]) -> Bool {
  every node, flag in is_needed { not flag or is_paired(pairs, side, node) }
}

spec fn Leeway.has(self, pairs: [Link]) -> Bool {
  (every pair in pairs {
    0 <= pair.end(@side) < @rivals.size
      and 0 <= pair.end(@side.other()) < @partners.right.size
      and @allows(pair)
  }) and every node in 0..@rivals.size { not @needs(node) or is_paired(pairs, @side, node) }
}
