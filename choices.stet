// The choices that are left after each of a settlement's rules, when there are agreed pairs. First
// the priorities narrow them down, and then the agreed pairs do. The node numbers settle the rest.

part of bipartite

// The largest pairings of this graph that pair all the needed nodes.
type Choices { graph: Graph, needed: Needed }
  where needed.left.size == graph.left_count, needed.right.size == graph.right_count

// A flag for each node, which is set if the node has to be paired.
data Needed { left: List<Bool>, right: List<Bool> }

// What the priorities of one side leave open. That side is the left one of `partners`.
type Leeway { side: Side, priorities: [Int]?, partners: Partners, rivals: [u32] }
  where rivals.size == partners.left.size

// The pairings that are as good as this one by the priorities of both sides.
fn Graph.as_good_as(
  self,
  left_priorities: [Int]?,
  right_priorities: [Int]?,
  pairing: Pairing,
  rivals: Rivals,
) -> Choices {
  require @has_room_in(pairing.partners)
  claim result.graph.left_count == @left_count and result.graph.right_count == @right_count

  left = @leeway(:left, left_priorities, pairing, rivals.left)
  right = @leeway(:right, right_priorities, pairing, rivals.right)
  Choices {
    graph: @with_links(@links.filter(link => left.allows(link) and right.allows(link))),
    needed: Needed {
      left: List.filled_by(@left_count, node => left.needs(node)),
      right: List.filled_by(@right_count, node => right.needs(node)),
    },
  }
}

fn Graph.leeway(self, side: Side, priorities: [Int]?, pairing: Pairing, rivals: [u32]) -> Leeway {
  require @has_room_in(pairing.partners)
  claim result.side == side and result.rivals.size == @near_count(side)
  claim result.partners.right.size == @far_count(side)

  partners = pairing.partners_from(side)
  if rivals.size != @near_count(side)
      or not @check_rivals(side, priorities, :unbroken, partners, rivals) {
    panic("the choice of priorities fails its check")
  }

  Leeway { side, priorities, partners, rivals }
}

// A node that's above its rival could only be replaced by a lower one.
fn Leeway.needs(self, node: Int) -> Bool {
  require 0 <= node < @rivals.size

  rival = @rivals[node]
  rival == nobody or not is_as_high(@priorities, :unbroken, rival, node)
}

// Whoever takes over a partner must have a rival as high as its holder has, and not be below that.
fn Leeway.allows(self, link: Link) -> Bool {
  require 0 <= link.near(@side) < @rivals.size, 0 <= link.far(@side) < @partners.right.size

  node = link.near(@side)
  rival = @rivals[node]
  next = @rivals.get(@partners.right[link.far(@side)]) else return true
  next == nobody
    or (rival != nobody
      and is_as_high(@priorities, :unbroken, rival, next)
      and is_as_high(@priorities, :unbroken, node, rival))
}

// Those that have the most agreed pairs. They only use links that their prices just pay for, and
// pair every node that has a price.
fn Choices.at_prices(self, agreed: [u32], prices: Prices) -> Choices {
  require agreed.size == @graph.left_count
  require prices.left.size == @graph.left_count, prices.right.size == @graph.right_count
  claim result.graph.left_count == @graph.left_count
  claim result.graph.right_count == @graph.right_count

  Choices {
    graph: @graph.with_links(@graph.links.filter(link => slack_of(link, agreed, prices) == 0)),
    needed: Needed {
      left: List.filled_by(prices.left.size, node => @needed.left[node] or prices.left[node] > 0),
      right: List.filled_by(
        prices.right.size,
        node => @needed.right[node] or prices.right[node] > 0,
      ),
    },
  }
}

// Turns one of these pairings into the one that keeps the lowest numbers. That's settling by a
// priority that only the needed nodes have.
fn Choices.lowest_numbered(self, start: Pairing) -> Pairing {
  require @graph.has_room_in(start.partners)
  claim @graph.has_room_in(result.partners)

  lefts = as_priorities(@needed.left)
  rights = as_priorities(@needed.right)
  (pairing, rivals) = @graph.favoring(lefts, rights, :by_number, start, @graph.back_edges())
  if not @graph.check_rivals(:left, lefts, :by_number, pairing.partners, rivals.left)
      or not @graph.check_rivals(
        :right,
        rights,
        :by_number,
        pairing.partners.mirrored(),
        rivals.right,
      ) {
    panic("the choice among ties fails its check")
  }

  pairing
}

fn as_priorities(is_needed: [Bool]) -> List<Int> {
  is_needed.map(flag => if flag { 1 } else { 0 })
}

// The same nodes, with just these of the links.
fn Graph.with_links(self, links: [Link]) -> Graph {
  claim result.left_count == @left_count and result.right_count == @right_count
  claim result.links == links

  Graph(@left_count, @right_count, links.map(link => (link.left, link.right))) catch _ {
    panic("the links were checked")
  }
}
