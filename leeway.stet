// Which nodes a pairing has to keep, and which links it can use, to stay as good by priority.

part of bipartite

// What the priorities of one side leave open. That side is the left one of `partners`.
type Leeway {
  side: Side,
  priorities: [Int]?,
  partners: Partners,

  // For each node, the lowest of the paired nodes whose place it could take. It's `nobody` if every
  // largest pairing pairs the node.
  weakest: List<u32>,
} where weakest.size == partners.left.size

// Panics unless the pairing favors the higher nodes of this side. The edges lead from that side.
fn Graph.leeway(
  self,
  side: Side,
  priorities: [Int]?,
  pairing: Pairing,
  edges: directed.Graph,
) -> Leeway {
  require @has_room_in(pairing.partners), are_priorities_for(priorities, @near_count(side))
  require edges.node_count == @edges.node_count, has_targets_below(edges, @far_count(side))
  proved require @is_pairing(pairing.pairs)
  claim result.side == side and result.weakest.size == @near_count(side)
  claim result.partners.right.size == @far_count(side)
  claim every other: List<Link> {
    if @is_pairing(other) and does_as_well(side, priorities, other, pairing.pairs) {
      result.has(other)
    }
  }

  partners = pairing.partners_from(side)
  leeway = Leeway {
    side,
    priorities,
    weakest: weakest.search(edges, priorities, partners),
    partners,
  }

  if not @check_thresholds(side, priorities, :unbroken, leeway.partners, leeway.weakest) {
    panic("the choice of priorities fails its check")
  }

  proof as_good_stays_in_leeway(self, pairing.pairs, leeway)
  leeway
}

// Whether the node has to stay paired. If it's above the weakest node in its reach, a pairing that
// left it out would do better to leave out that one.
fn Leeway.is_essential(self, node: Int) -> Bool {
  require 0 <= node < @weakest.size

  own = @weakest[node]
  own == nobody or not is_as_high(@priorities, :unbroken, own, node)
}

// Whether the link can be used without costing a priority on this side.
fn Leeway.allows(self, link: Link) -> Bool {
  require 0 <= link.near(@side) < @weakest.size, 0 <= link.far(@side) < @partners.right.size

  // Nobody loses a place if the far end has no holder, or has one that every largest pairing pairs.
  theirs = @weakest.get(@partners.right[link.far(@side)]) else return true
  if theirs == nobody { return true }

  // Otherwise the place is one of those that go with the weakest in the holder's reach. The node
  // has to have none weaker in its own reach, and be at least as high itself.
  node = link.near(@side)
  own = @weakest[node]
  own != nobody
    and is_as_high(@priorities, :unbroken, own, theirs)
    and is_as_high(@priorities, :unbroken, node, own)
}

spec fn Leeway.has(self, pairs: [Link]) -> Bool {
  (every pair in pairs {
    0 <= pair.end(@side) < @weakest.size
      and 0 <= pair.end(@side.other()) < @partners.right.size
      and @allows(pair)
  }) and every node in 0..@weakest.size { not @is_essential(node) or is_paired(pairs, @side, node) }
}
