// The Hungarian search for the pairing that has the most agreed pairs, of those that pair the same
// right nodes, and all the left nodes that are essential. An essential node is one that has to be
// paired.
//
// Each node has a price, and a link's slack is what its two prices add up to, less 1 if it's
// agreed. No slack is ever negative, and a pair's is 0. A left node that isn't essential never has
// a negative price, and has a price of 0 while it's unpaired. So once all the other nodes are
// paired, no other way to pair them has more agreed pairs.
//
// The search starts with every agreed pair in place, which leaves some right nodes waiting. Each
// phase moves the prices until a path with no slack leads to every one of those, and then lets
// Hopcroft-Karp swap along such paths. A node that waits for k phases needs a path that breaks at
// least k - 1 more agreed pairs than it mends, so there are O(sqrt(nodes)) phases.
//
// That can leave essential left nodes waiting. So the two sides trade places, and more phases pair
// those, by paths that start wherever a node that isn't essential can let go of its partner.

import graph as directed
import ./crowds { Crowd }
import ./hopcroft_karp
import ./partners { Partners, unpaired }
import ./reach { has_targets_below }

// The distance of a right node that no path has reached.
const unreached: u32 = 0xffff_ffff

pub data Prices { left: List<i32>, right: List<i32> }

fn Prices.mirrored(self) -> Prices { Prices { left: @right, right: @left } }

// A node that has no edges has a price of 0.
pub data Priced { partners: Partners, prices: Prices }

// These all go by a crowd's numbers. `is_essential` flags the right nodes that have to be paired.
type Search { agreed: Partners, is_essential: List<Bool>, partners: Partners, prices: Prices }

// `agreed` has each left node's agreed partner, which is ignored unless an edge leads to it. Each
// essential left node or right node that has an edge must be paired, by an edge. Nodes with no
// edges keep their partners.
pub fn search(
  edges: directed.Graph,
  agreed: [u32],
  is_essential: [Bool],
  take partners: Partners,
) -> Priced {
  require partners.fit(edges), agreed.size == partners.left.size, is_essential.size == agreed.size
  claim result.partners.fit(edges)
  claim result.partners.left.size == old partners.left.size
  claim result.partners.right.size == old partners.right.size
  claim result.prices.left.size == old partners.left.size
  claim result.prices.right.size == old partners.right.size

  crowd = Crowd(edges, partners, has_everyone: true)
  rights = crowd.lefts.map(left => partners.left[left])
  var state = Search(crowd, rights, agreed)
  state.pair_all(crowd.edges)
  state.pair_essential_lefts(crowd.edges, crowd.lefts.map(left => is_essential[left]))

  var prices = Prices {
    left: List.filled(partners.left.size, i32(0)),
    right: List.filled(partners.right.size, i32(0)),
  }

  for node, left in crowd.lefts {
    partners.left[left] = unpaired
    prices.left[left] = state.prices.left[node]
  }

  for node, right in rights {
    if right == unpaired { continue }
    left = crowd.lefts.get(state.partners.right[node]) else panic("a right node stays paired")
    partners.left[left] = right
    partners.right[right] = left
    prices.right[right] = state.prices.right[node]
  }

  Priced { partners, prices }
}

// Starts with the agreed pairs, and the crowd's own pairs that don't clash with those. `rights` has
// the right node that each number stands for.
fn Search.new(crowd: Crowd, rights: [u32], agreed: [u32]) -> Search {
  require rights.size == crowd.lefts.size, crowd.lefts.all(left => left < agreed.size)
  claim result.fits(crowd.edges)

  free = List.filled(rights.size, i32(0))
  var partners = Partners(rights.size, rights.size)
  var prices = Prices { left: free, right: free }
  for node, left in crowd.lefts {
    right =
      crowd.edges.successors(node).first_where(each => rights[each] == agreed[left]) else continue
    partners.left[node] = right
    partners.right[right] = u32(node)
    prices.right[right] = 1
  }

  usable = copy partners
  for node, right in rights {
    if right != unpaired and partners.left[node] == unpaired and partners.right[node] == unpaired {
      partners.left[node] = u32(node)
      partners.right[node] = u32(node)
    }
  }

  Search { agreed: usable, is_essential: rights.map(right => right != unpaired), partners, prices }
}

// Runs phases on the mirror image, if any of these left nodes is unpaired.
fn Search.pair_essential_lefts(edit self, edges: directed.Graph, take is_essential: List<Bool>) {
  require @fits(edges), is_essential.size == edges.node_count
  claim @fits(edges)

  var mirror = Search {
    agreed: @agreed.mirrored(),
    is_essential,
    partners: @partners.mirrored(),
    prices: @prices.mirrored(),
  }

  if mirror.count_waiting() == 0 { return }
  back_edges = edges.reversed()
  if not has_targets_below(back_edges, edges.node_count) { panic("an edge starts at a node") }
  mirror.pair_all(back_edges)
  @partners = mirror.partners.mirrored()
  @prices = mirror.prices.mirrored()
}

// Runs phases until no right node is waiting. Every left node that's paired stays so.
fn Search.pair_all(edit self, edges: directed.Graph) {
  require @fits(edges)
  claim @fits(edges)

  var waiting = @count_waiting()
  while waiting > 0 {
    decreases waiting

    (distances, furthest) = @measure_distances(edges, waiting)
    @move_prices(distances, furthest)
    @swap_along_tight_edges(edges)

    still_waiting = @count_waiting()
    if still_waiting >= waiting {
      panic("a phase missed the unpaired nodes that it had reached")
    }

    waiting = still_waiting
  }
}

fn Search.count_waiting(self) -> Size {
  require @is_essential.size == @partners.right.size

  var waiting: Size = 0
  for right, left in @partners.right {
    if left == unpaired and @is_essential[right] { waiting += 1 }
  }

  waiting
}

// Finds the least slack along an alternating path to each right node, by Dijkstra's method. It
// stops at the distance of the furthest waiting node, and returns that too. Larger ones may be too
// large.
fn Search.measure_distances(self, edges: directed.Graph, waiting: Int) -> (List<u32>, Size) {
  require @fits(edges)
  claim result.0.size == edges.node_count

  // The right nodes that have been reached at each distance. Some have since been found to be
  // nearer.
  var layers: List<List<u32>> = [[]], distances = List.filled(edges.node_count, unreached)
  for left, partner in @partners.left {
    if partner == unpaired { @reach_from(left, 0, edges, edit distances, edit layers) }
  }

  // A node that isn't essential lets go of its partner once its price has come down to 0.
  for right, partner in @partners.right {
    if partner == unpaired or @is_essential[right] { continue }
    reach_at(right, @prices.right[right], edit distances, edit layers)
  }

  var found = 0
  for distance in 0..edges.node_count + 1 {
    // A layer grows while it's being read, but has no node twice.
    for at in 0..edges.node_count {
      right = layers.get(distance)?.get(at) else break
      if (distances.get(right) else panic("a layer holds right nodes")) != distance { continue }
      holder = @partners.right[right]
      if holder != unpaired {
        @reach_from(holder, distance, edges, edit distances, edit layers)
      } else if @is_essential[right] {
        found += 1
      }

      if found == waiting { return (distances, distance) }
    }
  }

  panic("a path leads to each waiting node, and it can't break more pairs than there are")
}

inline fn Search.reach_from(
  self,
  left: Int,
  distance: Int,
  edges: directed.Graph,
  edit distances: [u32],
  edit layers: List<List<u32>>,
) {
  for right in edges.successors(left) {
    reach_at(right, distance + @slack(left, right), edit distances, edit layers)
  }
}

inline fn reach_at(right: Int, distance: Int, edit distances: [u32], edit layers: List<List<u32>>) {
  if distance < 0 { panic("no distance is negative") }
  if distance >= distances[right] { return }
  distances[right] = u32(distance)
  if distance >= layers.size { layers.grow_to(distance + 1, []) }
  layers[distance].push(u32(right))
}

// This leaves no slack on the shortest paths, up to the furthest distance.
fn Search.move_prices(edit self, distances: [u32], furthest: Size) {
  require @prices.right.size == distances.size, @partners.right.size == distances.size
  require @is_essential.size == distances.size
  require @partners.right.all(left => left == unpaired or left < @prices.left.size)

  for right, distance in distances {
    holder = @partners.right[right]
    if holder == unpaired and not @is_essential[right] { continue }
    change = min(Int(distance), furthest)
    @prices.right[right] = as_price(@prices.right[right] - change)
    if holder != unpaired {
      @prices.left[holder] = as_price(@prices.left[holder] + change)
    }
  }
}

// The spare right nodes let go of their partners, and get back those that no waiting node takes.
fn Search.swap_along_tight_edges(edit self, edges: directed.Graph) {
  require @fits(edges)
  claim @fits(edges)

  var start = @partners
  for right, left in @partners.right {
    if left == unpaired or not @is_spare(right) { continue }
    start.left[left] = unpaired
    start.right[right] = unpaired
  }

  var found = hopcroft_karp.search(@tight_edges(edges), start).partners
  found.restore(@partners)
  @partners = found
}

// The edges that have no slack, and don't lead to a spare node.
fn Search.tight_edges(self, edges: directed.Graph) -> directed.Graph {
  require @fits(edges)
  claim result.node_count == edges.node_count and has_targets_below(result, edges.node_count)

  var tight = directed.Graph.new()
  for left in 0..edges.node_count {
    for right in edges.successors(left) {
      if @slack(left, right) == 0 and not @is_spare(right) { tight.add(right) }
    }

    tight.end_node()
  }

  tight
}

fn as_price(amount: Int) -> i32 {
  i32.of(amount) else panic("no price moves by more than the number of pairs")
}

// Whether this right node can be left unpaired at the present prices.
inline fn Search.is_spare(self, right: Int) -> Bool {
  not @is_essential[right] and @prices.right[right] == 0
}

inline fn Search.slack(self, left: Int, right: Int) -> Int {
  Int(@prices.left[left]) + @prices.right[right] - if @agreed.left[left] == right { 1 } else { 0 }
}

fn Search.fits(self, edges: directed.Graph) -> Bool {
  @partners.fit(edges)
    and @agreed.left.size == edges.node_count
    and @agreed.right.size == edges.node_count
    and @is_essential.size == edges.node_count
    and @partners.left.size == edges.node_count
    and @partners.right.size == edges.node_count
    and @prices.left.size == edges.node_count
    and @prices.right.size == edges.node_count
}
