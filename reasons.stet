// Why a node is left out. Reasons can overlap and be long, so each is found when it's asked for.

part of bipartite

// What it takes to find the reasons of one side. That side is the left one of `edges` and
// `partners`.
type Reasons { side: Side, edges: directed.Graph, partners: Partners } where partners.fit(edges)

// An unpaired node could take the place of any that it reaches by an alternating path, and those
// are its reason. Nothing here may take time that goes with the whole graph.
fn Reasons.find(self, node: Int) -> Shortage? {
  require 0 <= node < @partners.left.size

  if @partners.left[node] != unpaired { return none }

  var members: List<Int> = [node], neighbors = Set<Int>()
  for done in 0..@partners.right.size + 1 {
    member = members.get(done) else break
    for neighbor in @edges.successors(member) {
      holder = @partners.right[neighbor]
      if holder == unpaired { panic("a largest pairing has no path to an unpaired node") }
      if neighbors.add(neighbor) { members.push(holder) }
    }
  }

  Shortage { side: @side, members: members.sorted(), neighbors: neighbors.into_list().sorted() }
}
