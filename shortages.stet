// The groups that keep a pairing from being larger.

part of bipartite

pub type Side = left | right

// Some nodes of one side that have too few neighbors between them to all be paired. Every largest
// pairing leaves out `members.size - neighbors.size` of them, and any member can be one of those.
pub data Shortage {
  // The side that the members are on.
  side: Side,

  // These are both in ascending order. The neighbors are all the nodes that any member is linked
  // to.
  members: List<Int>,
  neighbors: List<Int>,
}

// The link's node on this side, and its other one.
fn Link.near(self, side: Side) -> Int {
  if side == :left { @left } else { @right }
}

fn Link.far(self, side: Side) -> Int {
  if side == :left { @right } else { @left }
}

fn Graph.near_count(self, side: Side) -> Count {
  if side == :left { @left_count } else { @right_count }
}

fn Graph.far_count(self, side: Side) -> Count {
  if side == :left { @right_count } else { @left_count }
}

// Splits an unbalanced part into its connected pieces, in order of their first members. `members`
// and `neighbors` are the part's nodes on its larger and its smaller side.
fn Graph.shortages(self, side: Side, members: [Int], neighbors: [Int]) -> List<Shortage> {
  claim every shortage in result { @is_shortage(shortage) }

  if members.is_empty() { return [] }

  // Here the nodes of both sides are numbered together, and the members' side comes first. The root
  // of a piece is its lowest number, so it's the piece's first member.
  first_far = @near_count(side)
  is_member = flags_of(members, first_far)
  var pieces = directed.UnionFind.new()
  for link in @links {
    if is_member[link.near(side)] {
      _ = pieces.union(link.near(side), first_far + link.far(side))
    }
  }

  var shortages = List<Shortage>(), position_of_root = List.filled(first_far, -1)
  for member in members {
    root = pieces.find(member)
    if root == member {
      position_of_root[root] = shortages.size
      shortages.push(Shortage { side, members: [], neighbors: [] })
    }

    shortages[position_of_root[root]].members.push(member)
  }

  for neighbor in neighbors {
    shortages[position_of_root[pieces.find(first_far + neighbor)]].neighbors.push(neighbor)
  }

  if not @check_shortages(side, shortages) { panic("a shortage fails its check") }
  shortages
}

fn Graph.check_shortages(self, side: Side, shortages: [Shortage]) -> Bool {
  claim if result {
    every shortage in shortages { @is_shortage(shortage) }
  }

  if not shortages.all(each => each.side == side and each.neighbors.size < each.members.size) {
    return false
  }

  member_of = owners(shortages.map(each => each.members), @near_count(side)) else return false
  neighbor_of = owners(shortages.map(each => each.neighbors), @far_count(side)) else return false
  @links.all(link => {
    owner = member_of[link.near(side)]
    owner == -1 or owner == neighbor_of[link.far(side)]
  })
}

// For each of `count` nodes, the position of the group that lists it, or -1. Returns none if a node
// doesn't exist, or is listed twice.
fn owners(groups: [List<Int>], count: Size) -> List<Int>? {
  claim if result is some(owner) {
    owner.size == count
      and (every at, group in groups {
        group.all_distinct(node => node)
          and every node in group { 0 <= node < count and owner[node] == at }
      })
      and every node, at in owner { at == -1 or (0 <= at < groups.size and groups[at].has(node)) }
  }

  var owner = List.filled(count, -1)
  for at, group in groups {
    for node in group {
      if owner.get(node) != -1 { return none }
      owner[node] = at
    }
  }

  owner
}

// The members are different nodes of the graph, all their neighbors are listed, and that list is
// shorter than theirs.
pub spec fn Graph.is_shortage(self, shortage: Shortage) -> Bool {
  Shortage { side, members, neighbors } = shortage
  members.all_distinct(node => node) and neighbors.size < members.size and match side {
    :left => (every node in members { 0 <= node < @left_count }) and every link in @links {
      if members.has(link.left) { neighbors.has(link.right) }
    }
    :right => (every node in members { 0 <= node < @right_count }) and every link in @links {
      if members.has(link.right) { neighbors.has(link.left) }
    }
  }
}
