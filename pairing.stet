// A largest pairing, and the evidence that it's largest. The search only proposes one, and nothing
// is returned until `check_pairing` has confirmed it.

part of bipartite

pub type Pairing {
  // These are in order of their left nodes.
  pub readonly pairs: List<Link>,

  // As many nodes as there are pairs, which between them touch every link. Each pair of any pairing
  // uses up one of them, so no pairing is larger.
  pub readonly cover: Nodes,

  partners: Partners,
}

// Takes O(links × sqrt(nodes)) time at worst.
pub fn Graph.largest_pairing(self) -> Pairing {
  claim @is_largest(result.pairs)
  claim @is_cover(result.cover) and result.cover.size() == result.pairs.size

  found = hopcroft_karp.search(@edges, karp_sipser.guess(@edges, @left_count, @right_count))

  // This is König's cover. It has a pair's right node if an alternating path reaches that, and
  // otherwise its left one.
  var pairs = List<Link>(), cover = Nodes { left: [], right: [] }
  for left, right in found.partners.left {
    if right == unpaired { continue }
    pairs.push(Link { left, right })
    if not found.is_right_reached[right] { cover.left.push(left) }
  }

  for right, is_reached in found.is_right_reached {
    if is_reached { cover.right.push(right) }
  }

  pairing = Pairing { pairs, cover, partners: take found.partners }

  if not @check_pairing(pairing) { panic("the search found a pairing that fails its check") }
  proof equal_cover_shows_largest(self, pairing.pairs, pairing.cover)
  pairing
}

// The right node that's paired with this left one, if any.
pub fn Pairing.partner_of_left(self, left: Int) -> Int? {
  require 0 <= left < @partners.left.size

  if @partners.left[left] == unpaired { none } else { Int(@partners.left[left]) }
}

// The left node that's paired with this right one, if any.
pub fn Pairing.partner_of_right(self, right: Int) -> Int? {
  require 0 <= right < @partners.right.size

  if @partners.right[right] == unpaired { none } else { Int(@partners.right[right]) }
}

pub fn Nodes.size(self) -> Int { @left.size + @right.size }

fn Graph.check_pairing(self, pairing: Pairing) -> Bool {
  claim if result { @is_pairing(pairing.pairs) }
  claim if result {
    @is_cover(pairing.cover) and pairing.cover.size() == pairing.pairs.size
  }

  @check_pairs(pairing.pairs)
    and @check_cover(pairing.cover)
    and pairing.cover.size() == pairing.pairs.size
}

fn Graph.check_pairs(self, pairs: [Link]) -> Bool {
  claim if result { @is_pairing(pairs) }

  // The position of each node's pair, or -1.
  var left_pair = List.filled(@left_count, -1), right_pair = List.filled(@right_count, -1)
  for at, pair in pairs {
    invariant every i in 0..at {
      0 <= pairs[i].left < @left_count
        and 0 <= pairs[i].right < @right_count
        and left_pair[pairs[i].left] == i
        and right_pair[pairs[i].right] == i
    }

    if left_pair.get(pair.left) != -1 or right_pair.get(pair.right) != -1 { return false }
    left_pair[pair.left] = at
    right_pair[pair.right] = at
  }

  var is_link = List.filled(pairs.size, false)
  for link in @links {
    invariant every i in 0..pairs.size {
      if is_link[i] { @links.has(pairs[i]) }
    }

    at = left_pair[link.left]
    if pairs.get(at) == link { is_link[at] = true }
  }

  is_link.all(is_found => is_found)
}

fn Graph.check_cover(self, cover: Nodes) -> Bool {
  claim if result { @is_cover(cover) }

  has_left = flags_of(cover.left, @left_count)
  has_right = flags_of(cover.right, @right_count)
  @links.all(link => has_left[link.left] or has_right[link.right])
}

// A flag for each of `count` nodes, which is set if the node is listed.
fn flags_of(nodes: [Int], count: Size) -> List<Bool> {
  claim result.size == count
  claim every node in 0..count { result[node] == nodes.has(node) }

  var flags = List.filled(count, false)
  for node in nodes { flags[node] = true }
  flags
}

// Every pair is a link, and no node is in two of them.
pub spec fn Graph.is_pairing(self, pairs: [Link]) -> Bool {
  (every pair in pairs { @links.has(pair) })
    and pairs.all_distinct(pair => pair.left)
    and pairs.all_distinct(pair => pair.right)
}

// This is a pairing, and no other has more pairs.
pub spec fn Graph.is_largest(self, pairs: [Link]) -> Bool {
  @is_pairing(pairs) and every other: List<Link> {
    if @is_pairing(other) { other.size <= pairs.size }
  }
}

// Every link touches one of these nodes.
pub spec fn Graph.is_cover(self, nodes: Nodes) -> Bool {
  every link in @links { nodes.left.has(link.left) or nodes.right.has(link.right) }
}
