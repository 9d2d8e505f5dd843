// A largest pairing, and the evidence that it's largest. The search only proposes one, and nothing
// is returned until `checked_pairing` has confirmed it.

part of bipartite

pub type Pairing {
  // These are in order of their left nodes.
  pub readonly pairs: List<Link>,

  // As many nodes as there are pairs, which between them touch every link. Each pair of any pairing
  // uses up one of them, so no pairing is larger.
  pub readonly cover: Nodes,

  // The agreed pairs that aren't among `pairs`, in the order given and without repeats.
  pub readonly dropped: List<Link> = [],

  partners: Partners,
}
  where are_within(pairs, partners.left.size, partners.right.size),
    partners.left.all(right => right == unpaired or right < partners.right.size),
    partners.right.all(left => left == unpaired or left < partners.left.size)
  claim are_partners_in(@pairs, @partners)

// Takes O(nodes + links × sqrt(nodes)) time at worst.
pub fn Graph.largest_pairing(self) -> Pairing {
  claim terminates
  claim @is_sound(result)
  claim result.dropped.is_empty()

  found = hopcroft_karp.search(@edges, karp_sipser.guess(@edges, @left_count, @right_count))

  // This is König's cover. It has a pair's right node if an alternating path reaches that, and
  // otherwise its left one.
  var pairs = List<Link>(), cover = Nodes { left: [], right: [] }
  for left, right in found.partners.left {
    invariant are_in_order(pairs) and every pair in pairs { pair.left < left }
    invariant is_ascending(cover.left) and every node in cover.left { node < left }

    if right == unpaired { continue }
    pairs.push(Link { left, right })
    if not found.is_right_reached[right] { cover.left.push(left) }
  }

  for right, is_covered in found.is_right_reached {
    invariant is_ascending(cover.right) and every node in cover.right { node < right }

    if is_covered { cover.right.push(right) }
  }

  pairing = @checked_pairing(pairs, cover) else panic("the search's pairing fails its check")
  proof equal_cover_shows_largest(self, pairing.pairs, pairing.cover)
  pairing
}

// The right node that's paired with this left one, if any.
pub fn Pairing.partner_of_left(self, left: Int) -> Int? {
  require 0 <= left < @partners.left.size
  claim match result {
    some(right) => @pairs.has(Link { left, right })
    none => not pairs_left(@pairs, left)
  }

  if @partners.left[left] == unpaired { none } else { Int(@partners.left[left]) }
}

// The left node that's paired with this right one, if any.
pub fn Pairing.partner_of_right(self, right: Int) -> Int? {
  require 0 <= right < @partners.right.size
  claim match result {
    some(left) => @pairs.has(Link { left, right })
    none => not pairs_right(@pairs, right)
  }

  if @partners.right[right] == unpaired { none } else { Int(@partners.right[right]) }
}

// The partners, with this side as the left one.
fn Pairing.partners_from(self, side: Side) -> Partners {
  if side == :left { @partners } else { @partners.mirrored() }
}

// The pairs that give each left node this partner.
fn pairs_of(partners: [u32]) -> List<Link> {
  claim are_in_order(result)

  var pairs = List<Link>()
  for left, right in partners {
    if right != unpaired { pairs.push(Link { left, right }) }
  }

  pairs
}

// Returns none unless the pairs are a pairing, and the cover shows that it's a largest one.
fn Graph.checked_pairing(self, take pairs: List<Link>, take cover: Nodes) -> Pairing? {
  claim if result is some(pairing) { @has_room_in(pairing.partners) }
  claim if result is some(pairing) { pairing.pairs == pairs and @is_pairing(pairs) }
  claim if result is some(pairing) { pairing.dropped.is_empty() }

  claim if result is some(pairing) {
    pairing.cover == cover and @is_cover(cover) and cover.size() == pairs.size
  }

  if not are_within(pairs, @left_count, @right_count) { return none }
  partners = try @partners_in(pairs)
  if cover.size() != pairs.size or not @check_cover(cover) { return none }
  Pairing { pairs, cover, partners }
}

// Each node's partner. Returns none if a node is in two of the pairs, or a pair isn't a link.
fn Graph.partners_in(self, pairs: [Link]) -> Partners? {
  claim if result is some(partners) { @has_room_in(partners) }
  claim if result is some(partners) {
    partners.left.all(right => right == unpaired or right < @right_count)
      and partners.right.all(left => left == unpaired or left < @left_count)
  }

  claim if result is some(partners) { @is_pairing(pairs) and are_partners_in(pairs, partners) }

  var partners = Partners(@left_count, @right_count)

  for done, pair in pairs {
    invariant @has_room_in(partners) and are_partners_in(pairs[..done], partners)
    invariant every i in 0..done {
      every j in 0..i {
        pairs[i].left != pairs[j].left and pairs[i].right != pairs[j].right
      }
    }

    if partners.left.get(pair.left) != unpaired { return none }
    if partners.right.get(pair.right) != unpaired { return none }
    partners.left[pair.left] = u32(pair.right)
    partners.right[pair.right] = u32(pair.left)
  }

  var is_linked = List.filled(@left_count, false)
  for link in @links {
    invariant every left in 0..@left_count {
      if is_linked[left] { @links.has(Link { left, right: partners.left[left] }) }
    }

    if partners.left[link.left] == link.right { is_linked[link.left] = true }
  }

  if pairs.all(pair => is_linked.get(pair.left) == true) { partners } else { none }
}

fn Graph.check_cover(self, cover: Nodes) -> Bool {
  claim if result { @is_cover(cover) }

  if not cover.left.all(left => 0 <= left < @left_count) { return false }
  if not cover.right.all(right => 0 <= right < @right_count) { return false }

  has_left = flags_of(cover.left, @left_count)
  has_right = flags_of(cover.right, @right_count)
  @links.all(link => has_left[link.left] or has_right[link.right])
}

// What holds of every Pairing that a call returns, whatever the priorities and the agreed pairs.
pub spec fn Graph.is_sound(self, pairing: Pairing) -> Bool {
  Pairing { pairs, cover, .. } = pairing
  @is_largest(pairs)
    and @is_cover(cover)
    and cover.size() == pairs.size
    and are_in_order(pairs)
    and is_ascending(cover.left)
    and is_ascending(cover.right)
    and @has_room_in(pairing.partners)
    and @has_every_partner_in(pairing)
}

// Every pair is a link, and no node is in two of them.
pub spec fn Graph.is_pairing(self, pairs: [Link]) -> Bool {
  (every pair in pairs { @links.has(pair) })
    and pairs.all_distinct(pair => pair.left)
    and pairs.all_distinct(pair => pair.right)
}

// This is a pairing, and no other has more pairs.
pub spec fn Graph.is_largest(self, pairs: [Link]) -> Bool {
  @is_pairing(pairs) and every other: List<Link> {
    if @is_pairing(other) { other.size <= pairs.size }
  }
}

// Every link touches one of these nodes.
pub spec fn Graph.is_cover(self, nodes: Nodes) -> Bool {
  every link in @links { nodes.left.has(link.left) or nodes.right.has(link.right) }
}

// Every node of the graph can be looked up.
fn Graph.has_room_in(self, partners: Partners) -> Bool {
  partners.left.size == @left_count and partners.right.size == @right_count
}

// The lookups take every node of the graph, and find a partner for just those that are paired.
spec fn Graph.has_every_partner_in(self, pairing: Pairing) -> Bool {
  (every left in 0..@left_count {
    (pairing.partner_of_left(left) is not none) == pairs_left(pairing.pairs, left)
  })
    and every right in 0..@right_count {
      (pairing.partner_of_right(right) is not none) == pairs_right(pairing.pairs, right)
    }
}

// Two nodes are each other's partners exactly if they're one of the pairs.
spec fn are_partners_in(pairs: [Link], partners: Partners) -> Bool {
  partners.left.size <= max_count
    and partners.right.size <= max_count
    and (every pair in pairs {
      0 <= pair.left < partners.left.size
        and 0 <= pair.right < partners.right.size
        and partners.left[pair.left] == pair.right
        and partners.right[pair.right] == pair.left
    })
    and (every left, right in partners.left {
      right == unpaired or pairs.has(Link { left, right })
    })
    and every right, left in partners.right { left == unpaired or pairs.has(Link { left, right }) }
}

// These are the partners that the pairs give, with this side as the left one.
spec fn Graph.has_partners(self, side: Side, pairs: [Link], partners: Partners) -> Bool {
  partners.left.size == @near_count(side)
    and partners.right.size == @far_count(side)
    and (every pair in pairs {
      0 <= pair.end(side) < partners.left.size
        and 0 <= pair.end(side.other()) < partners.right.size
        and partners.left[pair.end(side)] == pair.end(side.other())
        and partners.right[pair.end(side.other())] == pair.end(side)
    })
    and (every node, partner in partners.left {
      partner == unpaired or is_paired(pairs, side, node)
    })
    and every node, partner in partners.right {
      partner == unpaired or is_paired(pairs, side.other(), node)
    }
}

// The pairs are in order of their left nodes.
pub spec fn are_in_order(pairs: [Link]) -> Bool {
  every later in 0..pairs.size {
    every at in 0..later { pairs[at].left < pairs[later].left }
  }
}

// Whether one of the pairs has this node.
pub spec fn is_paired(pairs: [Link], side: Side, node: Int) -> Bool {
  any pair in pairs { pair.end(side) == node }
}

// The same, for one side. These don't call `is_paired`, since that makes proofs about them slow.
pub spec fn pairs_left(pairs: [Link], left: Int) -> Bool {
  any pair in pairs { pair.left == left }
}

pub spec fn pairs_right(pairs: [Link], right: Int) -> Bool {
  any pair in pairs { pair.right == right }
}

pub spec fn has_both_ends(pairs: [Link], link: Link) -> Bool {
  pairs_left(pairs, link.left) and pairs_right(pairs, link.right)
}

// Some largest pairing leaves this node out.
pub spec fn Graph.can_spare_left(self, left: Int) -> Bool {
  0 <= left < @left_count
    and any pairs: List<Link> { @is_largest(pairs) and not pairs_left(pairs, left) }
}

pub spec fn Graph.can_spare_right(self, right: Int) -> Bool {
  0 <= right < @right_count
    and any pairs: List<Link> { @is_largest(pairs) and not pairs_right(pairs, right) }
}

pub spec fn Graph.can_spare(self, side: Side, node: Int) -> Bool {
  if side == :left { @can_spare_left(node) } else { @can_spare_right(node) }
}

// Some largest pairing has this link.
pub spec fn Graph.can_use(self, link: Link) -> Bool {
  any pairs: List<Link> { @is_largest(pairs) and pairs.has(link) }
}

// Some largest pairing doesn't have this link.
pub spec fn Graph.can_avoid(self, link: Link) -> Bool {
  any pairs: List<Link> { @is_largest(pairs) and not pairs.has(link) }
}

// No largest pairing pairs one of these nodes with a node that isn't.
pub spec fn Graph.keeps_together(self, group: Nodes) -> Bool {
  every link in @links {
    if @can_use(link) { group.left.has(link.left) == group.right.has(link.right) }
  }
}
