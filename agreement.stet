// Checks a list of agreed pairs, and says which of them a pairing has or drops.

part of bipartite

// The agreed pair at this position names a node that doesn't exist, or shares a node with an
// earlier, different pair.
pub data BadAgreedPair { position: Int }

BadAgreedPair is Shown {
  fn text(self) -> Text {
    "agreed pair {@position} names a node that doesn't exist, or that an earlier pair has"
  }
}

// A list of agreed pairs that has been accepted. `pairs` has the same ones, without repeats.
type Agreement { given: [(Int, Int)], pairs: List<Link>, partners: Partners }
  claim are_dropped(@given, [], @pairs) and are_partners_in(@pairs, @partners)

fn Graph.agreement(self, agreed: [(Int, Int)]) -> Agreement fails BadAgreedPair {
  claim succeeds == @accepts(agreed)
  claim if fails BadAgreedPair { position } { @refuses_at(agreed, position) }
  claim if succeeds { result.given == agreed }
  claim if succeeds { @has_room_in(result.partners) }
  claim if succeeds { are_within(result.pairs, @left_count, @right_count) }

  var pairs = List<Link>()
  var partners = Partners(@left_count, @right_count)

  for position, (left, right) in agreed {
    invariant @has_room_in(partners) and are_partners_in(pairs, partners)
    invariant @accepts(agreed[..position]) and are_dropped(agreed[..position], [], pairs)

    if not (0 <= left < @left_count and 0 <= right < @right_count) {
      fail BadAgreedPair { position }
    }

    if partners.left[left] == right { continue }
    if partners.left[left] != unpaired or partners.right[right] != unpaired {
      fail BadAgreedPair { position }
    }

    partners.left[left] = u32(right)
    partners.right[right] = u32(left)
    pairs.push(Link { left, right })
  }

  Agreement { given: agreed, pairs, partners }
}

// How many of these pairs are agreed.
fn Agreement.count_in(self, pairs: [Link]) -> Size {
  require are_within(pairs, @partners.left.size, @partners.right.size)
  claim result == agreed_count(@given, pairs)

  pairs.count(pair => @partners.left[pair.left] == pair.right)
}

fn Pairing.with_dropped(take self, agreement: Agreement) -> Pairing {
  require are_within(agreement.pairs, @partners.left.size, @partners.right.size)
  claim identical(result, Pairing { ..old self, dropped: result.dropped })
  claim are_dropped(agreement.given, result.pairs, result.dropped)

  dropped = agreement.pairs.filter(pair => @partners.left[pair.left] != pair.right)
  Pairing { ..self, dropped }
}

// Each pair names nodes that exist, and shares neither with an earlier, different pair.
pub spec fn Graph.accepts(self, agreed: [(Int, Int)]) -> Bool {
  every later, pair in agreed {
    0 <= pair.0 < @left_count
      and 0 <= pair.1 < @right_count
      and every at in 0..later { (agreed[at].0 == pair.0) == (agreed[at].1 == pair.1) }
  }
}

// The pair at this position is the first that's wrong.
pub spec fn Graph.refuses_at(self, agreed: [(Int, Int)], position: Int) -> Bool {
  0 <= position < agreed.size
    and @accepts(agreed[..position])
    and not @accepts(agreed[..position + 1])
}

pub spec fn is_agreed(agreed: [(Int, Int)], link: Link) -> Bool {
  any pair in agreed { pair.0 == link.left and pair.1 == link.right }
}

// These are exactly the agreed pairs that aren't among `pairs`, in order of their first positions.
pub spec fn are_dropped(agreed: [(Int, Int)], pairs: [Link], dropped: [Link]) -> Bool {
  (every link in dropped { is_agreed(agreed, link) and not pairs.has(link) })
    and (every pair in agreed {
      link = Link { left: pair.0, right: pair.1 }
      pairs.has(link) or dropped.has(link)
    })
    and every later in 0..dropped.size {
      every at in 0..later { is_given_before(agreed, dropped[at], dropped[later]) }
    }
}

// The list has `link` before it first has `other`.
pub spec fn is_given_before(agreed: [(Int, Int)], link: Link, other: Link) -> Bool {
  any at in 0..agreed.size {
    agreed[at] == (link.left, link.right)
      and every earlier in 0..=at { agreed[earlier] != (other.left, other.right) }
  }
}

pub spec fn agreed_count(agreed: [(Int, Int)], pairs: [Link]) -> Int {
  pairs.count(pair => is_agreed(agreed, pair))
}
