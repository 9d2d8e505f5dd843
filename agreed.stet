// The two calls that keep the pairs that are already agreed, as far as the other rules allow.

part of bipartite

// A largest pairing that has as many of the agreed pairs as any does. Each is written as (left,
// right). One is dropped if it isn't a link, or if keeping it would cost a pair.
pub fn Graph.largest_pairing_keeping(self, agreed: [(Int, Int)]) -> Pairing fails BadAgreedPair {
  claim terminates
  claim succeeds == @accepts(agreed)
  claim if fails BadAgreedPair { position } { @refuses_at(agreed, position) }

  // Agreed pairs never cost a pair.
  claim if succeeds { @is_sound(result) }
  claim if succeeds { are_dropped(agreed, result.pairs, result.dropped) }
  claim if succeeds { @keeps_most(agreed, result.pairs) }
  claim if agreed.is_empty() { succeeds and identical(result, @largest_pairing()) }

  agreement = @agreement(agreed)
  largest = @largest_pairing()
  if agreed.is_empty() { return largest }

  essential = Essential {
    left: List.filled(@left_count, false),
    right: List.filled(@right_count, false),
  }

  (pairing, _) = @rearranged(largest, agreement, essential)
  pairing.with_dropped(agreement)
}

// Settles the shortages, and chooses its pairing by these rules, in order:
// 1. It's a largest one.
// 2. Each side keeps as many nodes of each priority as `settle` does.
// 3. It has the most agreed pairs.
// 4. It keeps the nodes with the lowest numbers.
pub fn Graph.settle_keeping(
  self,
  agreed: [(Int, Int)],
  left_priorities: [Int]? = none,
  right_priorities: [Int]? = none,
) -> Settlement fails BadPriorities | BadAgreedPair {
  claim terminates
  claim if not has_one_each(left_priorities, @left_count) {
    fails BadPriorities { side: :left }
  } else if not has_one_each(right_priorities, @right_count) {
    fails BadPriorities { side: :right }
  } else if not @accepts(agreed) {
    fails BadAgreedPair { position } and @refuses_at(agreed, position)
  } else {
    succeeds
  }

  // Agreed pairs never cost a pair.
  claim if succeeds { @is_sound(result.pairing) }
  claim if succeeds and @settle(left_priorities, right_priorities) returns plain {
    result.pairing.cover == plain.pairing.cover
  }

  // Nor do they outrank a priority.
  claim if succeeds {
    @favors_priorities(left_priorities, right_priorities, result.pairing.pairs)
  }

  // An agreed pair is only dropped for a larger pairing, a higher priority or other agreed pairs.
  claim if succeeds {
    are_dropped(agreed, result.pairing.pairs, result.pairing.dropped)
  }

  claim if succeeds {
    @keeps_most_for_its_priorities(agreed, left_priorities, right_priorities, result.pairing.pairs)
  }

  // The node numbers come last.
  claim if succeeds and not agreed.is_empty() {
    @keeps_lowest_numbers(agreed, left_priorities, right_priorities, result.pairing.pairs)
  }

  claim if succeeds { @is_explained(left_priorities, right_priorities, result) }
  claim if succeeds and agreed.is_empty() {
    @settle(left_priorities, right_priorities) returns plain and identical(result, plain)
  }

  if agreed.is_empty() { return @settle(left_priorities, right_priorities) }

  // Bad priorities are refused first, and a bad list before any search.
  priorities = @checked_priorities(left_priorities, right_priorities)
  agreement = @agreement(agreed)
  back_edges = @back_edges()

  // These are the four rules. Each narrows down the choices that the one before it leaves.
  largest = @largest_pairing()
  (by_priority, thresholds) = @best_by_priority(priorities, largest, back_edges)
  by_agreement = by_priority.best_by_agreement(agreement)
  by_number = by_agreement.best_by_number(agreement)

  pairing = by_number.with_dropped(agreement)
  proof equal_cover_shows_largest(self, pairing.pairs, pairing.cover)
  settlement = @settlement(pairing, priorities, thresholds, largest, back_edges)
  proof narrowing_keeps_rules(
    self, priorities, agreed, by_priority, by_agreement, settlement.pairing.pairs,
  )
  settlement
}

// No largest pairing has more of the agreed pairs.
pub spec fn Graph.keeps_most(self, agreed: [(Int, Int)], pairs: [Link]) -> Bool {
  every other: List<Link> {
    if @is_largest(other) { agreed_count(agreed, other) <= agreed_count(agreed, pairs) }
  }
}

// No pairing that's as good by size and priorities has more of the agreed pairs.
pub spec fn Graph.keeps_most_for_its_priorities(
  self,
  agreed: [(Int, Int)],
  left_priorities: [Int]?,
  right_priorities: [Int]?,
  pairs: [Link],
) -> Bool {
  every other: List<Link> {
    if @is_as_good(left_priorities, right_priorities, other, pairs) {
      agreed_count(agreed, other) <= agreed_count(agreed, pairs)
    }
  }
}

// Of the pairings that are as good, and have as many agreed pairs, this keeps the lowest numbers.
pub spec fn Graph.keeps_lowest_numbers(
  self,
  agreed: [(Int, Int)],
  left_priorities: [Int]?,
  right_priorities: [Int]?,
  pairs: [Link],
) -> Bool {
  every other: List<Link> {
    if @is_as_good(left_priorities, right_priorities, other, pairs)
        and agreed_count(agreed, other) >= agreed_count(agreed, pairs) {
      comes_first(:left, pairs, other) and comes_first(:right, pairs, other)
    }
  }
}

// If `other` has a node of this side, and all the kept ones with lower numbers, that node is kept.
pub spec fn comes_first(side: Side, kept: [Link], other: [Link]) -> Bool {
  every offered in other {
    is_paired(kept, side, offered.end(side)) or any pair in kept {
      pair.end(side) < offered.end(side) and not is_paired(other, side, pair.end(side))
    }
  }
}
